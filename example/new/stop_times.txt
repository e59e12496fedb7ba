trip_id,stop_sequence,stop_id,arrival_time,departure_time
B2,1,10,06:00:00,06:00:00
B2,2,11,06:10:00,06:10:00
B2,3,20,06:20:00,06:20:00
A7,1,21,06:25:00,06:25:00
A7,2,30,06:40:00,06:40:00

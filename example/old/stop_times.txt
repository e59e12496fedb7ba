trip_id,stop_sequence,stop_id,arrival_time,departure_time
501,1,10,06:00:00,06:00:00
501,2,11,06:10:00,06:10:00
501,3,20,06:20:00,06:20:00
901,1,21,06:25:00,06:25:00
901,2,30,06:40:00,06:40:00

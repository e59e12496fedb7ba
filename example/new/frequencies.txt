trip_id,start_time,end_time,headway_secs
B2,06:00:00,08:00:00,3600
B2,08:00:00,12:00:00,1800
B2,12:00:00,14:00:00,900
B2,14:00:00,22:00:00,1800
B2,22:02:00,23:30:00,1800
A7,06:25:00,24:30:00,1800

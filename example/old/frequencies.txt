trip_id,start_time,end_time,headway_secs
501,06:00:00,24:30:00,1800
901,06:25:00,24:30:00,1800

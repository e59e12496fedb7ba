trip_id,route_id,service_id
501,r5,weekday
901,r9,weekday

trip_id,route_id,service_id
A7,r9,weekday
B2,r5,weekday

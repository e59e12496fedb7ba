route_id,route_short_name
r5,5
r9,9

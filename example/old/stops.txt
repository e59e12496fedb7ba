stop_id,stop_name
10,Harbor
11,Market Street
20,Station bay A
21,Station bay F
30,Hospital

name,from_stop,from_route,to_stop,to_route,walk_minutes
Harbor to Hospital,20,5,21,9,4

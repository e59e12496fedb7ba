#!/usr/bin/env python3
"""Runs $PROGRAM on a large city's timetables, with one cut hidden among their trips.

Each version has ROUTES routes (250 by default) of 200 trips and 40 stops: 2 million stop times.
"""
import os
import subprocess

ROUTES = int(os.environ.get("ROUTES", 250))
STOPS = ROUTES * 20  # So that two routes call at each stop.


def clock(seconds):
    return f"{seconds // 3600:02}:{seconds // 60 % 60:02}:{seconds % 60:02}"


def write_feed(folder, starts_of):
    def write(name, header, rows):
        with open(f"{folder}/{name}", "w") as file:
            file.write(header + "\n")
            file.writelines(row + "\n" for row in rows)

    os.mkdir(folder)
    clocks = [clock(seconds) for seconds in range(30 * 3600)]
    trips = [(route, start) for route in range(ROUTES) for start in starts_of(route)]
    write("stops.txt", "stop_id,stop_name", (f"{stop},Street {stop}" for stop in range(STOPS)))
    write("routes.txt", "route_id", map(str, range(ROUTES)))
    write("calendar_dates.txt", "service_id,date,exception_type", ["all,20270111,1"])
    write("trips.txt", "trip_id,route_id,service_id",
          (f"{folder}{id},{route},all" for id, (route, _) in enumerate(trips)))
    write("stop_times.txt", "trip_id,stop_sequence,stop_id,arrival_time,departure_time",
          (f"{folder}{id},{at},{(route * 20 + at) % STOPS},{time},{time}"
           for id, (route, start) in enumerate(trips)
           for at in range(40)
           for time in [clocks[start + at * 71]]))


def usual(route):
    return [5 * 3600 + route % 60 + trip * 360 for trip in range(200)]


def with_hidden_cut(route):
    """Route 60's last ten trips move to the morning, a minute behind its first ten."""
    starts = usual(route)
    return [start + 60 for start in starts[:10]] + starts[:-10] if route == 60 else starts


def compare(old, new, parts, renames=()):
    command = [os.environ["PROGRAM"], old, new, "--day", "2027-01-11"]
    command += [f"--part={part}" for part in parts]
    command += [f"--renamed={was}={now}" for was, now in renames]
    return subprocess.run(command, check=True, capture_output=True, text=True).stdout


write_feed("old", usual)
write_feed("new", with_hidden_cut)
parts = ["Dawn=0:00-7:00", "Day=7:00-23:00", "Night=23:00-999:59"]
output = compare("old", "new", parts)
report, dawn, day, night = output.split("-" * 40)
assert report.count(f"{ROUTES * 200:,} trips") == 2, report
assert """Earlier last buses
  Street 1200 [1200], route 60: 1 h earlier, was 24:54, now 23:54
""" in report, report
assert "at 39 other stops" in report, report
assert "Later first buses" not in report and "No buses left" not in report, report
assert "Street 1200 [1200], route 60: 10 more, was 20 buses, now 30" in dawn, dawn
assert day.endswith("Part: Day, 07:00 to 23:00\n\nNo changes.\n\n"), day
assert "Street 1200 [1200], route 60: 10 fewer, was 20 buses, now 10" in night, night
assert "route 60: 1 h earlier, was 24:54, now 23:54" in night, night

# Every trip gets a direction, numbered the other way in the new version, which changes nothing.
for folder, direction in [("old", 0), ("new", 1)]:
    with open(f"{folder}/trips.txt", "r+") as trips:
        header, *rows = trips.read().splitlines()
        trips.seek(0)
        trips.write(f"{header},direction_id\n")
        trips.writelines(f"{row},{direction}\n" for row in rows)
renumbered = compare("old", "new", parts)
assert renumbered == output, renumbered

# Every route takes the next one's number, which only adds a line for each to the report.
renames = [(route, route + 1) for route in range(ROUTES)]
with open("new/routes.txt", "w") as routes:
    routes.write("route_id,route_short_name\n")
    routes.writelines(f"{was},{now}\n" for was, now in renames)
expected = output.splitlines()
expected[2:2] = [f"Renamed: route {was} is now {now}" for was, now in renames]
renamed = compare("old", "new", parts, renames)
assert renamed.splitlines() == expected, renamed

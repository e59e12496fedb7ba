#!/bin/sh
# Runs the built program, $PROGRAM, with the real glibc. It starts in an empty folder.
set -eu

# Writes a feed in the folder $1, whose one bus leaves at $2.
write_feed() {
  mkdir "$1"
  printf 'stop_id,stop_name\na,Ash\nb,Birch\n' > "$1/stops.txt"
  printf 'route_id,route_short_name\nr,5\n' > "$1/routes.txt"
  printf 'trip_id,route_id,service_id\nt,r,s\n' > "$1/trips.txt"
  printf 'service_id,date,exception_type\ns,20270314,1\n' > "$1/calendar_dates.txt"
  printf 'trip_id,stop_sequence,stop_id,arrival_time,departure_time\nt,1,a,,%s\nt,2,b,27:00:00,\n' \
    "$2" > "$1/stop_times.txt"
}

write_feed old 26:30:00
write_feed new 23:30:00

# The clocks change in New York on that day, which mustn't matter.
TZ=America/New_York "$PROGRAM" old new --day 2027-03-14 > out
grep -qF 'Old: Sunday 2027-03-14, 1 trip' out
grep -qF 'Ash [a], route 5: 3 h earlier, was 26:30, now 23:30' out

# A report that can't be written isn't a success.
status=0
"$PROGRAM" old new --day 2027-03-14 > /dev/full 2> errors || status=$?
test "$status" = 3
grep -qF 'cutfinder: output was lost' errors

"$PROGRAM" --help | grep -q usage

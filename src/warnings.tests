import ./feeds { feed, january, monday }
import ./gtfs { Files }

fn warnings_for(files: Files) -> List<Text> {
  find(monday([]), ServiceDay.of(gtfs.parse(files), january(11)))
}

test "a trip with no stop times counts once, and only on its own dates" {
  frequencies = "trip_id,start_time,end_time,headway_secs\n0,7:00:00,9:00:00,600\n"
  expect warnings_for(Files { ..feed(["5 mon", "5 tue", "5 mon a=7:00"]), frequencies })
    == ["the new timetable has 1 trip with no stop times"]
}

test "a ride on demand has its rows, so it brings no warning" {
  stop_times =
    "trip_id,stop_sequence,stop_id,arrival_time,departure_time,start_pickup_drop_off_window\n"
      + "0,1,,,,7:00:00\n"
  expect warnings_for(Files { ..feed(["5 mon"]), stop_times }) == []
}

const on_five = "a missing direction_id can hide cuts on route 5"

test "a fork in one version and a missing direction in either name the route" {
  both_ways = monday(["5/0 mon b=7:00 c=7:10", "5/1 mon b=8:00 a=8:10"])
  unnumbered = monday(["5 mon b=7:00 c=7:10"])
  expect find(both_ways, unnumbered) == [on_five] and find(unnumbered, both_ways) == [on_five]
  expect find(both_ways, both_ways) == []
}

test "the fork and the missing direction have to be one route's, at one stop, on that day" {
  numbered: List<Text> = ["5/0 mon b=7:00 c=7:10", "5/1 mon b=8:00 a=8:10"]
  other = each("9 mon b=9:00 c=9:10", "5 mon a=9:00 b=9:10", "5 tue b=9:00 c=9:10")
  expect warnings_for(feed(numbered + [other])) == []
  expect warnings_for(feed(["5 mon b=7:00 c=7:10", "5 tue b=8:00 a=8:10"])) == []
}

test "a next stop that differs only between the versions is no fork" {
  expect find(monday(["5 mon b=7:00 c=7:10"]), monday(["5 mon b=7:00 a=7:10"])) == []
}

test "the warnings come in order, and routes are sorted as text" {
  var files = feed([
    "5 mon",
    "5 mon b=7:00 c=7:10 b=7:20 a=7:30",
    "9 mon b=7:00 c=7:10",
    "9 mon b=8:00 a=8:10",
  ])
  files.routes = "route_id,route_short_name\nr5,5\nr9,12\n"
  day = ServiceDay.of(gtfs.parse(files), january(11))
  expect find(day, day) == [
    "the old timetable has 1 trip with no stop times",
    "the new timetable has 1 trip with no stop times",
    "a missing direction_id can hide cuts on routes 12, 5",
  ]
}

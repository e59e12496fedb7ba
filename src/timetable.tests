import ./feeds
import ./gtfs

test "a route runs if it has a trip with stop times, on any date" {
  var files = feeds.feed(["5 mon a=7:00 b=7:10", "9 tue", "5 tue a=7:00 b=7:10"])
  expect gtfs.parse(files).running_routes().keys() == ["5"]

  files.calendar = files.calendar.replace("mon,1", "mon,0")
  expect gtfs.parse(files).running_routes().keys() == ["5"]

  files.calendar = files.calendar.replace("tue,0,1", "tue,0,0")
  expect gtfs.parse(files).running_routes().is_empty()
}

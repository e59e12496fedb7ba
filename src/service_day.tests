import ./clock
import ./feeds { feed, january, monday }
import ./gtfs

fn written(times: Times) -> Text { times.all.map(moment => clock.time_text(moment)).join(" ") }

test "a bus after midnight counts toward the day that it's listed under" {
  source = gtfs.parse(feed([
    "5 mon a=23:00 b=23:10",
    "5 mon a=25:10 b=25:20",
    "5 mon a=48:30 b=48:40",
    "5 tue a=1:20 b=1:30",
  ]))
  expect written(ServiceDay.of(source, january(11)).departures("a", Buses {}))
    == "23:00 25:10 48:30"
  expect written(ServiceDay.of(source, january(12)).departures("a", Buses {})) == "01:20"
  expect written(ServiceDay.of(source, january(13)).departures("a", Buses {})) == ""
}

test "buses are chosen by route and direction" {
  day = monday(["5/0 mon a=7:00 b=7:10", "5/1 mon a=8:00 c=8:10", "9 mon a=6:00 b=6:10"])
  expect day.trip_count == 3
  expect written(day.departures("a", Buses {})) == "06:00 07:00 08:00"
  expect written(day.departures("a", Buses { route: "5" })) == "07:00 08:00"
  expect written(day.departures("a", Buses { route: "5", direction: 1 })) == "08:00"
  expect written(day.arrivals("b", Buses { route: "9" })) == "06:10"
  expect written(day.departures(each("b", "unknown"), Buses {})) == ""
  expect written(day.arrivals(each("a", "unknown"), Buses {})) == ""
  expect day.lines_leaving("unknown").is_empty() and day.lines_arriving("unknown").is_empty()
}

test "a date outside the timetable is refused, and one inside it may have no buses" {
  source = gtfs.parse(feed(["5 mon a=7:00 b=7:10"]))
  expect ServiceDay.of(source, january(each(1, 31))).trip_count == 0

  outside = each(Date.of(2026, 12, 31), Date.of(2027, 2, 1)) else panic("those are dates")
  expect ServiceDay.of(source, outside) fails NotCovered { .. }
}

import ./feeds { feed, january, monday }
import ./timetable { Files, Timetable }

fn warnings_for(files: Files) -> List<Text> {
  find(monday([]), ServiceDay.of(Timetable.parse(files), january(11)))
}

test "a trip with no stop times counts once, and only on its own dates" {
  frequencies = "trip_id,start_time,end_time,headway_secs\n0,7:00:00,9:00:00,600\n"
  expect warnings_for(Files { ..feed(["5 mon", "5 tue", "5 mon a=7:00"]), frequencies })
    == ["the new timetable has 1 trip with no stop times"]
}

test "a ride on demand has its rows, so it brings no warning" {
  stop_times =
    "trip_id,stop_sequence,stop_id,arrival_time,departure_time,start_pickup_drop_off_window\n"
      + "0,1,,,,7:00:00\n"
  expect warnings_for(Files { ..feed(["5 mon"]), stop_times }) == []
}

import ./feeds { feed, january }
import ./gtfs

test "renames keep their order, and one's old name may be another's new name" {
  expect parse(["9=5", "5=9", "6=Blue Line"]) == [
    Rename { old_name: "9", new_name: "5" },
    Rename { old_name: "5", new_name: "9" },
    Rename { old_name: "6", new_name: "Blue Line" },
  ]
}

test "the old name is everything before the last =, and both are taken as written" {
  (old_name, new_name) = (each("A=B", "=", " 5a", "5A", "Früh"), each("5a", "5a ", " "))
  expect parse(["{old_name}={new_name}"]) == [Rename { old_name, new_name }]
}

fn mistake_in(text: Text) -> Mistake? {
  _ = parse(["5=5A", "9=90", text]) catch e {
    expect e.text == text
    return e.mistake
  }

  none
}

test "a rename needs two different names" {
  expect mistake_in(each("", "6", "6:6A")) == :malformed
  expect mistake_in(each("=", "6=", "=6A", "6=6A=")) == :empty_name
  expect mistake_in("6=6") == :same_name
}

test "a name can't be on the same side of two renames" {
  expect mistake_in(each("5=5B", "5=5A")) == :repeated_old
  expect mistake_in("6=5A") == :repeated_new
  expect mistake_in(each("6=5a", "5A=5")) is none
}

// Each of the routes, as in "5 9", has one trip, and no route's is the same in both versions.
fn undone(texts: [Text], old_routes: Str, new_routes: Str) -> Text {
  names_after(
    texts,
    old_routes.words().map(route => "{route} mon a=7:00 b=7:10"),
    new_routes.words().map(route => "{route} mon a=8:00 b=8:10"),
  )
}

// Returns the names that the new timetable's trips go by. Each day is a pair of January's dates.
fn names_after(
  texts: [Text],
  old_trips: [Text],
  new_trips: [Text],
  days: [(Int, Int)] = [(11, 11)],
) -> Text {
  var new_timetable = gtfs.parse(feed(new_trips))
  pairs = days.map(((was, now)) => DayPair { old_date: january(was), new_date: january(now) })
  undo(parse(texts), pairs, gtfs.parse(feed(old_trips)), edit new_timetable)
  new_timetable.trips.map(trip => trip.line.route).join(" ")
}

test "every trip of a renamed route gets its old name, and no other trip does" {
  expect undone(["5=5A"], "5 9", "5A 9 5A 5a") == "5 9 5 5a"
  expect undone([], "5 9", "5A 9") == "5A 9"
}

test "renames apply at once, in whatever order they're given" {
  expect undone(["5=9", "9=5"], "5 9", "5 9") == "9 5"
  expect undone(["5=6", "6=7"], "5 6", "6 7") == "5 6"
  expect undone(["6=7", "5=6"], "5 6", "6 7") == "5 6"
}

test "a route may take the name of one that's gone" { expect undone(["5=9"], "5 9", "9") == "5" }

test "each name needs a trip in its own timetable, and not just a row in routes.txt" {
  expect undone(["9=5A"], "5", "5A") fails Misfit { reason: :no_old_route, .. }
  expect undone(["5=9"], "5", "5A") fails Misfit { reason: :no_new_route, .. }
  expect undone(["5A=5"], "5", "5A") fails Misfit { reason: :no_old_route, .. }
}

test "a route runs if it has a trip with stop times, on any date" {
  var files = feed(["5 mon a=7:00 b=7:10", "9 tue", "5 tue a=7:00 b=7:10"])
  expect running_routes(gtfs.parse(files)).keys() == ["5"]

  files.calendar = files.calendar.replace("mon,1", "mon,0")
  expect running_routes(gtfs.parse(files)).keys() == ["5"]

  files.calendar = files.calendar.replace("tue,0,1", "tue,0,0")
  expect running_routes(gtfs.parse(files)).is_empty()
}

test "a rename can't join two of the new timetable's routes" {
  expect undone(["5=5A"], "5", "5A 5") fails Misfit { reason: :old_name_in_use, .. }
  expect undone(["5=6", "6=7"], "5 6", "5 6 7") fails Misfit { reason: :old_name_in_use, .. }
  expect undone(["5=5A", "9=5"], "5 9", "5A 5") == "5 9"
}

const early = "a=7:00 b=7:10"
const late = "a=8:00 b=8:10"

test "neither name's route may be unchanged, whatever its directions and trips" {
  nine = "9/0 mon a=7:00 b=7:10 c=7:20"
  same: List<Text> = ["9/1 mon a=7:00 b=7:10", "9 mon b=7:10 c=7:20", "9 tue {late}"]
  expect names_after(["5=9"], ["5 mon {late}", nine], same) fails Misfit {
    reason: :unchanged("9"),
    ..,
  }

  expect names_after(["9=5", "6=9"], ["6 mon {late}", nine], same + ["5 mon {late}"]) fails Misfit {
    rename: Rename { old_name: "9", .. },
    reason: :unchanged("9"),
  }
}

test "a route has changed if just one arrival or departure has" {
  other = each("a=7:00 b=7:11", "a=7:01 b=7:10", "a=7:00 c=7:10", "a=7:00 b=7:10 c=7:20")
  expect names_after(["5=9"], ["5 mon {late}", "9 mon {early}"], ["9 mon {other}"]) == "5"
}

test "a route is unchanged only on a compared day on which it has buses" {
  old_trips: List<Text> = ["5 mon {late}", "9 mon {early}"]
  expect names_after(["5=9"], old_trips, ["9 tue {early}"], [(11, 11), (12, 12), (13, 13)]) == "5"
  expect names_after(["5=9"], old_trips, ["9 tue {early}"], [(11, 11), (11, 12)]) fails Misfit {
    reason: :unchanged("9"),
    ..,
  }
}

test "another route with the old name is in the way only on a compared new date" {
  old_trips: List<Text> = ["5 mon {early}"]
  new_trips: List<Text> = ["5 mon {late}", "5A tue {late}", "9 mon {late}"]
  expect names_after(["5=5A"], old_trips, new_trips, [(11, 12)]) == "5 9"
  expect names_after(["5=5A"], old_trips, new_trips, [(11, 12), (12, 11)]) fails Misfit {
    reason: :old_name_in_use,
    ..,
  }
}

import ./feeds { feed }

test "renames keep their order, and one's old name may be another's new name" {
  expect parse(["9=5", "5=9", "6=Blue Line"]) == [
    Rename { old_name: "9", new_name: "5" },
    Rename { old_name: "5", new_name: "9" },
    Rename { old_name: "6", new_name: "Blue Line" },
  ]
}

test "the old name is everything before the last =, and both are taken as written" {
  (old_name, new_name) = (each("A=B", "=", " 5a", "5A", "Früh"), each("5a", "5a ", " "))
  expect parse(["{old_name}={new_name}"]) == [Rename { old_name, new_name }]
}

fn mistake_in(text: Text) -> Mistake? {
  _ = parse(["5=5A", "9=90", text]) catch e {
    expect e.text == text
    return e.mistake
  }

  none
}

test "a rename needs two different names" {
  expect mistake_in(each("", "6", "6:6A")) == :malformed
  expect mistake_in(each("=", "6=", "=6A", "6=6A=")) == :empty_name
  expect mistake_in("6=6") == :same_name
}

test "a name can't be on the same side of two renames" {
  expect mistake_in(each("5=5B", "5=5A")) == :repeated_old
  expect mistake_in("6=5A") == :repeated_new
  expect mistake_in(each("6=5a", "5A=5")) is none
}

// Each of the routes, as in "5 9", has one trip.
fn timetable_of(routes: Str) -> Timetable {
  Timetable.parse(feed(routes.words().map(route => "{route} mon a=7:00 b=7:10")))
}

// Returns the names that the new timetable's routes go by.
fn undone(texts: [Text], old_routes: Str, new_routes: Str) -> Text {
  var new_timetable = timetable_of(new_routes)
  undo(parse(texts), timetable_of(old_routes), edit new_timetable)
  new_timetable.trips.map(trip => trip.line.route).join(" ")
}

test "every trip of a renamed route gets its old name, and no other trip does" {
  expect undone(["5=5A"], "5 9", "5A 9 5A 5a") == "5 9 5 5a"
  expect undone([], "5 9", "5A 9") == "5A 9"
}

test "renames apply at once, in whatever order they're given" {
  expect undone(["5=9", "9=5"], "5 9", "5 9") == "9 5"
  expect undone(["5=6", "6=7"], "5 6", "6 7") == "5 6"
  expect undone(["6=7", "5=6"], "5 6", "6 7") == "5 6"
}

test "a route may take the name of one that's gone" { expect undone(["5=9"], "5 9", "9") == "5" }

test "each name needs a trip in its own timetable, and not just a row in routes.txt" {
  expect undone(["9=5A"], "5", "5A") fails Misfit { reason: :no_old_route, .. }
  expect undone(["5=9"], "5", "5A") fails Misfit { reason: :no_new_route, .. }
  expect undone(["5A=5"], "5", "5A") fails Misfit { reason: :no_old_route, .. }
}

test "a rename can't join two of the new timetable's routes" {
  expect undone(["5=5A"], "5", "5A 5") fails Misfit { reason: :old_name_in_use, .. }
  expect undone(["5=6", "6=7"], "5 6", "5 6 7") fails Misfit { reason: :old_name_in_use, .. }
  expect undone(["5=5A", "9=5"], "5 9", "5A 5") == "5 9"
}

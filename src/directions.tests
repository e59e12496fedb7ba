import ./feeds { feed }

fn swapped(old_trips: [Text], new_trips: [Text]) -> List<Text> {
  swapped_routes(Timetable.parse(feed(old_trips)), Timetable.parse(feed(new_trips))).keys()
}

const both_ways: List<Text> = ["5/0 mon a=7:00 b=7:10 c=7:20", "5/1 mon c=9:00 b=9:10 a=9:20"]

test "a route is matched by its stops, though it's retimed, shortened or runs only one way" {
  expect swapped(both_ways, ["5/1 mon a=12:00 b=12:10"]) == ["5"]
  expect swapped(both_ways, ["5/0 mon a=12:00 b=12:10"]) == []
}

test "directions that trade their times have really changed, and keep their numbers" {
  expect swapped(both_ways, ["5/0 mon a=9:00 b=9:10 c=9:20", "5/1 mon c=7:00 b=7:10 a=7:20"]) == []
}

test "one hop that passes to the other direction doesn't swap the route" {
  expect swapped(both_ways, ["5/0 mon a=7:00 b=7:10 c=7:20 b=9:10", "5/1 mon b=9:10 a=9:20"]) == []
}

test "where both directions make the same hops, their times decide" {
  (early, late) = ("mon a=7:00 b=7:10", "mon a=9:00 b=9:10")
  expect swapped(["5/0 {early}", "5/1 {late}"], ["5/1 {early}", "5/0 {late}"]) == ["5"]
  expect swapped(["5/0 {early}", "5/1 {late}"], ["5/1 mon a=8:00 b=8:10"]) == []
}

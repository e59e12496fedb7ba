import ./feeds { feed, january }
import ./gtfs

// Returns the directions that each new trip's hops go by on Monday, as in "00 1". A blank one is
// "-".
fn matched(old_trips: [Text], new_trips: [Text]) -> Text {
  new_timetable = gtfs.parse(feed(new_trips))
  day = DayPair { old_date: january(11), new_date: january(11) }
  numbers = match_on(day, gtfs.parse(feed(old_trips)), new_timetable).numbering
  new_timetable.trips
    .map(trip => {
      var text = ""
      for at in 1..trip.calls.size {
        line = numbers.line_at(trip, at, :arrival)
        expect numbers.line_at(trip, at - 1, :departure) == line
        text.add(line.direction.map(number => "{number}") else "-")
      }

      text
    })
    .join(" ")
}

const both_ways: List<Text> = ["5/0 mon a=7:00 b=7:10 c=7:20", "5/1 mon c=9:00 b=9:10 a=9:20"]

test "a route is matched by its stops, though it's retimed, shortened or runs only one way" {
  expect matched(both_ways, ["5/{each(0, 1)} mon a=12:00 b=12:10 d=12:20"]) == "00"
}

test "directions that trade their times have really changed, and keep their numbers" {
  expect matched(both_ways, ["5/0 mon a=9:00 b=9:10 c=9:20", "5/1 mon c=7:00 b=7:10 a=7:20"])
    == "00 11"
}

test "one hop that passes to the other direction keeps its old number, and doesn't swap the route" {
  expect matched(both_ways, ["5/0 mon a=7:00 b=7:10 c=7:20 b=9:10", "5/1 mon b=9:10 a=9:20 d=9:30"])
    == "001 11"
}

test "a hop with both numbers, or a blank one, goes with its route" {
  expect matched(both_ways, both_ways + ["5/0 mon c=8:00 b=8:10"]) == "00 11 0"

  longer = "5/0 mon a=7:00 b=7:10 c=7:20 b=9:10"
  blank = "5 mon c=8:00 b=8:10"
  expect matched(both_ways + [blank], [longer]) == "000"
  expect matched(both_ways, [longer, blank]) == "000 -"
}

test "where both directions make the same hops, their times decide" {
  (early, late) = ("mon a=7:00 b=7:10", "mon a=9:00 b=9:10")
  expect matched(["5/0 {early}", "5/1 {late}"], ["5/1 {early}", "5/0 {late}"]) == "0 1"
  expect matched(["5/0 {early}", "5/1 {late}"], ["5/1 mon a=8:00 b=8:10"]) == "1"
}

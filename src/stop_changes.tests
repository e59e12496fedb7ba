import ./feeds { monday }
import ./gtfs

fn losses(old_trips: [Text], new_trips: [Text], basis: Basis = :departures) -> List<Text> {
  changes = find(monday(old_trips), monday(new_trips))
  changes.filter(change => change.basis == basis).map(change => {
    "{change.stop.name}, {change.label}: {change.shortfall.kind.name} {change.shortfall.size()}"
  })
}

test "a trip that's cut short is a loss at the stops that it no longer leaves" {
  early = "5 mon a=7:00 b=7:10 c=7:20"
  expect losses([early, "5 mon a=8:00 b=8:10 c=8:20"], [early, "5 mon a=8:00 b=8:10"])
    == ["Birch, route 5: last_bus 3600"]
}

test "another route doesn't hide a cut" {
  others: List<Text> = ["9 mon a=6:00 b=6:10", "5 mon a=7:00 c=7:10", "9 mon a=7:20 b=7:30"]
  expect losses(others + ["5 mon a=7:20 c=7:30"], others) == ["Ash, route 5: last_bus 1200"]
}

test "the other direction doesn't hide a cut" {
  others: List<Text> = ["5/0 mon b=7:00 c=7:10", "5/1 mon b=9:00 a=9:10"]
  expect losses(others + ["5/0 mon b=8:00 c=8:10"], others)
    == ["Birch, route 5 in direction 0: last_bus 3600"]
}

test "a stop that's left one way in each version is split, unless a direction is missing" {
  (out, back) = ("5/0 mon b=7:00 c=7:10", "5/1 mon b=7:00 a=7:10")
  expect losses([out], [back]) == ["Birch, route 5 in direction 0: no_buses 1"]
  expect losses([out], [back, "5 mon b=7:00 a=7:10"]) == []
}

test "dropping directions is no change" {
  expect losses(["5/0 mon a=7:00 b=7:10"], ["5 mon a=7:00 b=7:10"]) == []
  expect losses(
    ["5/0 mon b=7:00 c=7:10", "5/1 mon b=9:00 a=9:10"],
    ["5 mon b=7:00 c=7:10", "5 mon b=9:00 a=9:10"],
  ) == []
}

test "two routes that used to take turns and now leave together make waits longer" {
  fives = ["7:00", "8:00", "9:00"].map(moment => "5 mon a={moment} b=10:00")
  nines = ["7:30", "8:30"].map(moment => "9 mon a={moment} b=10:00")
  moved = ["7:00", "8:00"].map(moment => "9 mon a={moment} b=10:00")
  expect losses(fives + nines, fives + moved) == [
    "Ash, route 9: last_bus 1800",
    "Ash, routes 5, 9 together: gap 1800",
    "Ash, routes 5, 9 together: average_wait 900",
  ]
}

test "another route's token bus leaves a long gap for the stop's routes together" {
  others = ["7:00", "8:00"].map(moment => "5 mon a={moment} b=10:00")
  expect losses(others + ["5 mon a=6:00 b=10:00"], others + ["9 mon a=3:30 b=10:00"])
    == ["Ash, routes 5, 9 together: gap 9000", "Ash, route 5: first_bus 3600"]
}

test "a loss that one route accounts for is reported once" {
  others: List<Text> = ["9 mon a=6:00 b=6:10", "5 mon a=7:00 c=7:10"]
  expect losses(others + ["5 mon a=8:00 c=8:10"], others) == ["Ash, route 5: last_bus 3600"]
}

test "a stop where buses only drop off can lose them, but has no waits" {
  trips = ["7:10", "8:10", "9:10"].map(moment => "5 mon a=7:00 b={moment}")
  expect losses(trips, ["5 mon a=7:00 c=7:10"], basis: :drop_offs) == ["Birch, route 5: no_buses 3"]
  expect losses(trips, trips[..2], basis: :drop_offs) == ["Birch, route 5: last_bus 3600"]
  expect losses(trips, [trips[0], trips[2]], basis: :drop_offs) == []
}

// Route 5 ends at Birch at each of `arrivals`, and starts from there at each of `departures`.
fn turning_at_birch(arrivals: Str, departures: Str) -> List<Text> {
  arrivals.words().map(moment => "5/0 mon a=5:00 b={moment}")
    + departures.words().map(moment => "5/1 mon b={moment} c=23:00")
}

fn lost_arrivals(arrivals: Str, departures: Str) -> List<Text> {
  old_trips = turning_at_birch("7:00 8:00 9:00", "7:30 8:30 9:30")
  losses(old_trips, turning_at_birch(arrivals, departures), basis: :arrivals)
}

test "a lost arrival is left out only if the departures moved the same way by as much" {
  expect lost_arrivals("7:00 8:00", each("7:30 8:30", "7:30 8:29", "")) == []
  expect lost_arrivals("7:00 8:00", each("7:30 8:31", "9:30", "10:30"))
    == ["Birch, route 5: last_bus 3600"]

  expect lost_arrivals("8:00 9:00", each("8:30 9:30", "8:31 9:30", "")) == []
  expect lost_arrivals("8:00 9:00", each("8:29 9:30", "7:30", "6:30"))
    == ["Birch, route 5: first_bus 3600"]
}

test "the loss of every arrival is left out only if every departure is gone too" {
  expect lost_arrivals("", "") == []
  expect lost_arrivals("", "8:30") == ["Birch, route 5: no_buses 3"]
}

test "arrivals have no waits where the route also leaves" {
  expect lost_arrivals("7:00 9:00", "7:30 8:30 9:30") == []
}

test "one direction's lost departures don't stand in for a lost arrival" {
  others: List<Text> = ["5/0 mon a=7:00 b=7:10 c=7:20", "5/1 mon b=21:00 a=21:10"]
  expect losses(others + ["5/0 mon a=8:00 b=8:10 c=8:20"], others, basis: :arrivals)
    == ["Birch, route 5: last_bus 3600"]
}

fn leaving_ash(route: Str, moments: Str) -> List<Text> {
  moments.words().map(moment => "{route} mon a={moment} b=23:00")
}

// Route 9's token 05:00 leaves the stop without its 06:00. Route 5's own gap is as long, but route
// 9 fills that one.
test "a gap for all routes together isn't hidden by one route's at another time of day" {
  old_day = monday(leaving_ash("5", "6:00 7:00 8:00 9:00") + leaving_ash("9", "8:00"))
  new_day = monday(leaving_ash("5", "7:00 9:00") + leaving_ash("9", "5:00 8:00"))
  gaps = find(old_day, new_day).filter(change => change.shortfall.kind == :gap)
  expect gaps.map(gap => (gap.label, gap.worse_times))
    == [("route 5", [7 * 3600, 9 * 3600]), ("routes 5, 9 together", [5 * 3600, 7 * 3600])]
}

test "a gap that one route accounts for is reported once" {
  nine = leaving_ash("9", "8:00")
  expect losses(leaving_ash("5", "6:00 7:00 8:00") + nine, leaving_ash("5", "6:00 8:00") + nine)
    == ["Ash, route 5: gap 3600", "Ash, route 5: average_wait 1800"]
}

test "a renamed stop goes by its name in the version that serves it better" {
  var renamed = feeds.feed([])
  renamed.stops = "stop_id,stop_name\na,Alder\n"
  new_day = ServiceDay.of(gtfs.parse(renamed), feeds.january(11))
  expect find(monday(leaving_ash("5", "7:00")), new_day)[0].stop.name == "Ash"
}

// The counts of buses from 07:00 to 08:00 that have fallen.
fn fewer_at_seven(old_trips: [Text], new_trips: [Text]) -> List<Text> {
  seven = parts.Part { name: "Seven", from: 7 * 3600, to: 8 * 3600 }
  find(monday(old_trips), monday(new_trips), :part(seven))
    .filter(change => change.shortfall.kind == :fewer_buses)
    .map(change => "{change.stop.name}, {change.label}: {change.shortfall.size()}")
}

test "fewer buses for all routes together are left out if one route lost as many or more" {
  old_trips = leaving_ash("5", "7:00 7:20 7:40") + leaving_ash("9", "7:10 7:30")
  five = leaving_ash("5", "7:00")
  expect fewer_at_seven(old_trips, five + leaving_ash("9", each("7:10 7:30", "7:10 7:30 7:50")))
    == ["Ash, route 5: 2"]
  expect fewer_at_seven(old_trips, five + leaving_ash("9", "7:10"))
    == ["Ash, routes 5, 9 together: 3", "Ash, route 5: 2", "Ash, route 9: 1"]
}

test "a part splits a route where the day does, even if only one way runs in it" {
  back = "5/1 mon b=17:00 a=17:10"
  expect fewer_at_seven(["5/0 mon b=7:00 c=7:10", back], [back])
    == ["Birch, route 5 in direction 0: 1"]
}

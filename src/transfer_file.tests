import ./feeds { feed, january }
import ./service_day { ServiceDay }
import ./sheet { Problem }

const header = "name,from_stop,from_route,from_direction,to_stop,to_route,to_direction,walk_minutes,max_wait_minutes\n"

// Route 9 is only in the old timetable.
fn parsed(rows: Str) -> List<Transfer> {
  old_timetable = gtfs.parse(feed(["5/0 mon a=7:00 b=7:10", "9 mon c=7:15 a=7:30"]))
  new_timetable = gtfs.parse(feed(["5/0 mon a=7:00 b=7:10"]))
  parse("t.csv", "{header}{rows}", Feeds { old_timetable, new_timetable })
}

fn refusal(rows: Str) -> Text {
  _ = parsed(rows) catch e { return "{e}" }
  "accepted"
}

test "a transfer is read, even if one version has lost its route" {
  expect parsed("Clinic,b,5,0,c,9,,4,") == [
    Transfer {
      name: "Clinic",
      first: Leg { stop_id: "b", buses: Buses { route: "5", direction: 0 } },
      second: Leg { stop_id: "c", buses: Buses { route: "9" } },
      terms: Terms { walk: 240, max_wait: 900 },
    },
  ]
  expect parsed("Clinic,b,5,,c,9,,0,59999")[0].terms == Terms { walk: 0, max_wait: 3_599_940 }
}

test "a transfer goes from one route's arrivals to the other's departures" {
  source = gtfs.parse(feed([
    "5/0 mon a=7:00 b=7:10",
    "5/0 mon b=7:20 c=7:30",
    "9 mon a=6:50 b=7:00 c=7:15 a=7:30",
    "9 mon a=7:50 c=8:15",
  ]))
  offer = parsed("Clinic,b,5,,c,9,,4,")[0].offer(ServiceDay.of(source, january(11)))
  expect offer.arrivals.all == [25_800] and offer.departures.all == [26_100]
}

test "a transfer that could match no bus is refused" {
  expect refusal("Clinic,c,5,,c,9,,4,")
    == "t.csv:2: route 5 doesn't call at stop c in either timetable"
  expect refusal("Clinic,b,5,1,c,9,,4,")
    == `t.csv:2: from_direction "1" isn't a direction in which route 5 calls at stop b`
  expect refusal("Clinic,b,5,,c,9,0,4,")
    == `t.csv:2: to_direction "0" can't be used, since some of route 9's trips have no direction_id`
}

test "a transfer is refused from where its route only starts, or to where it only ends" {
  expect refusal("Clinic,a,5,,c,9,,4,")
    == "t.csv:2: nobody can get off route 5 at stop a in either timetable"
  expect refusal("Clinic,b,5,,a,9,,4,")
    == "t.csv:2: nobody can get on route 9 at stop a in either timetable"
}

test "at the end of a route, one direction only arrives and the other only leaves" {
  source = gtfs.parse(feed(["5/0 mon a=7:00 b=7:10", "5/1 mon b=7:20 a=7:30"]))
  both = Feeds { old_timetable: source, new_timetable: source }
  expect parse("t.csv", "{header}Back,b,5,0,b,5,1,4,", both).size == 1

  row = each("Back,b,5,1,b,5,1,4,", "Back,b,5,0,b,5,0,4,")
  expect parse("t.csv", "{header}{row}", both) fails Problem { line_number: 2, .. }
}

test "a transfer needs a name of its own and a walking time" {
  expect refusal("Clinic,b,5,,c,9,,4,\n".repeat(2)) == `t.csv:3: name "Clinic" is listed twice`
  expect parsed("Clinic,b,5,,c,9,,{each("", "-1", "2.5", "60000")},") fails Problem {
    line_number: 2,
    ..,
  }
}

test "a new name that's also another route's old one means that route, wherever it fits" {
  source = gtfs.parse(feed(["5 mon a=7:00 b=7:10", "9 mon c=7:00 b=7:10 a=7:20"]))
  renamed: List<Rename> = [Rename { old_name: "5", new_name: "9" }]
  both = Feeds { old_timetable: source, new_timetable: source, renamed }
  expect parse("t.csv", "{header}T,b,9,,b,9,,4,", both)[0].first.buses.route == "9"
  expect parse("t.csv", "{header}T,b,9,,a,9,,4,", both) fails Problem {
    message: `to_route "9" is a new name. Use the route's old name, 5`,
    ..,
  }

  expect parse("t.csv", "{header}T,d,9,,b,9,,4,", both) fails Problem {
    message: "route 9 doesn't call at stop d in either timetable",
    ..,
  }
}

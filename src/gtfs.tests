import ./feeds { gtfs_time }
import ./sheet { Problem }
import ./trips { Call }

const stop_times_header = "trip_id,arrival_time,departure_time,stop_id,stop_sequence"

// A feed with one trip, from a at 23:50 to b at 24:10.
fn small_feed() -> Files {
  Files {
    stops: "stop_id,stop_name\na,Ash\nb,Birch\n",
    routes: "route_id,route_short_name,route_long_name\nr1,5,Harbor\nr2,,Night Owl\nr3,,\n",
    trips: "route_id,service_id,trip_id,direction_id\nr1,s,t,1\n",
    stop_times: "{stop_times_header}\nt,24:10:00,,b,9\nt,,23:50:00,a,3\n",
    calendar_dates: "service_id,date,exception_type\ns,20270111,1\n",
  }
}

// Returns the mistake that the feed is refused for.
fn refusal(files: Files) -> Text {
  _ = parse(files) catch e { return "{e}" }
  "accepted"
}

test "a feed is read" {
  source = parse(small_feed())
  expect source.stops == [Stop { id: "a", name: "Ash" }, Stop { id: "b", name: "Birch" }]
  expect source.trips == [
    Trip {
      line: Line { route: "5", direction: 1 },
      service: "s",
      calls: [
        Call { stop: 0, arrival: none, departure: 85_800 },
        Call { stop: 1, arrival: 87_000, departure: none },
      ],
    },
  ]
}

test "a route goes by the name that riders see" {
  expect read_route_names(small_feed().routes).values() == ["5", "Night Owl", "r3"]
}

test "only code 1 stops riders from getting on or off" {
  code = each("", "0", "1", "2", "3")
  var files = small_feed()
  files.stop_times = "{stop_times_header},pickup_type,drop_off_type\n"
    + "t,7:00:00,7:00:00,a,1,{code},0\nt,7:10:00,7:10:00,b,2,0,{code}\n"
  calls = parse(files).trips[0].calls
  expect (calls[0].departure is none) == (code == "1")
  expect (calls[1].arrival is none) == (code == "1")
}

test "a ride on demand isn't a timetabled trip" {
  var files = small_feed()
  files.stop_times = "{stop_times_header},start_pickup_drop_off_window\nt,,,,1,7:00:00\n"
  expect parse(files).trips.is_empty()
}

const frequencies_header = "trip_id,start_time,end_time,headway_secs\n"

test "a trip with frequencies runs at those times, and not at its own" {
  frequencies = "{frequencies_header}t,1:00:00,2:00:00,1800\nt,2:00:00,3:00:00,3600\n"
  source = parse(Files { ..small_feed(), frequencies })
  expect source.trips.filter_map(trip => trip.calls[0].departure) == [3600, 5400, 7200]
}

test "frequencies that make no sense are refused" {
  row = each("t,2:00:00,1:00:00,60", "t,1:00:00,2:00:00,0", "t,,2:00:00,60", "u,1:00:00,2:00:00,60")
  expect parse(Files { ..small_feed(), frequencies: "{frequencies_header}{row}" }) fails Problem {
    file: "frequencies.txt",
    line_number: 2,
    ..,
  }
}

test "a row that names something unknown, or something twice, is refused" {
  feed = small_feed()
  expect refusal(Files { ..feed, stops: feed.stops + "a,Alder\n" })
    == `stops.txt:4: stop_id "a" is listed twice`
  expect refusal(Files { ..feed, routes: feed.routes + "r1,6,\n" })
    == `routes.txt:5: route_id "r1" is listed twice`
  expect refusal(Files { ..feed, trips: feed.trips + "r1,s,t,0\n" })
    == `trips.txt:3: trip_id "t" is listed twice`
  expect refusal(Files { ..feed, trips: feed.trips + "r9,s,u,0\n" })
    == `trips.txt:3: route_id "r9" isn't in routes.txt`
  expect refusal(Files { ..feed, trips: feed.trips + "r1,x,u,0\n" })
    == `trips.txt:3: service_id "x" isn't in calendar.txt or calendar_dates.txt`
  expect refusal(Files { ..feed, stop_times: feed.stop_times + "u,,,a,4\n" })
    == `stop_times.txt:4: trip_id "u" isn't in trips.txt`
  expect refusal(Files { ..feed, stop_times: feed.stop_times + "t,,,c,4\n" })
    == `stop_times.txt:4: stop_id "c" isn't in stops.txt`
}

test "a required file that's empty is refused, and isn't read as a cut of every bus" {
  expect refusal(Files { ..small_feed(), stop_times: each("", "\n", "\u{feff}") })
    == "stop_times.txt:1: the file is empty"
}

test "a time that doesn't exist is refused" {
  feed = small_feed()
  expect refusal(Files { ..feed, stop_times: feed.stop_times + "t,23:60:00,,a,4\n" })
    == `stop_times.txt:4: arrival_time "23:60:00" isn't a time such as 07:05:00 or 25:10:00`
}

test "a damaged feed is read or refused, and never panics" (file: u8, position: u16, byte: u8?) {
  var files = small_feed()
  edit text = match file % 5 {
    0 => files.stops
    1 => files.routes
    2 => files.trips
    3 => files.stop_times
    else => files.calendar_dates
  }

  var bytes = copy text.bytes
  at = Int(position) % bytes.size
  if byte is some(new) { bytes[at] = new } else { bytes.truncate(at) }
  text = bytes.utf8_lossy()
  _ = refusal(files)
}

test "frequencies that end as they start give no bus" {
  frequencies = "{frequencies_header}t,1:00:00,1:00:00,600\n"
  expect parse(Files { ..small_feed(), frequencies }).trips.is_empty()
}

type Few = Int where 1 <= it <= 4

// Each bus stands at its first stop for `layover` seconds, and then takes `ride` for all its hops.
test "frequencies and untimed stops give the same buses as writing each time out" (
  start: u16,
  headway: u16,
  buses: Few,
  hops: Few,
  layover: u8,
  ride: u16,
) {
  (first, apart) = (2 * Int(start) + layover, Int(headway) + 1)
  end = first + (buses - 1) * apart + each(1, apart)
  var brief = Files { ..small_feed(), stop_times: "{stop_times_header}\n" }
  var full = Files { ..brief, trips: "route_id,service_id,trip_id,direction_id\n" }

  brief.frequencies = "{frequencies_header}t,{gtfs_time(first)},{gtfs_time(end)},{apart}\n"
  brief.stop_times.add("t,0:00:00,{gtfs_time(layover)},a,0\n")
  for hop in 1..hops { brief.stop_times.add("t,,,b,{hop}\n") }
  brief.stop_times.add("t,{gtfs_time(Int(layover) + ride)},,b,{hops}\n")

  for bus in 0..buses {
    leaves = first + bus * apart
    full.trips.add("r1,s,{bus},1\n")
    full.stop_times.add("{bus},{gtfs_time(leaves - layover)},{gtfs_time(leaves)},a,0\n")
    for hop in 1..=hops {
      passes = gtfs_time(leaves + hop * ride / hops)
      full.stop_times.add("{bus},{passes},{passes},b,{hop}\n")
    }
  }

  expect parse(brief).trips == parse(full).trips
}

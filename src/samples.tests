// Draws pairs of small timetables that have much in common, and writes them as GTFS feeds.
import random { Rng }
import ./feeds { gtfs_time }
import ./gtfs { Files }

// Times are in minutes.
pub data Halt { stop: Text, arrives: Int, departs: Int, picks_up: Bool, drops_off: Bool }

pub data Journey { route: Text, direction: Int?, service: Service, halts: List<Halt> }

// The day that's compared is Monday 2027-01-11.
pub table Service | runs: Bool | ever_runs: Bool {
  weekly          | true       | true
  added           | true       | true
  removed         | false      | true
  sundays         | false      | true
  ended           | false      | true
  never           | false      | false
  canceled        | false      | false
}

const calendar = """
  service_id,monday,tuesday,wednesday,thursday,friday,saturday,sunday,start_date,end_date
  weekly,1,0,0,0,0,0,0,20270111,20270131
  removed,1,1,1,1,1,1,1,20270101,20270131
  sundays,0,0,0,0,0,0,1,20270101,20270131
  ended,1,1,1,1,1,1,1,20270101,20270110
  never,0,0,0,0,0,0,0,20270101,20270131
  canceled,1,1,1,1,1,1,1,20270112,20270112
  """

const calendar_dates = """
  service_id,date,exception_type
  added,20270111,1
  removed,20270111,2
  canceled,20270112,2
  """

pub const routes: List<Text> = ["5", "9", "Owl"]
pub const stops: List<Text> = ["a", "b", "c", "d", "e", "f"]

// Stop f has no name.
pub fn stop_name(stop: Str) -> Text {
  if stop == "f" { "" } else { stop.upper_ascii() }
}

pub data Pair { old_journeys: List<Journey>, new_journeys: List<Journey> }

pub fn draw_pair(edit rng: Rng) -> Pair {
  // A coarse grid makes ties common, and a fine one makes near misses.
  grid = [1, 5, 30][rng.below(3)]
  var pair = Pair { old_journeys: [], new_journeys: [] }
  for _ in 0..=rng.below(5) {
    pattern = draw_pattern(edit rng, grid)
    is_withdrawn = rng.below(8) == 0
    for _ in 0..=rng.below(7) {
      // They start from 22:00 to 26:00.
      var journey = moved(pattern, 22 * 60 + rng.below(240 / grid + 1) * grid)
      if rng.below(4) == 0 { journey.service = Service.all[rng.below(Service.all.size)] }
      if rng.below(8) != 0 { pair.old_journeys.push(journey) }
      if not is_withdrawn and rng.below(8) != 0 {
        pair.new_journeys.push(revised(journey, edit rng, grid))
      }
    }
  }

  // A gain should be as likely as a loss.
  if rng.below(2) == 0 { swap(edit pair.old_journeys, edit pair.new_journeys) }
  rng.shuffle(edit pair.new_journeys)
  pair
}

// Some journeys, and then more that run among them. Either list may be empty.
pub fn draw_kept_and_extra(edit rng: Rng) -> (List<Journey>, List<Journey>) {
  pair = draw_pair(edit rng)
  var kept = pair.old_journeys + pair.new_journeys
  if rng.below(2) == 0 { rng.shuffle(edit kept) }
  extra = kept.split_off(rng.below(kept.size + 1))
  (kept, extra)
}

// It runs along the stops either way, or wanders among them and may call at one twice.
fn draw_pattern(edit rng: Rng, grid: Int) -> Journey {
  var halts = List<Halt>(), minute = 0
  shape = rng.below(3)
  for at in 0..2 + rng.below(5) {
    departs = minute + rng.below(4) / 3 * grid
    halts.push(Halt {
      stop: stops[[at, 3 - at + 6, rng.below(6)][shape] % 6],
      arrives: minute,
      departs,
      picks_up: rng.below(8) != 0,
      drops_off: rng.below(8) != 0,
    })

    minute = departs + rng.below(3) * grid
  }

  route = routes[[0, 0, 0, 1, 1, 2][rng.below(6)]]
  Journey { route, direction: draw_direction(edit rng), service: :weekly, halts }
}

fn draw_direction(edit rng: Rng) -> Int? {
  if rng.below(6) == 0 { none } else { rng.below(2) }
}

fn moved(journey: Journey, minutes: Int) -> Journey {
  halts = journey.halts.map(halt => Halt {
    ..halt,
    arrives: halt.arrives + minutes,
    departs: halt.departs + minutes,
  })

  Journey { ..journey, halts }
}

fn revised(journey: Journey, edit rng: Rng, grid: Int) -> Journey {
  match rng.below(16) {
    0..=2 => moved(journey, (rng.below(7) - 3) * grid)
    3 => moved(journey, (rng.below(13) - 6) * 30)
    4 => Journey { ..journey, halts: journey.halts[..journey.halts.size - 1] }
    5 => Journey { ..journey, direction: draw_direction(edit rng) }
    6 => Journey { ..journey, halts: [] }
    else => journey
  }
}

// A part of the day, in minutes.
pub data Stretch { from: Int, to: Int }

pub fn Stretch.has(self, minute: Int) -> Bool { @from <= minute < @to }

// Its edges are often at one of the pair's buses, or a minute from one.
pub fn draw_stretch(pair: Pair, edit rng: Rng) -> Stretch {
  halts = (pair.old_journeys + pair.new_journeys).flat_map(journey => journey.halts)
  minutes = halts.flat_map(halt => [halt.arrives, halt.departs]) + [1, 30 * 60]
  one = minutes[rng.below(minutes.size)] + [0, 0, -1, 1][rng.below(4)]
  other = minutes[rng.below(minutes.size)] + [0, 0, -1, 1][rng.below(4)]
  Stretch { from: min(one, other), to: if one == other { one + 1 } else { max(one, other) } }
}

pub fn with_directions_swapped(journeys: [Journey], route: Str) -> List<Journey> {
  journeys.map(journey => {
    if journey.route != route { return journey }
    Journey { ..journey, direction: journey.direction.map(number => 1 - number) }
  })
}

// The same journeys in another order, with the directions of some routes numbered the other way.
pub fn with_new_numbers(journeys: [Journey], edit rng: Rng) -> List<Journey> {
  var all = copy journeys
  rng.shuffle(edit all)
  for route in routes {
    if rng.below(3) != 0 { all = with_directions_swapped(all, route) }
  }

  all
}

// Adds the same journeys on Sundays, which may be numbered the other way.
pub fn with_sundays(journeys: [Journey], edit rng: Rng) -> List<Journey> {
  sundays = journeys.map(journey => Journey { ..journey, service: :sundays })
  with_new_numbers(sundays, edit rng) + journeys
}

// The same buses, with a number drawn for each route's way from one stop to the next. A journey
// ends, and the next begins, wherever its number changes.
pub fn with_numbers_by_hop(journeys: [Journey], edit rng: Rng) -> List<Journey> {
  var numbers = Map<(Text, Text, Text), Int>(), all = List<Journey>()
  for journey in journeys {
    for at in 1..journey.halts.size {
      (from, to) = (journey.halts[at - 1], journey.halts[at])
      direction = numbers.get_or_insert((journey.route, from.stop, to.stop), rng.below(2))
      if at == 1 or all[all.size - 1].direction != direction {
        all.push(Journey { ..journey, direction, halts: [from] })
      }

      all[all.size - 1].halts.push(to)
    }
  }

  all
}

// Every route has route 5's old journeys, in both versions. So one that takes another's name seems
// to be unchanged.
pub fn with_routes_alike(pair: Pair) -> Pair {
  fives = pair.old_journeys.filter(journey => journey.route == "5")
  journeys = routes.flat_map(route => fives.map(journey => Journey { ..journey, route }))
  Pair { old_journeys: journeys, new_journeys: journeys }
}

// Gives new names to most of the routes that have buses in both versions. They often take each
// other's old names.
pub fn draw_new_names(pair: Pair, edit rng: Rng) -> Map<Text, Text> {
  var chosen = routes.filter(route => {
    [pair.old_journeys, pair.new_journeys].all(journeys => {
      journeys.any(journey => {
        journey.route == route and journey.service.ever_runs and not journey.halts.is_empty()
      })
    }) and rng.below(4) != 0
  })

  var names = chosen + ["5A", "Blue Line"]
  rng.shuffle(edit chosen)
  rng.shuffle(edit names)

  var new_names = Map<Text, Text>()
  for at, route in chosen {
    if names[at] != route { new_names[route] = names[at] }
  }

  new_names
}

// A feed lists only the stops that it uses, so the two versions' stops can differ.
pub fn files_of(
  journeys: [Journey],
  new_names: Map<Text, Text> = Map(),
  first_trip_id: Int = 0,
) -> Files {
  var files = Files {
    stops: "stop_id,stop_name\n",
    routes: "route_id,route_short_name\n",
    trips: "trip_id,route_id,direction_id,service_id\n",
    stop_times: "trip_id,stop_sequence,stop_id,arrival_time,departure_time,pickup_type,drop_off_type\n",
    calendar,
    calendar_dates,
  }

  for route in routes {
    files.routes.add("r{route},{new_names.get(route) else route}\n")
  }

  for stop in Set.of(journeys.flat_map(journey => journey.halts.map(halt => halt.stop))) {
    files.stops.add("{stop},{stop_name(stop)}\n")
  }

  for number, journey in journeys {
    id = first_trip_id + number
    direction = journey.direction.map(way => "{way}") else ""
    files.trips.add("{id},r{journey.route},{direction},{journey.service.name}\n")
    for at, halt in reverse journey.halts {
      times = "{gtfs_time(halt.arrives * 60)},{gtfs_time(halt.departs * 60)}"
      access = [halt.picks_up, halt.drops_off].map(allowed => if allowed { "0" } else { "1" })
      files.stop_times.add("{id},{at * 5},{halt.stop},{times},{access.join(",")}\n")
    }
  }

  files
}

// GTFS doesn't say which way is direction 0, so two versions can number a route's directions
// differently. They're matched by where the buses go.
import ./calendar { DayPair }
import ./clock { Time }
import ./numbering { MatchedDay, Numbering, NumberingByDate }
import ./timetable { Direction, Hop, Timetable, Trip }

// Gives the new timetable's directions their old numbers, judging only by the day's own trips.
pub fn match_on(dates: DayPair, old_timetable: Timetable, new_timetable: Timetable) -> MatchedDay {
  numbering = match_trips(
    old_timetable,
    new_timetable,
    trip => old_timetable.calendar.runs_on(trip.service, dates.old_date),
    trip => new_timetable.calendar.runs_on(trip.service, dates.new_date),
  )

  MatchedDay { dates, numbering }
}

// Adds a numbering for the trips that run on none of the days, judging by the trips of all dates.
pub fn match_other_dates(
  days: [MatchedDay],
  old_timetable: Timetable,
  new_timetable: Timetable,
) -> NumberingByDate {
  on_other_dates = match_trips(
    old_timetable,
    new_timetable,
    trip => old_timetable.calendar.ever_runs(trip.service),
    trip => new_timetable.calendar.ever_runs(trip.service),
  )

  NumberingByDate { days, on_other_dates }
}

fn match_trips(
  old_timetable: Timetable,
  new_timetable: Timetable,
  counts_in_old: fn(Trip) -> Bool,
  counts_in_new: fn(Trip) -> Bool,
) -> Numbering {
  // The new timetable goes first, so that its stops' numbers are their positions in it.
  var stop_numbers = Map<Text, Size>()
  now = Network(new_timetable, edit stop_numbers, counts_in_new)
  was = Network(old_timetable, edit stop_numbers, counts_in_old)

  var matched = Numbering.as_listed()
  for route in was.numbered_routes.intersection(now.numbered_routes) {
    (old_hops, new_hops) = (was.hops(route), now.hops(route))
    var evidence = evidence_of_swap(old_hops, new_hops)
    if evidence == 0 {
      evidence =
        evidence_of_swap(was.hops(route, with_times: true), now.hops(route, with_times: true))
    }

    swapped = swapped_hops(old_hops, new_hops, is_route_swapped: evidence > 0)
    if not swapped.is_empty() {
      matched.swapped_hops[route] = Set.of(swapped.map(numbered => numbered.hop))
    }
  }

  matched
}

// A hop with the number that a trip gives it. It has the trip's times only to settle a tie.
data NumberedHop { hop: Hop, direction: Direction?, leaves: Time?, arrives: Time? }

fn NumberedHop.renumbered(self) -> NumberedHop {
  NumberedHop { ..self, direction: @direction.map(number => 1 - number) }
}

// A hop that has just one number in each version goes by the old one. The rest go with their route.
fn swapped_hops(
  was: Set<NumberedHop>,
  now: Set<NumberedHop>,
  is_route_swapped: Bool,
) -> List<NumberedHop> {
  // Only adding buses, or only taking them away, never renumbers a hop of its own accord.
  claim if not is_route_swapped and (now.has_all(was) or was.has_all(now)) { result.is_empty() }

  now.keys().filter(hop => {
    if hop.has_one_number_in(was) and hop.has_one_number_in(now) {
      not was.has(hop)
    } else {
      is_route_swapped
    }
  })
}

fn NumberedHop.has_one_number_in(self, hops: Set<NumberedHop>) -> Bool {
  not hops.has(NumberedHop { ..self, direction: none })
    and hops.has(NumberedHop { ..self, direction: 0 })
      != hops.has(NumberedHop { ..self, direction: 1 })
}

// How many more hops have changed their number than have kept it. One that has no number, or both
// numbers in either version, tells nothing.
fn evidence_of_swap(was: Set<NumberedHop>, now: Set<NumberedHop>) -> Int {
  // Only adding buses, or only taking them away, never looks like a swap.
  claim if now.has_all(was) or was.has_all(now) { result <= 0 }

  telling = was.keys().filter(hop => {
    not was.has(hop.renumbered()) and now.has(hop) != now.has(hop.renumbered())
  })

  telling.count(hop => not now.has(hop)) - telling.count(hop => now.has(hop))
}

// The trips that count. `stop_numbers` gives each of the timetable's stops a number that both
// versions share.
type Network {
  source: read Timetable,
  stop_numbers: List<Size> = [],
  trips_by_route: Map<Text, List<Size>> = Map(),
  numbered_routes: Set<Text> = Set(),
}

fn Network.new(
  source: Timetable,
  edit numbers_by_id: Map<Text, Size>,
  counts: fn(Trip) -> Bool,
) -> Network {
  var network = Network { source }
  for stop in source.stops {
    network.stop_numbers.push(numbers_by_id.get_or_insert(stop.id, numbers_by_id.size))
  }

  for at, trip in source.trips {
    if not counts(trip) { continue }
    network.trips_by_route.get_or_insert(trip.line.route, []).push(at)
    if trip.line.direction is not none { network.numbered_routes.add(trip.line.route) }
  }

  network
}

fn Network.hops(self, route: Str, with_times: Bool = false) -> Set<NumberedHop> {
  var hops = Set<NumberedHop>()
  positions = @trips_by_route.get(route) else return hops
  for position in positions {
    trip = @source.trips[position]
    for at in 1..trip.calls.size {
      from = trip.calls[at - 1]
      to = trip.calls[at]
      hops.add(NumberedHop {
        hop: Hop { from: @stop_numbers[from.stop], to: @stop_numbers[to.stop] },
        direction: trip.line.direction,
        leaves: if with_times { from.departure } else { none },
        arrives: if with_times { to.arrival } else { none },
      })
    }
  }

  hops
}

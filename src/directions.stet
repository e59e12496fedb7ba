// GTFS doesn't say which way is direction 0, so two versions can number a route's directions
// differently. They're matched by where the buses go.
import ./clock { Time }
import ./timetable { Direction, Timetable }

// Gives each of the new timetable's directions the number that it has in the old one.
pub fn match_to(old_timetable: Timetable, edit new_timetable: Timetable) {
  new_timetable.swap_directions(swapped_routes(old_timetable, new_timetable))
}

fn swapped_routes(old_timetable: Timetable, new_timetable: Timetable) -> Set<Text> {
  var stop_numbers = Map<Text, Size>()
  was = Network(old_timetable, edit stop_numbers)
  now = Network(new_timetable, edit stop_numbers)

  Set.of(was.trips_by_route.keys().filter(route => {
    by_stops = evidence_of_swap(was.hops(route), now.hops(route))
    if by_stops != 0 { return by_stops > 0 }
    evidence_of_swap(was.hops(route, with_times: true), now.hops(route, with_times: true)) > 0
  }))
}

// A ride from one stop to the next.
data Hop { direction: Direction, from: Size, to: Size, leaves: Time?, arrives: Time? }

fn Hop.renumbered(self) -> Hop { Hop { ..self, direction: 1 - @direction } }

// How many more hops have changed their number than have kept it. One that has both numbers in
// either version tells nothing.
fn evidence_of_swap(was: Set<Hop>, now: Set<Hop>) -> Int {
  // Only adding buses, or only taking them away, never looks like a swap.
  claim if now.has_all(was) or was.has_all(now) { result <= 0 }

  telling = was.keys().filter(hop => {
    not was.has(hop.renumbered()) and now.has(hop) != now.has(hop.renumbered())
  })

  telling.count(hop => not now.has(hop)) - telling.count(hop => now.has(hop))
}

// `stop_numbers` gives each of the timetable's stops a number that both versions share.
type Network {
  source: read Timetable,
  stop_numbers: List<Size>,
  trips_by_route: Map<Text, List<Size>>,
}

fn Network.new(source: Timetable, edit numbers_by_id: Map<Text, Size>) -> Network {
  var network = Network { source, stop_numbers: [], trips_by_route: Map() }
  for stop in source.stops {
    network.stop_numbers.push(numbers_by_id.get_or_insert(stop.id, numbers_by_id.size))
  }

  for at, trip in source.trips {
    network.trips_by_route.get_or_insert(trip.line.route, []).push(at)
  }

  network
}

fn Network.hops(self, route: Str, with_times: Bool = false) -> Set<Hop> {
  var hops = Set<Hop>()
  positions = @trips_by_route.get(route) else return hops
  for position in positions {
    trip = @source.trips[position]
    direction = trip.line.direction else continue
    for at in 1..trip.calls.size {
      from = trip.calls[at - 1]
      to = trip.calls[at]
      hops.add(Hop {
        direction,
        from: @stop_numbers[from.stop],
        to: @stop_numbers[to.stop],
        leaves: if with_times { from.departure } else { none },
        arrives: if with_times { to.arrival } else { none },
      })
    }
  }

  hops
}

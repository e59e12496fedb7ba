// The numbers that a timetable's directions go by, which needn't be those that it lists.
import time { Date }
import ./calendar { Calendar }
import ./timetable { Event, Hop, Line, Trip }

// For each route, the hops on which 0 and 1 are swapped.
pub data Numbering { swapped_hops: Map<Text, Set<Hop>> }

// Every direction has the number that its feed lists. The old timetable's always do.
pub fn Numbering.as_listed() -> Numbering { Numbering { swapped_hops: Map() } }

// The line of the trip's call at `at`. A departure goes by the hop that it begins, and an arrival
// by the hop that it ends.
pub fn Numbering.line_at(self, trip: Trip, at: Size, event: Event) -> Line {
  // A bus never changes its route, gains a direction or loses one.
  claim result.route == trip.line.route
  claim (result.direction is none) == (trip.line.direction is none)
  claim if not @swapped_hops.has(trip.line.route) { result == trip.line }

  start = if event == :departure { at } else { at - 1 }
  if trip.line.direction is some(number)
      and @swapped_hops.get(trip.line.route) is some(hops)
      and trip.calls.get(start) is some(from)
      and trip.calls.get(start + 1) is some(to)
      and hops.has(Hop { from: from.stop, to: to.stop }) {
    return Line { route: trip.line.route, direction: 1 - number }
  }

  trip.line
}

// A numbering for each compared day, with its date in this timetable, and one for the trips that
// run on none of them.
pub data Numberings {
  by_day: List<(Date, Numbering)> = [],
  otherwise: Numbering = Numbering.as_listed(),
}

// Each line that the trip's call at `at` goes by, on one day or another.
pub fn Numberings.lines_at(
  self,
  trip: Trip,
  at: Size,
  event: Event,
  calendar: Calendar,
) -> List<Line> {
  claim every line in result { line.route == trip.line.route }

  compared = @by_day.filter_map(((date, numbering)) => {
    if calendar.runs_on(trip.service, date) { numbering.line_at(trip, at, event) } else { none }
  })

  if compared.is_empty() { [@otherwise.line_at(trip, at, event)] } else { compared }
}

// The numbers that a timetable's directions go by, which needn't be those that it lists.
import ./calendar { Calendar, DayPair }
import ./timetable { Event, Hop, Line, Trip }

// For each route, the hops on which 0 and 1 are swapped.
pub data Numbering { swapped_hops: Map<Text, Set<Hop>> }

// Every direction has the number that its feed lists. The old timetable's always do.
pub fn Numbering.as_listed() -> Numbering { Numbering { swapped_hops: Map() } }

// The line of the trip's call at `at`. A departure goes by the hop that it begins, and an arrival
// by the hop that it ends.
pub fn Numbering.line_at(self, trip: Trip, at: Size, event: Event) -> Line {
  // A bus never changes its route, gains a direction or loses one.
  claim result.route == trip.line.route
  claim (result.direction is none) == (trip.line.direction is none)
  claim if not @swapped_hops.has(trip.line.route) { result == trip.line }

  start = if event == :departure { at } else { at - 1 }
  if trip.line.direction is some(number)
      and @swapped_hops.get(trip.line.route) is some(hops)
      and trip.calls.get(start) is some(from)
      and trip.calls.get(start + 1) is some(to)
      and hops.has(Hop { from: from.stop, to: to.stop }) {
    return Line { route: trip.line.route, direction: 1 - number }
  }

  trip.line
}

// A day to compare, with the numbering that the new timetable has on it.
pub data MatchedDay { dates: DayPair, numbering: Numbering }

// The file of transfers may name a bus of any date. A trip goes by `on_other_dates` if it runs on
// none of `days`.
pub data NumberingByDate { days: List<MatchedDay>, on_other_dates: Numbering }

pub fn NumberingByDate.as_listed() -> NumberingByDate {
  NumberingByDate { days: [], on_other_dates: Numbering.as_listed() }
}

// Each line that the trip's call at `at` goes by, on one day or another.
pub fn NumberingByDate.lines_at(
  self,
  trip: Trip,
  at: Size,
  event: Event,
  calendar: Calendar,
) -> List<Line> {
  claim every line in result { line.route == trip.line.route }

  compared = @days.filter_map(day => {
    if not calendar.runs_on(trip.service, day.dates.new_date) { return none }
    day.numbering.line_at(trip, at, event)
  })

  if compared.is_empty() { [@on_other_dates.line_at(trip, at, event)] } else { compared }
}

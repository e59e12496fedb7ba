// Where and when a route's buses pass, whatever their directions. Renames are undone before
// directions are matched, so this is how they tell that a route is unchanged.
import time { Date }
import ./clock { Time }
import ./numbering { Numbering }
import ./timetable { Event, Line, Timetable, Visit }
import ./trips { Call }

// A visit with its line left out.
pub data Passing { event: Event, stop_id: Text, moment: Time }

pub fn passings_of(source: Timetable, route: Text, date: Date) -> Set<Passing> {
  claim every passing: Passing { result.has(passing) == passes(source, route, date, passing) }

  var found = Set<Passing>()
  for trip in source.trips {
    if trip.line.route != route or not source.calendar.runs_on(trip.service, date) { continue }
    for call in trip.calls {
      stop_id = source.stops[call.stop].id
      if call.departure is some(moment) {
        found.add(Passing { event: :departure, stop_id, moment })
      }

      if call.arrival is some(moment) { found.add(Passing { event: :arrival, stop_id, moment }) }
    }
  }

  found
}

// Whether a bus of the route, in any direction, is listed to pass so on the date.
pub spec fn passes(source: Timetable, route: Text, date: Date, passing: Passing) -> Bool {
  any trip in source.trips {
    trip.line.route == route
      and source.calendar.lists(trip.service, date)
      and any call in trip.calls { is_passing(source, call, passing) }
  }
}

spec fn is_passing(source: Timetable, call: Call, passing: Passing) -> Bool {
  call.stop < source.stops.size
    and source.stops[call.stop].id == passing.stop_id
    and passing.event.time_of(call) == passing.moment
}

pub proof fn passes_as_listed(source: Timetable, route: Text, date: Date, passing: Passing) {
  claim passes(source, route, date, passing) == any line: Line {
    visit = Visit { event: passing.event, stop_id: passing.stop_id, line, moment: passing.moment }
    line.route == route and source.lists(date, visit, Numbering.as_listed())
  }
}

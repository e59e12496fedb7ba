// One version of the timetable: its stops, its trips and the dates on which they run.
import time { Date }
import ./calendar { Calendar }
import ./clock { Time }
import ./numbering { Numbering }
import ./trips { Call }

pub data Stop { id: Text, name: Text }

// A route, by the name that riders see, in one of its two directions if the timetable says which.
pub data Line { route: Text, direction: Direction? }

pub type Direction = Int where 0 <= it <= 1

// A trip's id isn't kept, so nothing that's compared can depend on how trips are numbered.
pub data Trip { line: Line, service: Text, calls: List<Call> }

// The way from one stop to the next, each given by its position in a list of stops.
pub data Hop { from: Size, to: Size }

pub type Timetable {
  pub readonly calendar: Calendar,
  pub readonly stops: List<Stop>,
  pub readonly trips: List<Trip>,
  // one for each trip with no row in stop_times.txt
  pub readonly services_of_empty_trips: List<Text>,
}
  claim @stops.all_distinct(stop => stop.id)

pub fn Timetable.new(
  take calendar: Calendar,
  take stops: List<Stop>,
  take trips: List<Trip>,
  take services_of_empty_trips: List<Text>,
) -> Timetable {
  proved require stops.all_distinct(stop => stop.id)

  Timetable { calendar, stops, trips, services_of_empty_trips }
}

pub type Event = departure | arrival

pub fn Event.time_of(self, call: Call) -> Time? {
  match self {
    :departure => call.departure
    :arrival => call.arrival
  }
}

// A chance to get on a bus of one line, or off it. The claims about whole timetables use these.
pub data Visit { event: Event, stop_id: Text, line: Line, moment: Time }

// Whether a trip that's listed for the date makes the visit, however far past 24:00 that is.
pub spec fn Timetable.lists(self, date: Date, visit: Visit, numbering: Numbering) -> Bool {
  any trip in @trips {
    @calendar.lists(trip.service, date) and any at, call in trip.calls {
      call.stop < @stops.size
        and @stops[call.stop].id == visit.stop_id
        and visit.line == numbering.line_at(trip, at, visit.event)
        and visit.is_made_by(call)
    }
  }
}

pub spec fn Visit.shares_stop_and_route(self, other: Visit) -> Bool {
  @stop_id == other.stop_id and @line.route == other.line.route
}

// Whether the call has the visit's time, leaving aside its stop and line.
pub spec fn Visit.is_made_by(self, call: Call) -> Bool {
  match @event {
    :departure => call.departure == @moment
    :arrival => call.arrival == @moment
  }
}

// Whether the route has a trip on some date.
pub spec fn Timetable.runs(self, route: Text) -> Bool {
  any trip in @trips {
    trip.line.route == route and any date: Date { @calendar.lists(trip.service, date) }
  }
}

pub fn Timetable.running_routes(self) -> Set<Text> {
  claim every route: Text { result.has(route) == @runs(route) }

  var routes = Set<Text>()
  for trip in @trips {
    if not routes.has(trip.line.route) and @calendar.ever_runs(trip.service) {
      routes.add(trip.line.route)
    }
  }

  routes
}

// A visit with its line left out.
pub data Passing { event: Event, stop_id: Text, moment: Time }

// Whether a bus of the route, in any direction, is listed to pass so on the date.
pub spec fn Timetable.passes(self, route: Text, date: Date, passing: Passing) -> Bool {
  any trip in @trips {
    trip.line.route == route
      and @calendar.lists(trip.service, date)
      and any call in trip.calls { @is_passing(call, passing) }
  }
}

spec fn Timetable.is_passing(self, call: Call, passing: Passing) -> Bool {
  call.stop < @stops.size
    and @stops[call.stop].id == passing.stop_id
    and passing.event.time_of(call) == passing.moment
}

pub proof fn passes_as_listed(source: Timetable, route: Text, date: Date, passing: Passing) {
  claim source.passes(route, date, passing) == any line: Line {
    visit = Visit { event: passing.event, stop_id: passing.stop_id, line, moment: passing.moment }
    line.route == route and source.lists(date, visit, Numbering.as_listed())
  }
}

pub fn Timetable.passings_of(self, route: Text, date: Date) -> Set<Passing> {
  claim every passing: Passing { result.has(passing) == @passes(route, date, passing) }

  var passings = Set<Passing>()
  for trip in @trips {
    if trip.line.route != route or not @calendar.runs_on(trip.service, date) { continue }
    for call in trip.calls {
      stop_id = @stops[call.stop].id
      if call.departure is some(moment) {
        passings.add(Passing { event: :departure, stop_id, moment })
      }

      if call.arrival is some(moment) { passings.add(Passing { event: :arrival, stop_id, moment }) }
    }
  }

  passings
}

pub spec fn Timetable.differs_only_in_trips(self, other: Timetable) -> Bool {
  identical(self, Timetable { ..other, trips: @trips })
}

pub spec fn Timetable.runs_on_any(self, trip: Trip, dates: [Date]) -> Bool {
  any date in dates { @calendar.lists(trip.service, date) }
}

// Removes each trip of these routes that runs on none of the dates.
pub fn Timetable.keep_routes_only_on(edit self, dates: [Date], routes: Set<Text>) {
  claim @differs_only_in_trips(old self)
  claim @trips == (old @trips).filter(
    trip => not routes.has(trip.line.route) or (old self).runs_on_any(trip, dates)
  )

  @trips.retain(trip => {
    not routes.has(trip.line.route) or dates.any(date => @calendar.runs_on(trip.service, date))
  })
}

pub spec fn Timetable.differs_only_in_names(self, other: Timetable) -> Bool {
  @differs_only_in_trips(other)
    and @trips.size == other.trips.size
    and every at, trip in other.trips {
      @trips[at] == Trip { ..trip, line: Line { ..trip.line, route: @trips[at].line.route } }
    }
}

pub proof fn idle_routes_can_be_renamed(
  given: Timetable,
  now: Timetable,
  date: Date,
  visit: Visit,
) {
  spec passing = Passing { event: visit.event, stop_id: visit.stop_id, moment: visit.moment }

  require now.differs_only_in_names(given)
  require every at, trip in given.trips {
    now.trips[at].line.route == trip.line.route or not given.passes(trip.line.route, date, passing)
  }

  claim given.lists(date, visit, Numbering.as_listed())
    == now.lists(date, visit, Numbering.as_listed())
}

// All the routes get their names at once, so two can trade them.
pub fn Timetable.rename_routes(edit self, names: Map<Text, Text>) {
  claim @differs_only_in_names(old self)
  claim every at, trip in old @trips {
    @trips[at].line.route == (names.get(trip.line.route) else trip.line.route)
  }

  for edit trip in @trips {
    if names.get(trip.line.route) is some(name) { trip.line.route = name }
  }
}

// One version of the timetable, read from the files of a GTFS feed.
import time { Date }
import ./calendar { Calendar }
import ./clock { Time }
import ./numbering { Numbering, Numberings }
import ./sheet { Column, Sheet }
import ./trips { Call, Dwell, Frequency, StopTime }

// The text of each file. One that the feed leaves out is empty.
pub data Files {
  stops: Text,
  routes: Text,
  trips: Text,
  stop_times: Text,
  calendar: Text = "",
  calendar_dates: Text = "",
  frequencies: Text = "",
}

pub data Stop { id: Text, name: Text }

// A route, by the name that riders see, in one of its two directions if the timetable says which.
pub data Line { route: Text, direction: Direction? }

pub type Direction = Int where 0 <= it <= 1

// A trip's id isn't kept, so nothing that's compared can depend on how trips are numbered.
pub data Trip { line: Line, service: Text, calls: List<Call> }

pub type Timetable {
  pub readonly calendar: Calendar,
  pub readonly stops: List<Stop>,
  pub readonly trips: List<Trip>,
  // one for each trip with no row in stop_times.txt
  pub readonly services_of_empty_trips: List<Text>,
}
  claim @stops.all_distinct(stop => stop.id)

pub type Event = departure | arrival

pub fn Event.time_of(self, call: Call) -> Time? {
  match self {
    :departure => call.departure
    :arrival => call.arrival
  }
}

// A chance to get on a bus of one line, or off it. The claims about whole timetables use these.
pub data Visit { event: Event, stop_id: Text, line: Line, moment: Time }

// Whether a trip that's listed for the date makes the visit, however far past 24:00 that is.
pub spec fn Timetable.lists(self, date: Date, visit: Visit, numbering: Numbering) -> Bool {
  any trip in @trips {
    @calendar.lists(trip.service, date) and any at, call in trip.calls {
      call.stop < @stops.size
        and @stops[call.stop].id == visit.stop_id
        and visit.line == numbering.line_at(trip, at, visit.event)
        and visit.is_made_by(call)
    }
  }
}

// Whether a trip lets riders on the line at the stop, or off it, on some date.
pub spec fn Timetable.offers(
  self,
  event: Event,
  stop_id: Str,
  line: Line,
  numberings: Numberings,
) -> Bool {
  any trip in @trips {
    (any date: Date { @calendar.lists(trip.service, date) }) and any at, call in trip.calls {
      call.stop < @stops.size
        and @stops[call.stop].id == stop_id
        and event.time_of(call) is not none
        and numberings.lines_at(trip, at, event, @calendar).has(line)
    }
  }
}

pub spec fn Visit.shares_stop_and_route(self, other: Visit) -> Bool {
  @stop_id == other.stop_id and @line.route == other.line.route
}

// Whether the call has the visit's time, leaving aside its stop and line.
pub spec fn Visit.is_made_by(self, call: Call) -> Bool {
  match @event {
    :departure => call.departure == @moment
    :arrival => call.arrival == @moment
  }
}

// A trip while its files are being read. One with frequencies is only a pattern for other trips.
data Draft {
  line: Line,
  service: Text,
  has_rows: Bool = false,  // even if they're all rides on demand, which `stop_times` leaves out
  stop_times: List<StopTime> = [],
  frequencies: List<Frequency> = [],
}

pub fn Timetable.parse(files: Files) -> Timetable {
  services = Calendar.parse(files.calendar, files.calendar_dates)
  stops = read_stops(files.stops)
  var drafts = read_trips(files.trips, read_route_names(files.routes), services)
  var times = TimeCache {}
  read_stop_times(files.stop_times, stops, edit drafts, edit times)
  read_frequencies(files.frequencies, edit drafts, edit times)

  var all_trips = List<Trip>(), services_of_empty_trips = List<Text>()
  for _, edit draft in drafts {
    if not draft.has_rows { services_of_empty_trips.push(draft.service) }
    if draft.stop_times.is_empty() { continue }
    run = trips.run_of(replace(edit draft.stop_times, []))
    runs = if draft.frequencies.is_empty() {
      [run.calls]
    } else {
      draft.frequencies.flat_map(frequency => run.repeated(frequency))
    }

    for calls in take runs {
      all_trips.push(Trip { line: draft.line, service: draft.service, calls })
    }
  }

  Timetable { calendar: services, stops, trips: all_trips, services_of_empty_trips }
}

// The directions in which riders can get on a route at a stop, and off it, on some date.
pub fn Timetable.lines_at(
  self,
  stop_id: Str,
  route: Str,
  numberings: Numberings,
) -> Set<(Event, Line)> {
  claim every event: Event {
    every line: Line {
      if result.has((event, line)) { @offers(event, stop_id, line, numberings) }
    }
  }

  var lines = Set<(Event, Line)>()
  for trip in @trips {
    if trip.line.route != route { continue }
    for at, call in trip.calls {
      if @stops[call.stop].id != stop_id or not @calendar.ever_runs(trip.service) { continue }
      for event in Event.all {
        if event.time_of(call) is none { continue }
        for line in numberings.lines_at(trip, at, event, @calendar) { lines.add((event, line)) }
      }
    }
  }

  lines
}

// Whether the route has a trip on some date.
pub spec fn Timetable.runs(self, route: Text) -> Bool {
  any trip in @trips {
    trip.line.route == route and any date: Date { @calendar.lists(trip.service, date) }
  }
}

pub fn Timetable.running_routes(self) -> Set<Text> {
  claim every route: Text { result.has(route) == @runs(route) }

  var routes = Set<Text>()
  for trip in @trips {
    if not routes.has(trip.line.route) and @calendar.ever_runs(trip.service) {
      routes.add(trip.line.route)
    }
  }

  routes
}

// A visit with its line left out.
pub data Passing { event: Event, stop_id: Text, moment: Time }

// Whether a bus of the route, in any direction, is listed to pass so on the date.
pub spec fn Timetable.passes(self, route: Text, date: Date, passing: Passing) -> Bool {
  any trip in @trips {
    trip.line.route == route
      and @calendar.lists(trip.service, date)
      and any call in trip.calls { @is_passing(call, passing) }
  }
}

spec fn Timetable.is_passing(self, call: Call, passing: Passing) -> Bool {
  call.stop < @stops.size
    and @stops[call.stop].id == passing.stop_id
    and passing.event.time_of(call) == passing.moment
}

pub proof fn passes_as_listed(source: Timetable, route: Text, date: Date, passing: Passing) {
  claim source.passes(route, date, passing) == any line: Line {
    visit = Visit { event: passing.event, stop_id: passing.stop_id, line, moment: passing.moment }
    line.route == route and source.lists(date, visit, Numbering {})
  }
}

pub fn Timetable.passings_of(self, route: Text, date: Date) -> Set<Passing> {
  claim every passing: Passing { result.has(passing) == @passes(route, date, passing) }

  var passings = Set<Passing>()
  for trip in @trips {
    if trip.line.route != route or not @calendar.runs_on(trip.service, date) { continue }
    for call in trip.calls {
      stop_id = @stops[call.stop].id
      if call.departure is some(moment) {
        passings.add(Passing { event: :departure, stop_id, moment })
      }

      if call.arrival is some(moment) { passings.add(Passing { event: :arrival, stop_id, moment }) }
    }
  }

  passings
}

pub spec fn Timetable.differs_only_in_trips(self, other: Timetable) -> Bool {
  identical(self, Timetable { ..other, trips: @trips })
}

pub spec fn Timetable.runs_on_any(self, trip: Trip, dates: [Date]) -> Bool {
  any date in dates { @calendar.lists(trip.service, date) }
}

// Removes each trip of these routes that runs on none of the dates.
pub fn Timetable.keep_routes_only_on(edit self, dates: [Date], routes: Set<Text>) {
  claim @differs_only_in_trips(old self)
  claim @trips == (old @trips).filter(
    trip => not routes.has(trip.line.route) or (old self).runs_on_any(trip, dates)
  )

  @trips.retain(trip => {
    not routes.has(trip.line.route) or dates.any(date => @calendar.runs_on(trip.service, date))
  })
}

pub spec fn Timetable.differs_only_in_names(self, other: Timetable) -> Bool {
  @differs_only_in_trips(other)
    and @trips.size == other.trips.size
    and every at, trip in other.trips {
      @trips[at] == Trip { ..trip, line: Line { ..trip.line, route: @trips[at].line.route } }
    }
}

pub proof fn idle_routes_can_be_renamed(
  given: Timetable,
  now: Timetable,
  date: Date,
  visit: Visit,
) {
  spec passing = Passing { event: visit.event, stop_id: visit.stop_id, moment: visit.moment }

  require now.differs_only_in_names(given)
  require every at, trip in given.trips {
    now.trips[at].line.route == trip.line.route or not given.passes(trip.line.route, date, passing)
  }

  claim given.lists(date, visit, Numbering {}) == now.lists(date, visit, Numbering {})
}

// All the routes get their names at once, so two can trade them.
pub fn Timetable.rename_routes(edit self, names: Map<Text, Text>) {
  claim @differs_only_in_names(old self)
  claim every at, trip in old @trips {
    @trips[at].line.route == (names.get(trip.line.route) else trip.line.route)
  }

  for edit trip in @trips {
    if names.get(trip.line.route) is some(name) { trip.line.route = name }
  }
}

fn read_stops(text: Str) -> List<Stop> {
  claim if succeeds { result.all_distinct(stop => stop.id) }

  var rows = Sheet("stops.txt", text), stops = List<Stop>(), ids = Set<Text>()
  id = rows.column("stop_id")
  name = rows.optional_column("stop_name")

  while rows.next_row() {
    invariant stops.all_distinct(stop => stop.id) and every stop in stops { ids.has(stop.id) }

    if not ids.add(rows.filled_cell(id)) { fail rows.bad_cell(id, "is listed twice") }
    stops.push(Stop { id: rows.cell(id), name: rows.cell(name) })
  }

  stops
}

// Returns the name of each route_id: its short name, or else its long name, or else the id.
fn read_route_names(text: Str) -> Map<Text, Text> {
  var rows = Sheet("routes.txt", text), names = Map<Text, Text>()
  id = rows.column("route_id")
  name_columns = [rows.optional_column("route_short_name"), rows.optional_column("route_long_name")]

  while rows.next_row() {
    if names.has(rows.filled_cell(id)) { fail rows.bad_cell(id, "is listed twice") }
    name = name_columns.first_where(column => not rows.cell(column).is_empty()) else id
    names[rows.cell(id)] = rows.cell(name)
  }

  names
}

fn read_trips(text: Str, route_names: Map<Text, Text>, services: Calendar) -> Map<Text, Draft> {
  var rows = Sheet("trips.txt", text), drafts = Map<Text, Draft>()
  id = rows.column("trip_id")
  route_id = rows.column("route_id")
  service = rows.column("service_id")
  direction = rows.optional_column("direction_id")

  while rows.next_row() {
    if drafts.has(rows.filled_cell(id)) { fail rows.bad_cell(id, "is listed twice") }
    route =
      route_names.get(rows.cell(route_id)) else fail rows.bad_cell(route_id, "isn't in routes.txt")
    if not services.has_service(rows.cell(service)) {
      fail rows.bad_cell(service, "isn't in calendar.txt or calendar_dates.txt")
    }

    line = Line { route, direction: read_direction(rows, direction) }
    drafts[rows.cell(id)] = Draft { line, service: rows.cell(service) }
  }

  drafts
}

pub fn read_direction(rows: Sheet, column: Column) -> Direction? {
  Direction(try rows.number_or_blank(column, 0, 1))
}

fn read_stop_times(text: Str, stops: [Stop], edit drafts: Map<Text, Draft>, edit times: TimeCache) {
  var rows = Sheet("stop_times.txt", text), stop_positions = Map<Text, Size>()
  for at, stop in stops { stop_positions[stop.id] = at }

  trip_id = rows.column("trip_id")
  stop_id = rows.column("stop_id")
  sequence = rows.column("stop_sequence")
  arrival = rows.column("arrival_time")
  departure = rows.column("departure_time")
  pickup = rows.optional_column("pickup_type")
  drop_off = rows.optional_column("drop_off_type")
  on_demand_window = rows.optional_column("start_pickup_drop_off_window")

  while rows.next_row() {
    edit draft =
      drafts.get(rows.cell(trip_id)) else fail rows.bad_cell(trip_id, "isn't in trips.txt")
    draft.has_rows = true
    if not rows.cell(on_demand_window).is_empty() { continue }

    stop =
      stop_positions.get(rows.cell(stop_id)) else fail rows.bad_cell(stop_id, "isn't in stops.txt")
    draft.stop_times.push(StopTime {
      line_number: rows.line_number(),
      sequence: rows.number(sequence, 0, Int.max_value()),
      stop,
      dwell: dwell_of(times.read_or_blank(rows, arrival), times.read_or_blank(rows, departure)),
      picks_up: rows.number_or_blank(pickup, 0, 3) != not_available,
      drops_off: rows.number_or_blank(drop_off, 0, 3) != not_available,
    })
  }
}

const not_available = 1  // GTFS's code in pickup_type and drop_off_type.

fn read_frequencies(text: Str, edit drafts: Map<Text, Draft>, edit times: TimeCache) {
  var rows = Sheet.optional("frequencies.txt", text)
  trip_id = rows.column("trip_id")
  start_time = rows.column("start_time")
  end_time = rows.column("end_time")
  headway = rows.column("headway_secs")

  while rows.next_row() {
    edit draft =
      drafts.get(rows.cell(trip_id)) else fail rows.bad_cell(trip_id, "isn't in trips.txt")
    (start, end) = (times.read(rows, start_time), times.read(rows, end_time))
    if end < start { fail rows.bad_cell(end_time, "is before start_time") }
    draft.frequencies.push(Frequency {
      line_number: rows.line_number(),
      start,
      end,
      headway: rows.number(headway, 1, Int.max_value()),
    })
  }
}

// A row that gives only one of its times means it for both.
fn dwell_of(arrives: Time?, departs: Time?) -> Dwell? {
  Dwell { arrives: try (arrives else departs), departs: try (departs else arrives) }
}

// A large feed has millions of times but few different ones, and each call to C leaves the process.
type TimeCache { known: Map<Text, Time> = Map() }

fn TimeCache.read(edit self, rows: Sheet, column: Column) -> Time {
  text = rows.cell(column)
  if @known.get(text) is some(moment) { return moment }

  moment = clock.parse_time(text)
    else fail rows.bad_cell(column, "isn't a time such as 07:05:00 or 25:10:00")
  @known[text] = moment
  moment
}

fn TimeCache.read_or_blank(edit self, rows: Sheet, column: Column) -> Time? {
  if rows.cell(column).is_empty() { none } else { @read(rows, column) }
}

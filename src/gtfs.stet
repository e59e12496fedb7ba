// Reads a timetable from the files of a GTFS feed.
import ./calendar { Calendar }
import ./clock { Time }
import ./sheet { Column, Sheet }
import ./timetable { Direction, Line, Stop, Timetable, Trip }
import ./trips { Dwell, Frequency, StopTime }

// The text of each file. One that the feed leaves out is empty.
pub data Files {
  stops: Text,
  routes: Text,
  trips: Text,
  stop_times: Text,
  calendar: Text = "",
  calendar_dates: Text = "",
  frequencies: Text = "",
}

// A trip while its files are being read. One with frequencies is only a pattern for other trips.
data Draft {
  line: Line,
  service: Text,
  has_rows: Bool = false,  // even if they're all rides on demand, which `stop_times` leaves out
  stop_times: List<StopTime> = [],
  frequencies: List<Frequency> = [],
}

pub fn parse(files: Files) -> Timetable {
  services = Calendar.parse(files.calendar, files.calendar_dates)
  stops = read_stops(files.stops)
  var drafts = read_trips(files.trips, read_route_names(files.routes), services)
  var times = TimeCache {}
  read_stop_times(files.stop_times, stops, edit drafts, edit times)
  read_frequencies(files.frequencies, edit drafts, edit times)

  var all_trips = List<Trip>(), services_of_empty_trips = List<Text>()
  for _, edit draft in drafts {
    if not draft.has_rows { services_of_empty_trips.push(draft.service) }
    if draft.stop_times.is_empty() { continue }
    run = trips.run_of(replace(edit draft.stop_times, []))
    runs = if draft.frequencies.is_empty() {
      [run.calls]
    } else {
      draft.frequencies.flat_map(frequency => run.repeated(frequency))
    }

    for calls in take runs {
      all_trips.push(Trip { line: draft.line, service: draft.service, calls })
    }
  }

  Timetable(services, stops, all_trips, services_of_empty_trips)
}

fn read_stops(text: Str) -> List<Stop> {
  claim if succeeds { result.all_distinct(stop => stop.id) }

  var rows = Sheet("stops.txt", text), stops = List<Stop>(), ids = Set<Text>()
  id = rows.column("stop_id")
  name = rows.optional_column("stop_name")

  while rows.next_row() {
    invariant stops.all_distinct(stop => stop.id) and every stop in stops { ids.has(stop.id) }

    if not ids.add(rows.filled_cell(id)) { fail rows.bad_cell(id, "is listed twice") }
    stops.push(Stop { id: rows.cell(id), name: rows.cell(name) })
  }

  stops
}

// Returns the name of each route_id: its short name, or else its long name, or else the id.
fn read_route_names(text: Str) -> Map<Text, Text> {
  var rows = Sheet("routes.txt", text), names = Map<Text, Text>()
  id = rows.column("route_id")
  name_columns = [rows.optional_column("route_short_name"), rows.optional_column("route_long_name")]

  while rows.next_row() {
    if names.has(rows.filled_cell(id)) { fail rows.bad_cell(id, "is listed twice") }
    name = name_columns.first_where(column => not rows.cell(column).is_empty()) else id
    names[rows.cell(id)] = rows.cell(name)
  }

  names
}

fn read_trips(text: Str, route_names: Map<Text, Text>, services: Calendar) -> Map<Text, Draft> {
  var rows = Sheet("trips.txt", text), drafts = Map<Text, Draft>()
  id = rows.column("trip_id")
  route_id = rows.column("route_id")
  service = rows.column("service_id")
  direction = rows.optional_column("direction_id")

  while rows.next_row() {
    if drafts.has(rows.filled_cell(id)) { fail rows.bad_cell(id, "is listed twice") }
    route =
      route_names.get(rows.cell(route_id)) else fail rows.bad_cell(route_id, "isn't in routes.txt")
    if not services.has_service(rows.cell(service)) {
      fail rows.bad_cell(service, "isn't in calendar.txt or calendar_dates.txt")
    }

    line = Line { route, direction: read_direction(rows, direction) }
    drafts[rows.cell(id)] = Draft { line, service: rows.cell(service) }
  }

  drafts
}

pub fn read_direction(rows: Sheet, column: Column) -> Direction? {
  Direction(try rows.number_or_blank(column, 0, 1))
}

fn read_stop_times(text: Str, stops: [Stop], edit drafts: Map<Text, Draft>, edit times: TimeCache) {
  var rows = Sheet("stop_times.txt", text), stop_positions = Map<Text, Size>()
  for at, stop in stops { stop_positions[stop.id] = at }

  trip_id = rows.column("trip_id")
  stop_id = rows.column("stop_id")
  sequence = rows.column("stop_sequence")
  arrival = rows.column("arrival_time")
  departure = rows.column("departure_time")
  pickup = rows.optional_column("pickup_type")
  drop_off = rows.optional_column("drop_off_type")
  on_demand_window = rows.optional_column("start_pickup_drop_off_window")

  while rows.next_row() {
    edit draft =
      drafts.get(rows.cell(trip_id)) else fail rows.bad_cell(trip_id, "isn't in trips.txt")
    draft.has_rows = true
    if not rows.cell(on_demand_window).is_empty() { continue }

    stop =
      stop_positions.get(rows.cell(stop_id)) else fail rows.bad_cell(stop_id, "isn't in stops.txt")
    draft.stop_times.push(StopTime {
      line_number: rows.line_number(),
      sequence: rows.number(sequence, 0, Int.max_value()),
      stop,
      dwell: dwell_of(times.read_or_blank(rows, arrival), times.read_or_blank(rows, departure)),
      picks_up: rows.number_or_blank(pickup, 0, 3) != not_available,
      drops_off: rows.number_or_blank(drop_off, 0, 3) != not_available,
    })
  }
}

const not_available = 1  // GTFS's code in pickup_type and drop_off_type.

fn read_frequencies(text: Str, edit drafts: Map<Text, Draft>, edit times: TimeCache) {
  var rows = Sheet.optional("frequencies.txt", text)
  trip_id = rows.column("trip_id")
  start_time = rows.column("start_time")
  end_time = rows.column("end_time")
  headway = rows.column("headway_secs")

  while rows.next_row() {
    edit draft =
      drafts.get(rows.cell(trip_id)) else fail rows.bad_cell(trip_id, "isn't in trips.txt")
    (start, end) = (times.read(rows, start_time), times.read(rows, end_time))
    if end < start { fail rows.bad_cell(end_time, "is before start_time") }
    draft.frequencies.push(Frequency {
      line_number: rows.line_number(),
      start,
      end,
      headway: rows.number(headway, 1, Int.max_value()),
    })
  }
}

// A row that gives only one of its times means it for both.
fn dwell_of(arrives: Time?, departs: Time?) -> Dwell? {
  Dwell { arrives: try (arrives else departs), departs: try (departs else arrives) }
}

// A large feed has millions of times but few different ones, and each call to C leaves the process.
type TimeCache { known: Map<Text, Time> = Map() }

fn TimeCache.read(edit self, rows: Sheet, column: Column) -> Time {
  text = rows.cell(column)
  if @known.get(text) is some(moment) { return moment }

  moment = clock.parse_time(text)
    else fail rows.bad_cell(column, "isn't a time such as 07:05:00 or 25:10:00")
  @known[text] = moment
  moment
}

fn TimeCache.read_or_blank(edit self, rows: Sheet, column: Column) -> Time? {
  if rows.cell(column).is_empty() { none } else { @read(rows, column) }
}

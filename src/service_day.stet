// What a timetable offers at each stop on one date.
import time { Date }
import ./calendar { DateRange }
import ./clock { Time }
import ./numbering { Numbering }
import ./times { Times }
import ./timetable { Direction, Event, Hop, Line, Stop, Timetable, Trip, Visit }
import ./trips { Call }

// A choice of buses. A field that's none allows any.
pub data Buses { route: Text? = none, direction: Direction? = none }

pub fn Buses.include(self, line: Line) -> Bool {
  // The claims about stops and transfers rest on this.
  claim result
    != ((@route is some(route) and line.route != route)
      or (@direction is some(direction) and line.direction != direction))

  (@route is none or @route == line.route) and (@direction is none or @direction == line.direction)
}

type TimesByLine = Map<Line, List<Time>>

type Board { name: Text, departures: TimesByLine = Map(), arrivals: TimesByLine = Map() }
  // A line is here only if it has a bus, so the keys are just the lines that call at the stop.
  claim every _, listed in @departures { not listed.is_empty() }
  claim every _, listed in @arrivals { not listed.is_empty() }

// A stop from which a route's departures go on to different next stops.
pub data Fork { stop_id: Text, route: Text }

pub type ServiceDay {
  pub readonly date: Date,
  pub readonly trip_count: Size,
  pub readonly empty_trip_count: Size,  // those with no stop times, which aren't in `trip_count`
  pub readonly forks: List<Fork>,
  boards: Map<Text, Board>,
}

spec fn is_among(by_line: TimesByLine, line: Line, moment: Time) -> Bool {
  by_line.get(line) is some(listed) and listed.has(moment)
}

spec fn Board.has(self, visit: Visit) -> Bool {
  match visit.event {
    :departure => is_among(@departures, visit.line, visit.moment)
    :arrival => is_among(@arrivals, visit.line, visit.moment)
  }
}

pub spec fn ServiceDay.has(self, visit: Visit) -> Bool {
  @boards.get(visit.stop_id) is some(board) and board.has(visit)
}

pub spec fn ServiceDay.is_day_of(
  self,
  source: Timetable,
  date: Date,
  numbering: Numbering,
) -> Bool {
  every visit: Visit { @has(visit) == source.lists(date, visit, numbering) }
}

// Whether `times` has each moment at which one of `buses` leaves the stop, or arrives, and no
// other.
pub spec fn ServiceDay.has_just(
  self,
  times: Times,
  event: Event,
  stop_id: Text,
  buses: Buses,
) -> Bool {
  every moment: Time {
    times.all.has(moment) == any line: Line {
      buses.include(line) and @has(Visit { event, stop_id, line, moment })
    }
  }
}

pub spec fn ServiceDay.has_line(self, event: Event, stop_id: Text, line: Line) -> Bool {
  any moment: Time { @has(Visit { event, stop_id, line, moment }) }
}

// The timetable says nothing about the date, which isn't the same as having no buses on it.
pub data NotCovered { date: Date, coverage: DateRange? }

// A trip belongs to the dates that its service is listed for, however far past 24:00 it runs.
pub fn ServiceDay.of(
  source: Timetable,
  date: Date,
  numbering: Numbering = Numbering.as_listed(),
) -> ServiceDay {
  // A date is refused if and only if the timetable doesn't cover it.
  claim succeeds == source.calendar.covers(date)

  // The day has every bus that's listed for its date, at the time that's listed, and no other.
  claim if succeeds { result.is_day_of(source, date, numbering) }
  claim if succeeds {
    result.date == date
      and result.trip_count == source.trips.count(trip => source.calendar.lists(trip.service, date))
  }

  coverage = source.calendar.coverage()
  if not (coverage is some(dates) and dates.has(date)) { fail NotCovered { date, coverage } }

  var boards = source.stops.map(stop => Board { name: stop.name }), trip_count = 0
  for done, trip in source.trips {
    invariant trip_count
      == source.trips[..done].count(other => source.calendar.lists(other.service, date))
    invariant every at in 0..boards.size {
      every visit: Visit {
        boards[at].has(visit) == any other in source.trips[..done] {
          source.calendar.lists(other.service, date) and calls_at(other, at, visit, numbering)
        }
      }
    }

    if not source.calendar.runs_on(trip.service, date) { continue }
    trip_count += 1
    post(trip, numbering, edit boards)
  }

  empty_trip_count = source.services_of_empty_trips.count(id => source.calendar.runs_on(id, date))
  ServiceDay {
    date,
    trip_count,
    empty_trip_count,
    forks: forks_on(source, date),
    boards: by_stop_id(boards, source.stops),
  }
}

fn forks_on(source: Timetable, date: Date) -> List<Fork> {
  var hops_by_route = Map<Text, Set<Hop>>()
  for trip in source.trips {
    if not source.calendar.runs_on(trip.service, date) { continue }
    edit hops = hops_by_route.get_or_insert(trip.line.route, Set())
    for at in 1..trip.calls.size {
      from = trip.calls[at - 1]
      if from.departure is not none { hops.add(Hop { from: from.stop, to: trip.calls[at].stop }) }
    }
  }

  var forks = List<Fork>()
  for route, hops in hops_by_route {
    for stop, onward in hops.keys().group_by(hop => hop.from) {
      if onward.size > 1 { forks.push(Fork { stop_id: source.stops[stop].id, route }) }
    }
  }

  forks
}

spec fn calls_at(trip: Trip, stop: Int, visit: Visit, numbering: Numbering) -> Bool {
  any at in 0..trip.calls.size { is_call(trip, at, stop, visit, numbering) }
}

spec fn is_call(trip: Trip, at: Int, stop: Int, visit: Visit, numbering: Numbering) -> Bool {
  0 <= at < trip.calls.size
    and trip.calls[at].stop == stop
    and visit.line == numbering.line_at(trip, at, visit.event)
    and visit.is_made_by(trip.calls[at])
}

// Adds the trip's times to the boards, which are in the order of the timetable's stops.
fn post(trip: Trip, numbering: Numbering, edit boards: List<Board>) {
  claim boards.size == (old boards).size
  claim every stop in 0..boards.size {
    every visit: Visit {
      boards[stop].has(visit)
        == ((old boards)[stop].has(visit) or calls_at(trip, stop, visit, numbering))
    }
  }

  for done, call in trip.calls {
    invariant every stop in 0..boards.size {
      every visit: Visit {
        boards[stop].has(visit)
          == ((old boards)[stop].has(visit)
            or any at in 0..done { is_call(trip, at, stop, visit, numbering) })
      }
    }

    boards[call.stop].add(
      call,
      arriving: numbering.line_at(trip, done, :arrival),
      leaving: numbering.line_at(trip, done, :departure),
    )
  }
}

fn Board.add(edit self, call: Call, arriving: Line, leaving: Line) {
  claim every visit: Visit {
    line = if visit.event == :arrival { arriving } else { leaving }
    @has(visit) == ((old self).has(visit) or (visit.line == line and visit.is_made_by(call)))
  }

  if call.departure is some(moment) { @departures.get_or_insert(leaving, []).push(moment) }
  if call.arrival is some(moment) { @arrivals.get_or_insert(arriving, []).push(moment) }
}

fn by_stop_id(take boards: List<Board>, stops: [Stop]) -> Map<Text, Board> {
  proved require boards.size == stops.size and stops.all_distinct(stop => stop.id)

  claim every at, stop in stops {
    result.get(stop.id) is some(board) and identical(board, (old boards)[at])
  }

  claim every id, _ in result {
    any stop in stops { stop.id == id }
  }

  var by_id = Map<Text, Board>()
  for at, board in take boards { by_id[stops[at].id] = board }
  by_id
}

pub fn ServiceDay.stop_ids(self) -> List<Text> {
  claim every visit: Visit {
    if @has(visit) { result.has(visit.stop_id) }
  }

  @boards.keys()
}

pub fn ServiceDay.stop_name(self, stop_id: Str) -> Text? { @boards.get(stop_id)?.name }

// A stop that this version of the timetable doesn't have is one with no buses, here and below.
pub fn ServiceDay.lines_leaving(self, stop_id: Str) -> List<Line> {
  claim every line: Line { result.has(line) == @has_line(:departure, stop_id, line) }

  board = @boards.get(stop_id) else return []
  board.departures.keys()
}

pub fn ServiceDay.lines_arriving(self, stop_id: Str) -> List<Line> {
  claim every line: Line { result.has(line) == @has_line(:arrival, stop_id, line) }

  board = @boards.get(stop_id) else return []
  board.arrivals.keys()
}

pub fn ServiceDay.departures(self, stop_id: Str, buses: Buses) -> Times {
  claim @has_just(result, :departure, stop_id, buses)

  board = @boards.get(stop_id) else return Times.of([])
  times_of(board.departures, buses)
}

pub fn ServiceDay.arrivals(self, stop_id: Str, buses: Buses) -> Times {
  claim @has_just(result, :arrival, stop_id, buses)

  board = @boards.get(stop_id) else return Times.of([])
  times_of(board.arrivals, buses)
}

fn times_of(by_line: TimesByLine, buses: Buses) -> Times {
  claim every moment: Time {
    result.all.has(moment)
      == any line: Line { buses.include(line) and is_among(by_line, line, moment) }
  }

  var moments = List<Time>()
  for line, listed in by_line {
    invariant every moment: Time {
      moments.has(moment) == any other: Line {
        not _rest.has(other) and buses.include(other) and is_among(by_line, other, moment)
      }
    }

    if buses.include(line) { moments.extend(listed) }
  }

  Times.of(moments)
}

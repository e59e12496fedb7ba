// What a timetable offers at each stop on one date.
import time { Date }
import ./calendar { DateRange }
import ./clock { Time }
import ./times { Times }
import ./timetable { Line, Timetable }

// A choice of buses. A field that's none allows any.
pub data Buses { route: Text? = none, direction: Int? = none }

pub fn Buses.include(self, line: Line) -> Bool {
  (@route is none or @route == line.route) and (@direction is none or @direction == line.direction)
}

type TimesByLine = Map<Line, List<Time>>

data Board { name: Text, departures: TimesByLine = Map(), arrivals: TimesByLine = Map() }

pub type ServiceDay {
  pub readonly date: Date,
  pub readonly trip_count: Size,
  boards: Map<Text, Board>,
}

// The timetable says nothing about the date, which isn't the same as having no buses on it.
pub data NotCovered { date: Date, coverage: DateRange? }

// A trip belongs to the dates that its service is listed for, however far past 24:00 it runs.
pub fn ServiceDay.of(source: Timetable, date: Date) -> ServiceDay {
  // A date is refused if and only if the timetable doesn't cover it.
  claim succeeds == source.calendar.covers(date)

  coverage = source.calendar.coverage()
  if not (coverage is some(dates) and dates.has(date)) { fail NotCovered { date, coverage } }

  var boards = source.stops.map(stop => Board { name: stop.name }), trip_count = 0
  for trip in source.trips {
    if not source.calendar.runs_on(trip.service, date) { continue }
    trip_count += 1
    for call in trip.calls {
      edit board = boards[call.stop]
      if call.departure is some(moment) {
        board.departures.get_or_insert(trip.line, []).push(moment)
      }

      if call.arrival is some(moment) { board.arrivals.get_or_insert(trip.line, []).push(moment) }
    }
  }

  var by_id = Map<Text, Board>()
  for at, board in take boards { by_id[source.stops[at].id] = board }
  ServiceDay { date, trip_count, boards: by_id }
}

pub fn ServiceDay.stop_ids(self) -> List<Text> { @boards.keys() }

pub fn ServiceDay.stop_name(self, stop_id: Str) -> Text? { @boards.get(stop_id)?.name }

// A stop that this version of the timetable doesn't have is one with no buses, here and below.
pub fn ServiceDay.lines_leaving(self, stop_id: Str) -> List<Line> {
  board = @boards.get(stop_id) else return []
  board.departures.keys()
}

pub fn ServiceDay.lines_arriving(self, stop_id: Str) -> List<Line> {
  board = @boards.get(stop_id) else return []
  board.arrivals.keys()
}

pub fn ServiceDay.departures(self, stop_id: Str, buses: Buses) -> Times {
  board = @boards.get(stop_id) else return Times.of([])
  times_of(board.departures, buses)
}

pub fn ServiceDay.arrivals(self, stop_id: Str, buses: Buses) -> Times {
  board = @boards.get(stop_id) else return Times.of([])
  times_of(board.arrivals, buses)
}

fn times_of(by_line: TimesByLine, buses: Buses) -> Times {
  var moments = List<Time>()
  for line, listed in by_line {
    if buses.include(line) { moments.extend(listed) }
  }

  Times.of(moments)
}

// Reads the CSV file that names the transfers, and checks each against the timetables.
import time { Date }
import ./connections { Terms }
import ./gtfs
import ./numbering { NumberingByDate }
import ./renames { Rename }
import ./service_day { Buses }
import ./sheet { Column, Problem, Sheet }
import ./timetable { Direction, Event, Line, Timetable }
import ./transfers { Leg, Transfer }

const default_max_wait_minutes = 15
const most_minutes = 1000 * 60 - 1  // As long as the longest service day.

// What a transfer is checked against.
pub data Feeds {
  old_timetable: read Timetable,
  new_timetable: read Timetable,
  new_numbering: NumberingByDate = NumberingByDate.as_listed(),
  renamed: List<Rename> = [],
}

pub fn parse(file: Str, text: Str, feeds: Feeds) -> List<Transfer> {
  // Each transfer has a bus to get off and a bus to get on, or no cut could ever show there.
  claim if succeeds {
    every transfer in result {
      is_offered(transfer.first, :arrival, feeds) and is_offered(transfer.second, :departure, feeds)
    }
  }

  var rows = Sheet(file, text), named = List<Transfer>()
  name = rows.column("name")
  first_columns = leg_columns(rows, "from")
  second_columns = leg_columns(rows, "to")
  walk = rows.column("walk_minutes")
  max_wait = rows.optional_column("max_wait_minutes")

  while rows.next_row() {
    if named.any(other => other.name == rows.cell(name)) {
      fail rows.bad_cell(name, "is listed twice")
    }

    named.push(Transfer {
      name: rows.filled_cell(name),
      first: read_leg(rows, first_columns, :arrival, feeds),
      second: read_leg(rows, second_columns, :departure, feeds),
      terms: Terms {
        walk: rows.number(walk, 0, most_minutes) * 60,
        max_wait: (rows.number_or_blank(max_wait, 0, most_minutes) else default_max_wait_minutes)
          * 60,
      },
    })
  }

  named
}

data LegColumns { stop: Column, route: Column, direction: Column }

fn leg_columns(rows: Sheet, prefix: Str) -> LegColumns {
  LegColumns {
    stop: rows.column("{prefix}_stop"),
    route: rows.column("{prefix}_route"),
    direction: rows.optional_column("{prefix}_direction"),
  }
}

// A leg as the file gives it. `event` is :arrival for the first leg, and :departure for the second.
data WrittenLeg { event: Event, stop_id: Text, route: Text, direction: Direction? }

fn WrittenLeg.leg(self) -> Leg {
  Leg { stop_id: @stop_id, buses: Buses { route: @route, direction: @direction } }
}

fn read_leg(rows: Sheet, columns: LegColumns, event: Event, feeds: Feeds) -> Leg {
  claim if succeeds { is_offered(result, event, feeds) }

  written = WrittenLeg {
    event,
    stop_id: rows.filled_cell(columns.stop),
    route: rows.filled_cell(columns.route),
    direction: gtfs.read_direction(rows, columns.direction),
  }

  if written.refusal(feeds) is some(refusal) { fail refusal.problem(written, rows, columns) }
  written.leg()
}

type Refusal = new_name(old_name: Text) | no_call | unnumbered_bus | wrong_direction | no_access

// A leg that matches no bus in either version is a typing mistake, and would pass for "no changes".
fn WrittenLeg.refusal(self, feeds: Feeds) -> Refusal? {
  claim if result is none { is_offered(@leg(), @event, feeds) }

  if @old_name_meant(feeds) is some(old_name) { return :new_name(old_name) }

  accesses = feeds.accesses_at(@stop_id, @route)
  if accesses.is_empty() { return :no_call }
  if @direction is not none and accesses.any(access => access.line.direction is none) {
    return :unnumbered_bus
  }

  buses = @leg().buses
  own = accesses.filter(access => buses.include(access.line))
  if own.is_empty() { return :wrong_direction }
  if not own.any(access => access.event == @event) { return :no_access }
  none
}

fn Refusal.problem(self, written: WrittenLeg, rows: Sheet, columns: LegColumns) -> Problem {
  WrittenLeg { event, stop_id, route, direction } = written
  match self {
    :new_name(old_name) =>
      rows.bad_cell(columns.route, "is a new name. Use the route's old name, {old_name}")
    :no_call => rows.problem("route {route} doesn't call at stop {stop_id} in either timetable")
    :unnumbered_bus => rows.bad_cell(
      columns.direction,
      "can't be used, since some of route {route}'s trips have no direction_id",
    )
    :wrong_direction => rows.bad_cell(
      columns.direction,
      "isn't a direction in which route {route} calls at stop {stop_id}",
    )
    :no_access => {
      action = if event == :arrival { "get off" } else { "get on" }
      way = if direction is some(number) { " in direction {number}" } else { "" }
      rows.problem("nobody can {action} route {route}{way} at stop {stop_id} in either timetable")
    }
  }
}

// If the leg's route is a new name, returns the old one. A new name may also be another route's old
// one, so this is only where the renamed route fits the stop better.
fn WrittenLeg.old_name_meant(self, feeds: Feeds) -> Text? {
  rename = try feeds.renamed.first_where(other => other.new_name == @route)
  named = feeds.accesses_at(@stop_id, @route).map(access => access.event)
  meant = feeds.accesses_at(@stop_id, rename.old_name).map(access => access.event)
  fits_better = if named.is_empty() {
    not meant.is_empty()
  } else {
    meant.has(@event) and not named.has(@event)
  }

  if fits_better { rename.old_name } else { none }
}

// Riders can get on a line's buses, or off them, on some date.
data Access { event: Event, line: Line }

fn Feeds.accesses_at(self, stop_id: Str, route: Str) -> Set<Access> {
  accesses_in(@old_timetable, stop_id, route, NumberingByDate.as_listed())
    .union(accesses_in(@new_timetable, stop_id, route, @new_numbering))
}

fn accesses_in(
  source: Timetable,
  stop_id: Str,
  route: Str,
  by_date: NumberingByDate,
) -> Set<Access> {
  claim every access in result { offers(source, access.event, stop_id, access.line, by_date) }

  var accesses = Set<Access>()
  for trip in source.trips {
    if trip.line.route != route { continue }
    for at, call in trip.calls {
      if source.stops[call.stop].id != stop_id { continue }
      if not source.calendar.ever_runs(trip.service) { continue }
      for event in Event.all {
        if event.time_of(call) is none { continue }
        for line in by_date.lines_at(trip, at, event, source.calendar) {
          accesses.add(Access { event, line })
        }
      }
    }
  }

  accesses
}

// Whether riders can get on one of the leg's buses at its stop, or off one, in either version.
spec fn is_offered(leg: Leg, event: Event, feeds: Feeds) -> Bool {
  any line: Line {
    leg.buses.include(line)
      and (offers(feeds.old_timetable, event, leg.stop_id, line, NumberingByDate.as_listed())
        or offers(feeds.new_timetable, event, leg.stop_id, line, feeds.new_numbering))
  }
}

// Whether a trip lets riders on the line at the stop, or off it, on some date.
spec fn offers(
  source: Timetable,
  event: Event,
  stop_id: Str,
  line: Line,
  by_date: NumberingByDate,
) -> Bool {
  any trip in source.trips {
    (any date: Date { source.calendar.lists(trip.service, date) }) and any at, call in trip.calls {
      call.stop < source.stops.size
        and source.stops[call.stop].id == stop_id
        and event.time_of(call) is not none
        and by_date.lines_at(trip, at, event, source.calendar).has(line)
    }
  }
}

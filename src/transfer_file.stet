// Reads the CSV file that names the transfers, and checks each against the timetables.
import time { Date }
import ./connections { Terms }
import ./gtfs
import ./numbering { Numberings }
import ./renames { Rename }
import ./service_day { Buses }
import ./sheet { Column, Sheet }
import ./timetable { Event, Line, Timetable }
import ./transfers { Leg, Transfer }

const default_max_wait_minutes = 15
const most_minutes = 1000 * 60 - 1  // As long as the longest service day.

// What a transfer is checked against. `numberings` are the new timetable's.
pub data Feeds {
  old_timetable: read Timetable,
  new_timetable: read Timetable,
  numberings: Numberings = Numberings {},
  renamed: List<Rename> = [],
}

fn Feeds.lines_at(self, stop_id: Str, route: Str) -> Set<(Event, Line)> {
  lines_at(@old_timetable, stop_id, route, Numberings {})
    .union(lines_at(@new_timetable, stop_id, route, @numberings))
}

// If `route` is a new name, returns the old one. A new name may also be another route's old one,
// so this is only where the renamed route fits the stop better.
fn Feeds.old_name_meant(self, stop_id: Str, route: Str, event: Event) -> Text? {
  rename = try @renamed.first_where(other => other.new_name == route)
  named = @lines_at(stop_id, route).map(((offered, _)) => offered)
  meant = @lines_at(stop_id, rename.old_name).map(((offered, _)) => offered)
  fits_better = if named.is_empty() {
    not meant.is_empty()
  } else {
    meant.has(event) and not named.has(event)
  }

  if fits_better { rename.old_name } else { none }
}

// Whether riders can get on one of the leg's buses at its stop, or off one, in either version.
spec fn is_offered(leg: Leg, event: Event, feeds: Feeds) -> Bool {
  any line: Line {
    leg.buses.include(line)
      and (offers(feeds.old_timetable, event, leg.stop_id, line, Numberings {})
        or offers(feeds.new_timetable, event, leg.stop_id, line, feeds.numberings))
  }
}

pub fn parse(file: Str, text: Str, feeds: Feeds) -> List<Transfer> {
  // Each transfer has a bus to get off and a bus to get on, or no cut could ever show there.
  claim if succeeds {
    every transfer in result {
      is_offered(transfer.first, :arrival, feeds) and is_offered(transfer.second, :departure, feeds)
    }
  }

  var rows = Sheet(file, text), named = List<Transfer>()
  name = rows.column("name")
  first_columns = leg_columns(rows, "from")
  second_columns = leg_columns(rows, "to")
  walk = rows.column("walk_minutes")
  max_wait = rows.optional_column("max_wait_minutes")

  while rows.next_row() {
    if named.any(other => other.name == rows.cell(name)) {
      fail rows.bad_cell(name, "is listed twice")
    }

    named.push(Transfer {
      name: rows.filled_cell(name),
      first: read_leg(rows, first_columns, :arrival, feeds),
      second: read_leg(rows, second_columns, :departure, feeds),
      terms: Terms {
        walk: rows.number(walk, 0, most_minutes) * 60,
        max_wait: (rows.number_or_blank(max_wait, 0, most_minutes) else default_max_wait_minutes)
          * 60,
      },
    })
  }

  named
}

data LegColumns { stop: Column, route: Column, direction: Column }

fn leg_columns(rows: Sheet, prefix: Str) -> LegColumns {
  LegColumns {
    stop: rows.column("{prefix}_stop"),
    route: rows.column("{prefix}_route"),
    direction: rows.optional_column("{prefix}_direction"),
  }
}

// A leg that matches no bus in either version is a typing mistake, and would pass for "no changes".
fn read_leg(rows: Sheet, columns: LegColumns, event: Event, feeds: Feeds) -> Leg {
  claim if succeeds { is_offered(result, event, feeds) }

  stop_id = rows.filled_cell(columns.stop)
  route = rows.filled_cell(columns.route)
  direction = gtfs.read_direction(rows, columns.direction)
  buses = Buses { route, direction }

  if feeds.old_name_meant(stop_id, route, event) is some(old_name) {
    fail rows.bad_cell(columns.route, "is a new name. Use the route's old name, {old_name}")
  }

  offered = feeds.lines_at(stop_id, route)
  lines = offered.map(((_, line)) => line)
  if lines.is_empty() {
    fail rows.problem("route {route} doesn't call at stop {stop_id} in either timetable")
  }

  if direction is not none and lines.has(Line { route, direction: none }) {
    fail rows.bad_cell(
      columns.direction,
      "can't be used, since some of route {route}'s trips have no direction_id",
    )
  }

  if not lines.any(line => buses.include(line)) {
    fail rows.bad_cell(
      columns.direction,
      "isn't a direction in which route {route} calls at stop {stop_id}",
    )
  }

  if not offered.any(((other, line)) => other == event and buses.include(line)) {
    action = if event == :arrival { "get off" } else { "get on" }
    way = if direction is some(number) { " in direction {number}" } else { "" }
    fail rows.problem(
      "nobody can {action} route {route}{way} at stop {stop_id} in either timetable"
    )
  }

  Leg { stop_id, buses }
}

// Whether a trip lets riders on the line at the stop, or off it, on some date.
spec fn offers(
  source: Timetable,
  event: Event,
  stop_id: Str,
  line: Line,
  numberings: Numberings,
) -> Bool {
  any trip in source.trips {
    (any date: Date { source.calendar.lists(trip.service, date) }) and any at, call in trip.calls {
      call.stop < source.stops.size
        and source.stops[call.stop].id == stop_id
        and event.time_of(call) is not none
        and numberings.lines_at(trip, at, event, source.calendar).has(line)
    }
  }
}

// The directions in which riders can get on a route at a stop, and off it, on some date.
fn lines_at(
  source: Timetable,
  stop_id: Str,
  route: Str,
  numberings: Numberings,
) -> Set<(Event, Line)> {
  claim every event: Event {
    every line: Line {
      if result.has((event, line)) { offers(source, event, stop_id, line, numberings) }
    }
  }

  var lines = Set<(Event, Line)>()
  for trip in source.trips {
    if trip.line.route != route { continue }
    for at, call in trip.calls {
      if source.stops[call.stop].id != stop_id or not source.calendar.ever_runs(trip.service) {
        continue
      }

      for event in Event.all {
        if event.time_of(call) is none { continue }
        for line in numberings.lines_at(trip, at, event, source.calendar) {
          lines.add((event, line))
        }
      }
    }
  }

  lines
}

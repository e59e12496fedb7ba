// The transfers that the user names, in a CSV file of their own.
import ./clock { Time }
import ./connections { Attempt, Offer, Setback, Terms }
import ./gtfs
import ./numbering { Numberings }
import ./parts { Period }
import ./renames { Rename }
import ./service_day { Buses, ServiceDay }
import ./sheet { Column, Sheet }
import ./times
import ./timetable { Event, Line, Timetable, Visit }

const default_max_wait_minutes = 15
const most_minutes = 1000 * 60 - 1  // As long as the longest service day.

pub data Leg { stop_id: Text, buses: Buses }

pub data Transfer { name: Text, first: Leg, second: Leg, terms: Terms }

pub fn Transfer.offer(self, day: ServiceDay) -> Offer {
  claim day.has_just(result.arrivals, :arrival, @first.stop_id, @first.buses)
  claim day.has_just(result.departures, :departure, @second.stop_id, @second.buses)

  Offer {
    arrivals: day.arrivals(@first.stop_id, @first.buses),
    departures: day.departures(@second.stop_id, @second.buses),
  }
}

pub fn Transfer.setbacks(self, better: ServiceDay, worse: ServiceDay) -> List<Setback> {
  claim result == connections.setbacks(@offer(better), @offer(worse), @terms)
  claim if every visit: Visit { better.has(visit) == worse.has(visit) } { result.is_empty() }

  // A rider is only ever said to take a bus of the named route that leaves the full walking time.
  claim every found in result {
    @is_walked(found.better, better)
      and (found.worse is none or (found.worse is some(now) and @is_walked(now, worse)))
  }

  (before, after) = (@offer(better), @offer(worse))
  prove if every visit: Visit { better.has(visit) == worse.has(visit) } { before == after } by {
    times.same_members(before.arrivals, after.arrivals)
    times.same_members(before.departures, after.departures)
  }

  connections.setbacks(before, after, @terms)
}

// They're chosen from the whole day's, so that a part's edges can't break a connection.
pub fn Transfer.setbacks_during(
  self,
  period: Period,
  better: ServiceDay,
  worse: ServiceDay,
) -> List<Setback> {
  claim every setback: Setback {
    result.has(setback)
      == (@setbacks(better, worse).has(setback) and period.holds(setback.better.arrives))
  }

  claim if period is :whole_day { result == @setbacks(better, worse) }

  @setbacks(better, worse).filter(setback => period.holds(setback.better.arrives))
}

spec fn Transfer.is_walked(self, attempt: Attempt, day: ServiceDay) -> Bool {
  @first.has(:arrival, attempt.arrives, day)
    and if attempt.leaves is some(bus) {
      @second.has(:departure, bus, day) and bus - attempt.arrives >= @terms.walk
    } else {
      true
    }
}

spec fn Leg.has(self, event: Event, moment: Time, day: ServiceDay) -> Bool {
  any line: Line {
    @buses.include(line) and day.has(Visit { event, stop_id: @stop_id, line, moment })
  }
}

// What a transfer is checked against. `numberings` are the new timetable's.
pub data Feeds {
  old_timetable: read Timetable,
  new_timetable: read Timetable,
  numberings: Numberings = Numberings {},
  renamed: List<Rename> = [],
}

fn Feeds.lines_at(self, stop_id: Str, route: Str) -> Set<(Event, Line)> {
  @old_timetable.lines_at(stop_id, route, Numberings {})
    .union(@new_timetable.lines_at(stop_id, route, @numberings))
}

// If `route` is a new name, returns the old one. A new name may also be another route's old one,
// so this is only where the renamed route fits the stop better.
fn Feeds.old_name_meant(self, stop_id: Str, route: Str, event: Event) -> Text? {
  rename = try @renamed.first_where(other => other.new_name == route)
  named = @lines_at(stop_id, route).map(((offered, _)) => offered)
  meant = @lines_at(stop_id, rename.old_name).map(((offered, _)) => offered)
  fits_better = if named.is_empty() {
    not meant.is_empty()
  } else {
    meant.has(event) and not named.has(event)
  }

  if fits_better { rename.old_name } else { none }
}

// Whether riders can get on one of the leg's buses at its stop, or off one, in either version.
spec fn Leg.is_offered(self, event: Event, feeds: Feeds) -> Bool {
  any line: Line {
    @buses.include(line)
      and (feeds.old_timetable.offers(event, @stop_id, line, Numberings {})
        or feeds.new_timetable.offers(event, @stop_id, line, feeds.numberings))
  }
}

pub fn parse(file: Str, text: Str, feeds: Feeds) -> List<Transfer> {
  // Each transfer has a bus to get off and a bus to get on, or no cut could ever show there.
  claim if succeeds {
    every transfer in result {
      transfer.first.is_offered(:arrival, feeds) and transfer.second.is_offered(:departure, feeds)
    }
  }

  var rows = Sheet(file, text), transfers = List<Transfer>()
  name = rows.column("name")
  first_columns = leg_columns(rows, "from")
  second_columns = leg_columns(rows, "to")
  walk = rows.column("walk_minutes")
  max_wait = rows.optional_column("max_wait_minutes")

  while rows.next_row() {
    if transfers.any(other => other.name == rows.cell(name)) {
      fail rows.bad_cell(name, "is listed twice")
    }

    transfers.push(Transfer {
      name: rows.filled_cell(name),
      first: read_leg(rows, first_columns, :arrival, feeds),
      second: read_leg(rows, second_columns, :departure, feeds),
      terms: Terms {
        walk: rows.number(walk, 0, most_minutes) * 60,
        max_wait: (rows.number_or_blank(max_wait, 0, most_minutes) else default_max_wait_minutes)
          * 60,
      },
    })
  }

  transfers
}

data LegColumns { stop: Column, route: Column, direction: Column }

fn leg_columns(rows: Sheet, prefix: Str) -> LegColumns {
  LegColumns {
    stop: rows.column("{prefix}_stop"),
    route: rows.column("{prefix}_route"),
    direction: rows.optional_column("{prefix}_direction"),
  }
}

// A leg that matches no bus in either version is a typing mistake, and would pass for "no changes".
fn read_leg(rows: Sheet, columns: LegColumns, event: Event, feeds: Feeds) -> Leg {
  claim if succeeds { result.is_offered(event, feeds) }

  stop_id = rows.filled_cell(columns.stop)
  route = rows.filled_cell(columns.route)
  direction = gtfs.read_direction(rows, columns.direction)
  buses = Buses { route, direction }

  if feeds.old_name_meant(stop_id, route, event) is some(old_name) {
    fail rows.bad_cell(columns.route, "is a new name. Use the route's old name, {old_name}")
  }

  offered = feeds.lines_at(stop_id, route)
  lines = offered.map(((_, line)) => line)
  if lines.is_empty() {
    fail rows.problem("route {route} doesn't call at stop {stop_id} in either timetable")
  }

  if direction is not none and lines.has(Line { route, direction: none }) {
    fail rows.bad_cell(
      columns.direction,
      "can't be used, since some of route {route}'s trips have no direction_id",
    )
  }

  if not lines.any(line => buses.include(line)) {
    fail rows.bad_cell(
      columns.direction,
      "isn't a direction in which route {route} calls at stop {stop_id}",
    )
  }

  if not offered.any(((other, line)) => other == event and buses.include(line)) {
    action = if event == :arrival { "get off" } else { "get on" }
    way = if direction is some(number) { " in direction {number}" } else { "" }
    fail rows.problem(
      "nobody can {action} route {route}{way} at stop {stop_id} in either timetable"
    )
  }

  Leg { stop_id, buses }
}

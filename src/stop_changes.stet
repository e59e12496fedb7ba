// Compares two service days stop by stop.
import ./clock { Time }
import ./service_day { Buses, ServiceDay }
import ./shortfalls { Shortfall }
import ./times { Times }
import ./timetable { Event, Line, Stop, Visit }

// `label` names the buses that were compared, as in "route 5". The times are those that show the
// change. They are departures, or arrivals if the buses only drop off there.
pub data StopChange {
  stop: Stop,
  buses: Buses,
  label: Text,
  is_drop_off: Bool,
  shortfall: Shortfall,
  better_times: List<Time>,
  worse_times: List<Time>,
}

spec fn event_of(is_drop_off: Bool) -> Event {
  if is_drop_off { :arrival } else { :departure }
}

// Whether its buses' times at its stop have really changed so, and it shows only times of theirs.
pub spec fn StopChange.is_true_of(self, better: ServiceDay, worse: ServiceDay) -> Bool {
  any before: Times {
    any after: Times {
      better.has_just(before, event_of(@is_drop_off), @stop.id, @buses)
        and worse.has_just(after, event_of(@is_drop_off), @stop.id, @buses)
        and @shortfall.is_true_of(before, after)
        and (every moment in @better_times { before.all.has(moment) })
        and every moment in @worse_times { after.all.has(moment) }
    }
  }
}

pub spec fn is_ranked(changes: [StopChange]) -> Bool {
  every i in 0..changes.size {
    every j in i + 1..changes.size { changes[i].size() >= changes[j].size() }
  }
}

pub spec fn StopChange.size(self) -> Int { (@shortfall.better - @shortfall.worse).abs() }

pub spec fn keeps_every_bus(better: ServiceDay, worse: ServiceDay) -> Bool {
  every visit: Visit {
    if better.has(visit) { worse.has(visit) }
  }
}

// Returns each way in which `worse` falls short of `better`, biggest first. Each route is compared
// alone, so that another can't hide its cuts, and then all of a stop's routes together.
pub fn find(better: ServiceDay, worse: ServiceDay) -> List<StopChange> {
  claim if keeps_every_bus(better, worse) { result.is_empty() }
  claim every change in result { change.is_true_of(better, worse) }
  claim is_ranked(result)

  var changes = List<StopChange>()
  for id in Set.of(better.stop_ids() + worse.stop_ids()) {
    stop = Stop {
      id,
      name: better.stop_name(id) else worse.stop_name(id) else panic("one has the stop"),
    }

    changes.append(departure_changes(stop, better, worse) + drop_off_changes(stop, better, worse))
  }

  changes.sort_by(
    change => (-change.shortfall.size(), change.is_drop_off, change.label[..], change.stop.id[..])
  )
  changes
}

fn departure_changes(stop: Stop, better: ServiceDay, worse: ServiceDay) -> List<StopChange> {
  claim if keeps_every_bus(better, worse) { result.is_empty() }
  claim every change in result { change.is_true_of(better, worse) }

  lines = (better.lines_leaving(stop.id), worse.lines_leaving(stop.id))
  routes = route_names(lines.0 + lines.1)

  var changes = List<StopChange>()
  for route in routes {
    if is_split_by_direction(route, lines.0, lines.1) {
      for direction in 0..=1 {
        label = "route {route} in direction {direction}"
        changes.append(compare(stop, Buses { route, direction }, label, better, worse))
      }
    } else {
      changes.append(compare(stop, Buses { route }, "route {route}", better, worse))
    }
  }

  if routes.size > 1 {
    together = compare(stop, Buses {}, "routes {routes.join(", ")} together", better, worse)
    changes.append(
      together.filter(
        change => not changes.any(single => says_the_same(single.shortfall, change.shortfall))
      )
    )
  }

  changes
}

// Directions matter only where a route leaves one stop both ways. Elsewhere they're ignored, since
// two versions needn't number them alike, or at all.
fn is_split_by_direction(route: Str, one: [Line], other: [Line]) -> Bool {
  unnumbered = Line { route, direction: none }
  not one.has(unnumbered)
    and not other.has(unnumbered)
    and (one.count(line => line.route == route) > 1 or other.count(line => line.route == route) > 1)
}

// Gaps that are equally long are still two gaps, if they're at different times of day.
fn says_the_same(a: Shortfall, b: Shortfall) -> Bool {
  (a.kind, a.better, a.worse) == (b.kind, b.better, b.worse)
    and (a.kind != :gap or a.start == b.start)
}

// Nobody waits for a bus that only drops off, as at the end of its route, but it can still be cut.
fn drop_off_changes(stop: Stop, better: ServiceDay, worse: ServiceDay) -> List<StopChange> {
  claim if keeps_every_bus(better, worse) { result.is_empty() }
  claim every change in result { change.is_true_of(better, worse) }

  leaving = route_names(better.lines_leaving(stop.id))
  route_names(better.lines_arriving(stop.id))
    .filter(route => not leaving.has(route))
    .flat_map(
      route => compare(stop, Buses { route }, "route {route}", better, worse, is_drop_off: true)
    )
    .filter(change => change.shortfall.kind is :no_buses | :first_bus | :last_bus)
}

fn route_names(lines: [Line]) -> List<Text> {
  Set.of(lines.map(line => line.route)).keys().sorted()
}

fn compare(
  stop: Stop,
  buses: Buses,
  label: Str,
  better: ServiceDay,
  worse: ServiceDay,
  is_drop_off: Bool = false,
) -> List<StopChange> {
  claim if keeps_every_bus(better, worse) { result.is_empty() }
  claim every change in result { change.is_true_of(better, worse) }

  (better_times, worse_times) = if is_drop_off {
    (better.arrivals(stop.id, buses), worse.arrivals(stop.id, buses))
  } else {
    (better.departures(stop.id, buses), worse.departures(stop.id, buses))
  }

  prove better.has_just(better_times, event_of(is_drop_off), stop.id, buses)
  prove worse.has_just(worse_times, event_of(is_drop_off), stop.id, buses)
  shortfalls.shortfalls(better_times, worse_times).map(shortfall => StopChange {
    stop,
    buses,
    label,
    is_drop_off,
    shortfall,
    better_times: better_times.covering(shortfall.start, shortfall.end),
    worse_times: worse_times.covering(shortfall.start, shortfall.end),
  })
}

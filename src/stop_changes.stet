// Compares two service days stop by stop.
import ./clock { Time }
import ./service_day { Buses, ServiceDay }
import ./shortfalls { Shortfall }
import ./timetable { Line, Stop }

// `buses` says which were compared, as in "route 5". The departures are those that show the change.
pub data StopChange {
  stop: Stop,
  buses: Text,
  shortfall: Shortfall,
  better_departures: List<Time>,
  worse_departures: List<Time>,
}

// Returns each way in which `worse` falls short of `better`, biggest first. Each route is compared
// alone, so that another can't hide its cuts, and then all of a stop's routes together.
pub fn find(better: ServiceDay, worse: ServiceDay) -> List<StopChange> {
  var changes = List<StopChange>()
  for id in Set.of(better.stop_ids() + worse.stop_ids()) {
    stop = Stop {
      id,
      name: better.stop_name(id) else worse.stop_name(id) else panic("one has the stop"),
    }

    changes.append(changes_at(stop, better, worse))
  }

  changes.sort_by(change => (-change.shortfall.size(), change.buses[..], change.stop.id[..]))
  changes
}

fn changes_at(stop: Stop, better: ServiceDay, worse: ServiceDay) -> List<StopChange> {
  lines = (better.lines_leaving(stop.id), worse.lines_leaving(stop.id))
  routes = Set.of((lines.0 + lines.1).map(line => line.route)).keys().sorted()

  var changes = List<StopChange>()
  for route in routes {
    if is_split_by_direction(route, lines.0, lines.1) {
      for direction in 0..=1 {
        label = "route {route} in direction {direction}"
        changes.append(compare(stop, Buses { route, direction }, label, better, worse))
      }
    } else {
      changes.append(compare(stop, Buses { route }, "route {route}", better, worse))
    }
  }

  if routes.size > 1 {
    together = compare(stop, Buses {}, "routes {routes.join(", ")} together", better, worse)
    changes.append(
      together.filter(change => not changes.any(single => says_the_same(single, change)))
    )
  }

  changes
}

// Directions matter only where a route leaves one stop both ways. Elsewhere they're ignored, since
// two versions needn't number them alike, or at all.
fn is_split_by_direction(route: Str, one: [Line], other: [Line]) -> Bool {
  unnumbered = Line { route, direction: none }
  not one.has(unnumbered)
    and not other.has(unnumbered)
    and (one.count(line => line.route == route) > 1 or other.count(line => line.route == route) > 1)
}

fn says_the_same(a: StopChange, b: StopChange) -> Bool {
  (a.shortfall.kind, a.shortfall.better, a.shortfall.worse)
    == (b.shortfall.kind, b.shortfall.better, b.shortfall.worse)
}

fn compare(
  stop: Stop,
  buses: Buses,
  label: Str,
  better: ServiceDay,
  worse: ServiceDay,
) -> List<StopChange> {
  better_times = better.departures(stop.id, buses)
  worse_times = worse.departures(stop.id, buses)
  shortfalls.shortfalls(better_times, worse_times).map(shortfall => StopChange {
    stop,
    buses: label,
    shortfall,
    better_departures: better_times.covering(shortfall.start, shortfall.end),
    worse_departures: worse_times.covering(shortfall.start, shortfall.end),
  })
}

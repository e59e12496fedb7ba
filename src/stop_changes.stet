// Compares two service days stop by stop. The terms that its claims use are in stop_rules.stet.
part stop_rules

import ./clock { Time }
import ./parts { Period }
import ./service_day { Buses, ServiceDay }
import ./shortfalls { Kind, Shortfall, beyond }
import ./times { Times }
import ./timetable { Event, Line, Stop, Visit }

// A route's arrivals are :drop_offs at a stop that it doesn't leave in the better timetable.
pub type Basis = departures | drop_offs | arrivals

// `label` names the buses that were compared, as in "route 5". The times are those that show the
// change.
pub data StopChange {
  stop: Stop,
  buses: Buses,
  label: Text,
  basis: Basis,
  shortfall: Shortfall,
  better_times: List<Time>,
  worse_times: List<Time>,
}

// Returns each way in which `worse` falls short of `better`, biggest first. Each route is compared
// alone, so that another can't hide its cuts, and then all of a stop's routes together. A part of
// the day compares only departures.
pub fn find(
  better: ServiceDay,
  worse: ServiceDay,
  period: Period = :whole_day,
) -> List<StopChange> {
  claim if keeps_every_bus(better, worse) { result.is_empty() }
  claim every change in result {
    change.is_true_of(better, worse) and change.belongs_to(period)
  }

  claim every scope: Scope {
    if scope.is_compared(better, worse, period) { scope.is_reported(result, better, worse, period) }
  }

  claim every ride: Visit {
    every end: Kind {
      if period is :whole_day and is_cut_off(ride, end, better, worse) {
        any change in result { change.tells_of(ride, end) }
      }
    }
  }

  claim is_ranked(result)

  ids = Set.of(better.stop_ids() + worse.stop_ids())
  var changes = List<StopChange>()
  for id in ids {
    invariant every scope: Scope {
      if scope.is_compared(better, worse, period)
          and ids.has(scope.stop_id)
          and not _rest.has(scope.stop_id) {
        scope.is_reported(changes, better, worse, period)
      }
    }

    stop = Stop {
      id,
      name: better.stop_name(id) else worse.stop_name(id) else panic("one has the stop"),
    }

    changes.append(departure_changes(stop, better, worse, period))
    if period is :whole_day { changes.append(arrival_changes(stop, better, worse)) }
  }

  changes.sort_by(change => {
    (-change.shortfall.size(), change.basis != :departures, change.label[..], change.stop.id[..])
  })

  prove every scope: Scope {
    if scope.is_compared(better, worse, period) {
      scope.is_reported(changes, better, worse, period)
    }
  }

  prove every ride: Visit {
    every end: Kind {
      if period is :whole_day and is_cut_off(ride, end, better, worse) {
        any change in changes { change.tells_of(ride, end) }
      }
    }
  } by {
    cut_is_told(ride, end, changes, better, worse)
  }

  changes
}

fn departure_changes(
  stop: Stop,
  better: ServiceDay,
  worse: ServiceDay,
  period: Period,
) -> List<StopChange> {
  claim are_sound(result, better, worse, period)
  claim every scope: Scope {
    if scope.is_at(stop, :departure) and scope.is_compared(better, worse, period) {
      scope.is_reported(result, better, worse, period)
    }
  }

  lines = better.lines_leaving(stop.id) + worse.lines_leaving(stop.id)
  routes = route_names(lines)
  prove every route: Text {
    routes.has(route) == (leaves(better, stop.id, route) or leaves(worse, stop.id, route))
  }

  prove every route in routes {
    is_split_by_direction(route, lines) == is_split(route, stop.id, better, worse)
  }

  changes = routes.flat_map(route => {
    route_changes(stop, route, is_split_by_direction(route, lines), better, worse, period)
  })

  prove are_sound(changes, better, worse, period)
  prove every change in changes { change.scope().is_at(stop, :departure) }
  prove every scope: Scope {
    if scope.is_at(stop, :departure)
        and scope.is_compared(better, worse, period)
        and scope.buses.route is not none {
      scope.is_reported(changes, better, worse, period)
    }
  } by {
    if scope.buses.route is some(route) {
      prove routes.has(route)
      own = route_changes(stop, route, is_split_by_direction(route, lines), better, worse, period)
      stays_reported(scope, own, changes, better, worse, period)
    }
  }

  prove if has_two_routes(stop.id, better, worse) { routes.size > 1 }
  if routes.size <= 1 { return changes }
  with_routes_together(changes, stop, "routes {routes.join(", ")} together", better, worse, period)
}

fn route_changes(
  stop: Stop,
  route: Text,
  by_direction: Bool,
  better: ServiceDay,
  worse: ServiceDay,
  period: Period,
) -> List<StopChange> {
  claim are_sound(result, better, worse, period)
  claim every change in result { change.scope().is_at(stop, :departure) }
  claim every scope: Scope {
    if scope.is_at(stop, :departure)
        and scope.buses.route == route
        and (scope.buses.direction is not none) == by_direction {
      scope.is_reported(result, better, worse, period)
    }
  }

  if not by_direction {
    return compare(stop, Buses { route }, "route {route}", better, worse, period)
  }

  compare(
    stop,
    Buses { route, direction: 0 },
    "route {route} in direction 0",
    better,
    worse,
    period,
  )
    + compare(
      stop,
      Buses { route, direction: 1 },
      "route {route} in direction 1",
      better,
      worse,
      period,
    )
}

// Directions matter only where a route leaves one stop both ways, even if that's one way in each
// version.
fn is_split_by_direction(route: Str, lines: [Line]) -> Bool {
  not lines.has(Line { route, direction: none })
    and lines.has(Line { route, direction: 0 })
    and lines.has(Line { route, direction: 1 })
}

// Adds each change for all of the stop's routes together, unless one route alone accounts for it.
fn with_routes_together(
  singles: [StopChange],
  stop: Stop,
  label: Str,
  better: ServiceDay,
  worse: ServiceDay,
  period: Period,
) -> List<StopChange> {
  proved require are_sound(singles, better, worse, period)
  proved require every single in singles { single.scope().is_at(stop, :departure) }

  claim are_sound(result, better, worse, period)
  claim every single in singles { result.has(single) }
  claim Scope { stop_id: stop.id, event: :departure, buses: Buses {} }.is_reported(
    result, better, worse, period,
  )

  together = compare(stop, Buses {}, label, better, worse, period)
  singles + together.filter(change => {
    not singles.any(single => makes_needless(single.shortfall, change.shortfall))
  })
}

// One route has to show the same change, or to have lost as many buses in a part. Gaps that are
// equally long are still two gaps, if they're at different times of day.
fn makes_needless(single: Shortfall, together: Shortfall) -> Bool {
  if single.kind != together.kind { return false }
  if single.kind == :fewer_buses { return single.size() >= together.size() }

  (single.better, single.worse) == (together.better, together.worse)
    and (single.kind != :gap or single.start == together.start)
}

// Nobody waits for a bus to drop them off, but it can still be cut.
fn arrival_changes(stop: Stop, better: ServiceDay, worse: ServiceDay) -> List<StopChange> {
  claim are_sound(result, better, worse, :whole_day)
  claim every scope: Scope {
    if scope.is_at(stop, :arrival) and scope.is_compared(better, worse, :whole_day) {
      scope.is_reported(result, better, worse, :whole_day)
    }
  }

  routes = route_names(better.lines_arriving(stop.id))
  changes = routes.flat_map(route => arrivals_of(stop, route, better, worse))
  prove every scope: Scope {
    if scope.is_at(stop, :arrival) and scope.is_compared(better, worse, :whole_day) {
      scope.is_reported(changes, better, worse, :whole_day)
    }
  } by {
    if scope.buses.route is some(route) {
      prove routes.has(route) and scope.buses == Buses { route }
      own = arrivals_of(stop, route, better, worse)
      prove scope.is_reported(own, better, worse, :whole_day)
      stays_reported(scope, own, changes, better, worse, :whole_day)
    }
  }

  changes
}

// So that one cut doesn't show twice, this leaves out one that the route's departures share.
fn arrivals_of(stop: Stop, route: Text, better: ServiceDay, worse: ServiceDay) -> List<StopChange> {
  claim are_sound(result, better, worse, :whole_day)
  claim Scope { stop_id: stop.id, event: :arrival, buses: Buses { route } }.is_reported(
    result, better, worse, :whole_day,
  )

  buses = Buses { route }
  also_leaves = better.lines_leaving(stop.id).any(line => line.route == route)
  basis: Basis = if also_leaves { :arrivals } else { :drop_offs }
  lost = compare(stop, buses, "route {route}", better, worse, :whole_day, basis)
    .filter(change => change.shortfall.kind is :no_buses | :first_bus | :last_bus)
  if lost.is_empty() { return [] }

  departures = (better.departures(stop.id, buses), worse.departures(stop.id, buses))
  lost.filter(change => not change.shortfall.is_shared_by(departures.0, departures.1))
}

fn route_names(lines: [Line]) -> List<Text> {
  claim every route: Text {
    result.has(route) == any line in lines { line.route == route }
  }

  Set.of(lines.map(line => line.route)).keys().sorted()
}

fn compare(
  stop: Stop,
  buses: Buses,
  label: Str,
  better: ServiceDay,
  worse: ServiceDay,
  period: Period,
  basis: Basis = :departures,
) -> List<StopChange> {
  proved require basis == :departures or period is :whole_day

  spec scope = Scope { stop_id: stop.id, event: event_of(basis), buses }
  claim are_sound(result, better, worse, period)
  claim every change in result { change.scope() == scope }
  claim scope.is_reported(result, better, worse, period)

  (better_times, worse_times) = if basis != :departures {
    (better.arrivals(stop.id, buses), worse.arrivals(stop.id, buses))
  } else {
    (better.departures(stop.id, buses), worse.departures(stop.id, buses))
  }

  prove scope.has_times(better_times, better) and scope.has_times(worse_times, worse)
  prove every other: Times {
    if scope.has_times(other, better) { other == better_times }
  } by {
    times.same_members(other, better_times)
  }

  prove every other: Times {
    if scope.has_times(other, worse) { other == worse_times }
  } by {
    times.same_members(other, worse_times)
  }

  shortfalls.shortfalls(better_times, worse_times, period).map(shortfall => StopChange {
    stop,
    buses,
    label,
    basis,
    shortfall,
    better_times: times_shown(shortfall, better_times, period),
    worse_times: times_shown(shortfall, worse_times, period),
  })
}

fn times_shown(shortfall: Shortfall, buses: Times, period: Period) -> List<Time> {
  claim every moment in result { buses.all.has(moment) }

  if shortfall.kind == :fewer_buses { return buses.during(period).all }
  buses.covering(shortfall.start, shortfall.end)
}

// What has to be reported at a stop, and what may be. Only claims use these.
part of stop_changes

// The departures or the arrivals of some buses at one stop.
pub data Scope { stop_id: Text, event: Event, buses: Buses }

spec fn event_of(basis: Basis) -> Event {
  if basis == :departures { :departure } else { :arrival }
}

pub spec fn StopChange.scope(self) -> Scope {
  Scope { stop_id: @stop.id, event: event_of(@basis), buses: @buses }
}

spec fn Scope.is_at(self, stop: Stop, event: Event) -> Bool {
  @stop_id == stop.id and @event == event
}

spec fn Scope.has_times(self, times: Times, day: ServiceDay) -> Bool {
  day.has_just(times, @event, @stop_id, @buses)
}

// Whether its buses' times at its stop have really changed so, and it shows only times of theirs.
pub spec fn StopChange.is_true_of(self, better: ServiceDay, worse: ServiceDay) -> Bool {
  opaque
  any before: Times {
    any after: Times {
      @scope().has_times(before, better)
        and @scope().has_times(after, worse)
        and @shortfall.is_true_of(before, after)
        and (every moment in @better_times { before.all.has(moment) })
        and every moment in @worse_times { after.all.has(moment) }
    }
  }
}

pub spec fn StopChange.belongs_to(self, period: Period) -> Bool {
  @shortfall.belongs_to(period) and (@basis == :departures or period is :whole_day)
}

pub spec fn keeps_every_bus(better: ServiceDay, worse: ServiceDay) -> Bool {
  every visit: Visit {
    if better.has(visit) { worse.has(visit) }
  }
}

spec fn are_sound(
  changes: [StopChange],
  better: ServiceDay,
  worse: ServiceDay,
  period: Period,
) -> Bool {
  (changes.is_empty() or not keeps_every_bus(better, worse)) and every change in changes {
    change.is_true_of(better, worse) and change.belongs_to(period)
  }
}

// Each route that `better` has at a stop is compared: by its departures, and for the whole day by
// its arrivals. So are all of a stop's departures together, if there are two routes or more.
pub spec fn Scope.is_compared(self, better: ServiceDay, worse: ServiceDay, period: Period) -> Bool {
  if not any line: Line {
    @buses.include(line) and better.has_line(@event, @stop_id, line)
  } {
    return false
  }

  is_both_ways = @buses.direction is none
  match (@event, @buses.route) {
    (:departure, some(route)) => is_both_ways != is_split(route, @stop_id, better, worse)
    (:departure, none) => is_both_ways and has_two_routes(@stop_id, better, worse)
    (:arrival, some(_)) => is_both_ways and period is :whole_day
    (:arrival, none) => false
  }
}

spec fn leaves(day: ServiceDay, stop_id: Text, route: Text) -> Bool {
  any line: Line {
    line.route == route and day.has_line(:departure, stop_id, line)
  }
}

spec fn has_two_routes(stop_id: Text, one: ServiceDay, other: ServiceDay) -> Bool {
  any a: Text {
    any b: Text {
      a != b
        and (leaves(one, stop_id, a) or leaves(other, stop_id, a))
        and (leaves(one, stop_id, b) or leaves(other, stop_id, b))
    }
  }
}

spec fn is_split(route: Text, stop_id: Text, one: ServiceDay, other: ServiceDay) -> Bool {
  not leaves_in_either(Line { route, direction: none }, stop_id, one, other)
    and leaves_in_either(Line { route, direction: 0 }, stop_id, one, other)
    and leaves_in_either(Line { route, direction: 1 }, stop_id, one, other)
}

spec fn leaves_in_either(line: Line, stop_id: Text, one: ServiceDay, other: ServiceDay) -> Bool {
  one.has_line(:departure, stop_id, line) or other.has_line(:departure, stop_id, line)
}

// Whether `changes` has every shortfall that's due for these buses.
pub spec fn Scope.is_reported(
  self,
  changes: [StopChange],
  better: ServiceDay,
  worse: ServiceDay,
  period: Period,
) -> Bool {
  @is_listed(better) and @is_listed(worse) and every real: Shortfall {
    if @is_owed(real, better, worse, period) {
      any change in changes { @is_shown_by(change, real) }
    }
  }
}

// Without this, a scope with no list of times would be owed nothing.
spec fn Scope.is_listed(self, day: ServiceDay) -> Bool {
  opaque
  any listed: Times { @has_times(listed, day) }
}

// Nobody waits for an arrival, so those have no gaps. Nor do they repeat a cut in departures.
pub spec fn Scope.is_owed(
  self,
  real: Shortfall,
  better: ServiceDay,
  worse: ServiceDay,
  period: Period,
) -> Bool {
  opaque
  (@event == :departure or (real.kind != :gap and not @departures_share(real, better, worse)))
    and any before: Times {
      any after: Times {
        @has_times(before, better)
          and @has_times(after, worse)
          and real.is_due(before, after, period)
      }
    }
}

spec fn Scope.departures_share(
  self,
  real: Shortfall,
  better: ServiceDay,
  worse: ServiceDay,
) -> Bool {
  any before: Times {
    any after: Times {
      better.has_just(before, :departure, @stop_id, @buses)
        and worse.has_just(after, :departure, @stop_id, @buses)
        and real.is_shared_by(before, after)
    }
  }
}

// A change for all of a stop's routes together may be shown as one route's, and fewer buses as one
// route's that lost as many or more.
pub spec fn Scope.is_shown_by(self, change: StopChange, real: Shortfall) -> Bool {
  @is_at(change.stop, event_of(change.basis))
    and (change.buses == @buses or @buses.route is none)
    and if @buses.route is none and real.kind == :fewer_buses {
      change.shortfall.kind == :fewer_buses and change.size() >= real.better - real.worse
    } else {
      change.shortfall.is_same_as(real)
    }
}

// Whether the ride now has no stand-in that's as late, for :last_bus, or as early, for :first_bus.
// An arrival counts unless the departures have lost as much.
pub spec fn is_cut_off(ride: Visit, end: Kind, better: ServiceDay, worse: ServiceDay) -> Bool {
  end is :last_bus | :first_bus
    and better.has(ride)
    and (ride.event == :departure or not departures_lose_as_much(ride, end, better, worse))
    and every other: Visit {
      if worse.has(other) and can_stand_in(other, ride, better, worse) {
        if end == :last_bus { other.moment < ride.moment } else { other.moment > ride.moment }
      }
    }
}

// A bus that leaves the other way is no use to a rider. That can be told only if each of the
// route's departures from the stop has a direction.
pub spec fn can_stand_in(other: Visit, ride: Visit, better: ServiceDay, worse: ServiceDay) -> Bool {
  unnumbered = Line { route: ride.line.route, direction: none }
  other.shares_stop_and_route(ride)
    and other.event == ride.event
    and (other.line == ride.line
      or ride.event == :arrival
      or leaves_in_either(unnumbered, ride.stop_id, better, worse))
}

// Whether the ride's route had a departure at its stop from which each that's left is at least as
// far, toward the other end of the day, as an arrival that's left is from the ride.
pub spec fn departures_lose_as_much(
  ride: Visit,
  end: Kind,
  better: ServiceDay,
  worse: ServiceDay,
) -> Bool {
  any lost: Visit {
    is_beside(ride, :departure, lost, better) and every leaving: Visit {
      if is_beside(ride, :departure, leaving, worse) {
        any arriving: Visit {
          is_beside(ride, :arrival, arriving, worse)
            and beyond(end, lost.moment, leaving.moment)
              >= beyond(end, ride.moment, arriving.moment)
        }
      }
    }
  }
}

// Whether `other` is one of the day's departures, or arrivals, of the ride's route at its stop.
spec fn is_beside(ride: Visit, event: Event, other: Visit, day: ServiceDay) -> Bool {
  day.has(other) and other.event == event and other.shares_stop_and_route(ride)
}

// Whether it says that the ride's route has left its stop, or that this end of the day has moved
// past the ride.
pub spec fn StopChange.tells_of(self, ride: Visit, end: Kind) -> Bool {
  Shortfall { kind, better, worse, .. } = @shortfall
  is_past = if end == :last_bus {
    worse < ride.moment <= better
  } else {
    better <= ride.moment < worse
  }

  @stop.id == ride.stop_id
    and @scope().event == ride.event
    and @buses.route == ride.line.route
    and @buses.include(ride.line)
    and (kind == :no_buses or (kind == end and is_past))
}

pub spec fn is_ranked(changes: [StopChange]) -> Bool {
  every i in 0..changes.size {
    every j in i + 1..changes.size { changes[i].size() >= changes[j].size() }
  }
}

pub spec fn StopChange.size(self) -> Int { (@shortfall.better - @shortfall.worse).abs() }

proof fn stays_reported(
  scope: Scope,
  some_changes: [StopChange],
  all_changes: [StopChange],
  better: ServiceDay,
  worse: ServiceDay,
  period: Period,
) {
  require scope.is_reported(some_changes, better, worse, period)
  require every change in some_changes { all_changes.has(change) }

  claim scope.is_reported(all_changes, better, worse, period)
}

proof fn cut_is_told(
  ride: Visit,
  end: Kind,
  changes: [StopChange],
  better: ServiceDay,
  worse: ServiceDay,
) {
  require is_cut_off(ride, end, better, worse)
  require every scope: Scope {
    if scope.is_compared(better, worse, :whole_day) {
      scope.is_reported(changes, better, worse, :whole_day)
    }
  }

  claim any change in changes { change.tells_of(ride, end) }

  route = ride.line.route
  is_one_way = ride.event == :departure and is_split(route, ride.stop_id, better, worse)
  buses = Buses { route, direction: if is_one_way { ride.line.direction } else { none } }
  scope = Scope { stop_id: ride.stop_id, event: ride.event, buses }

  // The ride's own buses are among those that are compared, so what they're owed is reported.
  prove scope.is_compared(better, worse, :whole_day)
  prove every before: Times {
    every after: Times {
      if scope.has_times(before, better) and scope.has_times(after, worse) {
        any change in changes { change.tells_of(ride, end) }
      }
    }
  } by {
    real = shortfalls.cut_at(end, ride.moment, before, after)
    if ride.event == :arrival and scope.departures_share(real, better, worse) {
      shared_cut_is_as_big(ride, end, real, after, better, worse)
    }

    // The cut is owed, since `is_cut_off` rules out one that the departures share.
    prove scope.is_owed(real, better, worse, :whole_day)
    prove any change in changes { scope.is_shown_by(change, real) }
  }
}

proof fn shared_cut_is_as_big(
  ride: Visit,
  end: Kind,
  real: Shortfall,
  arrivals: Times,
  better: ServiceDay,
  worse: ServiceDay,
) {
  spec buses = Buses { route: ride.line.route }

  require worse.has_just(arrivals, :arrival, ride.stop_id, buses)
  require Scope { stop_id: ride.stop_id, event: :arrival, buses }.departures_share(
    real, better, worse,
  )
  require real.kind == :no_buses
    or (real.kind == end and any moment in arrivals.all {
      beyond(end, ride.moment, moment) <= (real.better - real.worse).abs()
    })

  claim departures_lose_as_much(ride, end, better, worse)
}

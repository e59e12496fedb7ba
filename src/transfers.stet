// A transfer that the user names, and what becomes of its riders.
import ./clock { Time }
import ./connections { Attempt, Offer, Setback, Terms }
import ./parts { Period }
import ./service_day { Buses, ServiceDay }
import ./times
import ./timetable { Event, Line, Visit }

pub data Leg { stop_id: Text, buses: Buses }

pub data Transfer { name: Text, first: Leg, second: Leg, terms: Terms }

pub fn Transfer.offer(self, day: ServiceDay) -> Offer {
  claim day.has_just(result.arrivals, :arrival, @first.stop_id, @first.buses)
  claim day.has_just(result.departures, :departure, @second.stop_id, @second.buses)

  Offer {
    arrivals: day.arrivals(@first.stop_id, @first.buses),
    departures: day.departures(@second.stop_id, @second.buses),
  }
}

pub fn Transfer.setbacks(self, better: ServiceDay, worse: ServiceDay) -> List<Setback> {
  claim result == connections.setbacks(@offer(better), @offer(worse), @terms)
  claim if every visit: Visit { better.has(visit) == worse.has(visit) } { result.is_empty() }

  // A rider is only ever said to take a bus of the named route that leaves the full walking time.
  claim every found in result {
    @is_walked(found.better, better)
      and (found.worse is none or (found.worse is some(now) and @is_walked(now, worse)))
  }

  (before, after) = (@offer(better), @offer(worse))
  prove if every visit: Visit { better.has(visit) == worse.has(visit) } { before == after } by {
    times.same_members(before.arrivals, after.arrivals)
    times.same_members(before.departures, after.departures)
  }

  connections.setbacks(before, after, @terms)
}

// They're chosen from the whole day's, so that a part's edges can't break a connection.
pub fn Transfer.setbacks_during(
  self,
  period: Period,
  better: ServiceDay,
  worse: ServiceDay,
) -> List<Setback> {
  claim every setback: Setback {
    result.has(setback)
      == (@setbacks(better, worse).has(setback) and period.holds(setback.better.arrives))
  }

  claim if period is :whole_day { result == @setbacks(better, worse) }

  @setbacks(better, worse).filter(setback => period.holds(setback.better.arrives))
}

spec fn Transfer.is_walked(self, attempt: Attempt, day: ServiceDay) -> Bool {
  @first.has(:arrival, attempt.arrives, day)
    and if attempt.leaves is some(bus) {
      @second.has(:departure, bus, day) and bus - attempt.arrives >= @terms.walk
    } else {
      true
    }
}

spec fn Leg.has(self, event: Event, moment: Time, day: ServiceDay) -> Bool {
  any line: Line {
    @buses.include(line) and day.has(Visit { event, stop_id: @stop_id, line, moment })
  }
}

// The rules for changing from one bus to another.
import ./clock { Time }
import ./parts { Period }
import ./times { Times }

// Both are in seconds. The wait begins when the walk ends.
pub data Terms { walk: Time, max_wait: Time }

// What one timetable offers: the buses that riders come on, and those that they can leave on.
pub data Offer { arrivals: Times, departures: Times }

// A rider gets off at `arrives`, walks, and takes the bus that `leaves`, if any does. `missed` is
// the last bus that went before they got there.
pub type Attempt {
  pub readonly terms: Terms,
  pub readonly arrives: Time,
  pub readonly leaves: Time?,
  pub readonly missed: Time?,
}
  // A transfer counts only when it leaves the full walking time.
  claim if @leaves is some(bus) { bus - @arrives >= @terms.walk }

pub fn attempt(arrives: Time, departures: Times, terms: Terms) -> Attempt {
  claim result.arrives == arrives and result.terms == terms
  claim if result.leaves is some(bus) { departures.all.has(bus) }

  // No bus that leaves the full walking time is passed over.
  claim every bus in departures.all {
    if bus - arrives >= terms.walk { result.leaves is some(taken) and taken <= bus }
  }

  // The bus that's said to be missed is the last one that didn't leave the walking time.
  claim if result.missed is some(bus) { departures.all.has(bus) and bus - arrives < terms.walk }
  claim every bus in departures.all {
    if bus - arrives < terms.walk { result.missed is some(missed) and bus <= missed }
  }

  ready = arrives + terms.walk
  Attempt { terms, arrives, leaves: departures.next(ready), missed: departures.previous(ready) }
}

pub fn Attempt.wait(self) -> Int? {
  claim (result is none) == (@leaves is none)
  claim if result is some(wait) { wait >= 0 }

  (try @leaves) - @arrives - @terms.walk
}

pub fn Attempt.connects(self) -> Bool { @wait() is some(wait) and wait <= @terms.max_wait }

// The riders who arrive in the period. Their onward bus may leave after it.
pub fn Offer.arriving_during(self, period: Period) -> Offer {
  Offer { arrivals: @arrivals.during(period), departures: @departures }
}

pub fn Offer.connection_count(self, terms: Terms) -> Int {
  claim result == @arrivals.all.count(arrives => {
    @departures.all.any(bus => terms.walk <= bus - arrives <= terms.walk + terms.max_wait)
  })

  @arrivals.all.count(arrives => attempt(arrives, @departures, terms).connects())
}

spec fn can_connect(arrives: Int, departures: Times, terms: Terms) -> Bool {
  any bus in departures.all { terms.walk <= bus - arrives <= terms.walk + terms.max_wait }
}

// Whether no arrival that's within the longest accepted wait of this one connects.
spec fn has_no_connection_near(arrives: Int, offer: Offer, terms: Terms) -> Bool {
  every other in offer.arrivals.all {
    if -terms.max_wait <= other - arrives <= terms.max_wait {
      not can_connect(other, offer.departures, terms)
    }
  }
}

spec fn has_onward_bus(arrives: Int, offer: Offer, terms: Terms) -> Bool {
  any bus in offer.departures.all { bus - arrives >= terms.walk }
}

// Whether the offer's nearest arrival has no onward bus, or it has no arrival at all.
spec fn nearest_leads_nowhere(arrives: Int, offer: Offer, terms: Terms) -> Bool {
  every other in offer.arrivals.all {
    if is_nearest_arrival(other, arrives, offer) { not has_onward_bus(other, offer, terms) }
  }
}

// Of two arrivals that are equally near, the rider takes the earlier.
spec fn is_nearest_arrival(taken: Int, arrived: Int, offer: Offer) -> Bool {
  distance = (taken - arrived).abs()
  every other in offer.arrivals.all {
    (other - arrived).abs() > distance or ((other - arrived).abs() == distance and other >= taken)
  }
}

pub type Harm = broken | slower(extra_wait: Int)

// `worse` is none if the rider's first bus is gone.
pub data Setback { harm: Harm, better: Attempt, worse: Attempt? }

// Whether the rider came on one of the offer's buses, and left on the first that they could walk
// to.
spec fn Attempt.is_made_on(self, offer: Offer, terms: Terms) -> Bool {
  @terms == terms
    and offer.arrivals.all.has(@arrives)
    and (@leaves is none or any bus in offer.departures.all { @leaves == bus })
    and every bus in offer.departures.all {
      if bus - @arrives >= terms.walk { @leaves is some(taken) and taken <= bus }
    }
}

// Whether both attempts are real, the second from the bus that's nearest to the first's, and the
// harm is what README.md says of them.
pub spec fn Setback.is_true_of(self, better: Offer, worse: Offer, terms: Terms) -> Bool {
  left = @better.leaves else return false
  arrived = @better.arrives
  if not @better.is_made_on(better, terms) { return false }

  could_connect = can_connect(arrived, better.departures, terms)
  now = @worse
    else return @harm == :broken and every other in worse.arrivals.all {
      could_connect and (other - arrived).abs() > terms.max_wait
    }

  if not (now.is_made_on(worse, terms)
      and is_nearest_arrival(now.arrives, arrived, worse)
      and (not could_connect or (now.arrives - arrived).abs() <= terms.max_wait)) {
    return false
  }

  leaves = now.leaves else return @harm == :broken
  if could_connect and not can_connect(now.arrives, worse.departures, terms) {
    return @harm == :broken
  }

  @harm is :slower(extra) and extra > 0 and extra == (leaves - now.arrives) - (left - arrived)
}

// Follows the rider of each of `better`'s arrivals into `worse`, since a count of connections could
// hide a lost one behind a new one. Trips have no identity across timetables, so the rider takes
// the bus that arrives nearest to their own. If they could connect, it has to be within the
// longest wait that they accept.
pub fn setbacks(better: Offer, worse: Offer, terms: Terms) -> List<Setback> {
  claim if better.arrivals.all == worse.arrivals.all
      and better.departures.all == worse.departures.all {
    result.is_empty()
  }

  // A rider who could connect, and now can't from any bus that's near theirs, is reported.
  claim every arrives in better.arrivals.all {
    if can_connect(arrives, better.departures, terms)
        and has_no_connection_near(arrives, worse, terms) {
      any found in result { found.better.arrives == arrives and found.harm == :broken }
    }
  }

  // So is a rider who had an onward bus, however long they waited for it, and now has none.
  claim every arrives in better.arrivals.all {
    if has_onward_bus(arrives, better, terms) and nearest_leads_nowhere(arrives, worse, terms) {
      any found in result { found.better.arrives == arrives and found.harm == :broken }
    }
  }

  // A connection is called broken or slower only when it is.
  claim every found in result { found.is_true_of(better, worse, terms) }

  // And whenever it is.
  claim every real: Setback {
    if real.is_true_of(better, worse, terms) {
      any found in result {
        found.better.arrives == real.better.arrives and found.harm == real.harm
      }
    }
  }

  // Whatever else has changed, a rider whose own two buses still run isn't told of a setback.
  claim every found in result {
    not (worse.arrivals.all.has(found.better.arrives)
      and found.better.leaves is some(bus)
      and worse.departures.all.has(bus))
  }

  better.arrivals.all.filter_map(arrives => setback(arrives, better.departures, worse, terms))
}

fn setback(arrives: Time, departures: Times, worse: Offer, terms: Terms) -> Setback? {
  before = attempt(arrives, departures, terms)
  reach: Time? = if before.connects() { terms.max_wait } else { none }
  after = worse.arrivals.nearest(arrives, reach)
    .map(stand_in => attempt(stand_in, worse.departures, terms))
  Setback { harm: try harm_done(before, after), better: before, worse: after }
}

fn harm_done(before: Attempt, after: Attempt?) -> Harm? {
  wait_before = try before.wait()

  // With no bus to come on or to leave on, even a connection that was already slow is broken.
  now = after else return :broken
  wait_now = now.wait() else return :broken
  if before.connects() and not now.connects() { return :broken }
  if wait_now > wait_before { :slower(wait_now - wait_before) } else { none }
}

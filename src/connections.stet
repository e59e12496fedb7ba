// The rules for changing from one bus to another.
import ./clock { Time }
import ./times { Times }

// Both are in seconds. The wait begins when the walk ends.
pub data Terms { walk: Time, max_wait: Time }

// What one timetable offers: the buses that riders come on, and those that they can leave on.
pub data Offer { arrivals: Times, departures: Times }

// A rider gets off at `arrives`, walks, and takes the bus that `leaves`, if any does. `missed` is
// the last bus that went before they got there.
pub type Attempt {
  pub readonly terms: Terms,
  pub readonly arrives: Time,
  pub readonly leaves: Time?,
  pub readonly missed: Time?,
}
  // A transfer counts only when it leaves the full walking time.
  claim if @leaves is some(bus) { bus - @arrives >= @terms.walk }

pub fn attempt(arrives: Time, departures: Times, terms: Terms) -> Attempt {
  claim result.arrives == arrives and result.terms == terms
  claim if result.leaves is some(bus) { departures.all.has(bus) }

  // No bus that leaves the full walking time is passed over.
  claim every bus in departures.all {
    if bus - arrives >= terms.walk { result.leaves is some(taken) and taken <= bus }
  }

  ready = arrives + terms.walk
  Attempt { terms, arrives, leaves: departures.next(ready), missed: departures.previous(ready) }
}

pub fn Attempt.wait(self) -> Int? {
  claim (result is none) == (@leaves is none)
  claim if result is some(wait) { wait >= 0 }

  (try @leaves) - @arrives - @terms.walk
}

pub fn Attempt.connects(self) -> Bool { @wait() is some(wait) and wait <= @terms.max_wait }

pub fn Offer.connection_count(self, terms: Terms) -> Int {
  claim result == @arrivals.all.count(arrives => {
    @departures.all.any(bus => terms.walk <= bus - arrives <= terms.walk + terms.max_wait)
  })

  @arrivals.all.count(arrives => attempt(arrives, @departures, terms).connects())
}

spec fn can_connect(arrives: Int, departures: Times, terms: Terms) -> Bool {
  any bus in departures.all { terms.walk <= bus - arrives <= terms.walk + terms.max_wait }
}

spec fn is_cut_off(arrives: Int, offer: Offer, terms: Terms) -> Bool {
  every other in offer.arrivals.all {
    if -terms.max_wait <= other - arrives <= terms.max_wait {
      not can_connect(other, offer.departures, terms)
    }
  }
}

pub type Harm = broken | slower(extra_wait: Int)

// `worse` is none if the rider's first bus is gone.
pub data Setback { harm: Harm, better: Attempt, worse: Attempt? }

// Follows the rider of each of `better`'s arrivals into `worse`, since a count of connections could
// hide a lost one behind a new one. Trips have no identity across timetables, so the rider takes
// the bus that arrives nearest to their own, if it's within the longest wait that they accept.
pub fn setbacks(better: Offer, worse: Offer, terms: Terms) -> List<Setback> {
  claim if better.arrivals.all == worse.arrivals.all
      and better.departures.all == worse.departures.all {
    result.is_empty()
  }

  // A rider who could connect, and now can't from any bus that's near theirs, is reported.
  claim every arrives in better.arrivals.all {
    if can_connect(arrives, better.departures, terms) and is_cut_off(arrives, worse, terms) {
      any found in result { found.better.arrives == arrives and found.harm == :broken }
    }
  }

  better.arrivals.all.filter_map(arrives => setback(arrives, better.departures, worse, terms))
}

fn setback(arrives: Time, departures: Times, worse: Offer, terms: Terms) -> Setback? {
  // A rider who still has every bus that they had is no worse off.
  claim if worse.arrivals.all.has(arrives)
      and every bus in departures.all { worse.departures.all.has(bus) } {
    result is none
  }

  // A rider whose bus still arrives as it did, but who now has none to walk to, is reported.
  claim if worse.arrivals.all.has(arrives)
      and departures.all.any(bus => bus - arrives >= terms.walk)
      and every bus in worse.departures.all { bus - arrives < terms.walk } {
    result is some(found) and found.harm == :broken
  }

  claim if can_connect(arrives, departures, terms) and is_cut_off(arrives, worse, terms) {
    result is some(found) and found.better.arrives == arrives and found.harm == :broken
  }

  before = attempt(arrives, departures, terms)
  after = worse.arrivals.nearest(arrives, terms.max_wait)
    .map(stand_in => attempt(stand_in, worse.departures, terms))
  Setback { harm: try harm_done(before, after), better: before, worse: after }
}

fn harm_done(before: Attempt, after: Attempt?) -> Harm? {
  wait_before = try before.wait()
  now = after else return if before.connects() { :broken } else { none }

  // Being stranded breaks even a connection that was already slow.
  wait_now = now.wait() else return :broken
  if before.connects() and not now.connects() { return :broken }
  if wait_now > wait_before { :slower(wait_now - wait_before) } else { none }
}

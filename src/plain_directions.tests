// A slow, plain version of matching directions, written from README.md. It shares no code with the
// program.
import ./samples { Journey, Pair }

// Each hop of a new journey becomes a journey of its own, with the number that it goes by. Those
// that don't run on the compared day are matched over all dates, for the file of transfers.
pub fn matched(pair: Pair) -> Pair {
  (was, now) = (single_hops(pair.old_journeys), single_hops(pair.new_journeys))
  on_the_day = renumbered(was.filter(hop => hop.service.runs), now.filter(hop => hop.service.runs))
  on_other_days = renumbered(was, now).filter(hop => not hop.service.runs)
  Pair { ..pair, new_journeys: on_the_day + on_other_days }
}

fn single_hops(journeys: [Journey]) -> List<Journey> {
  var all = List<Journey>()
  for journey in journeys {
    if not journey.service.ever_runs { continue }
    for at in 1..journey.halts.size {
      all.push(Journey { ..journey, halts: journey.halts[at - 1..at + 1] })
    }
  }

  all
}

fn renumbered(was: [Journey], now: [Journey]) -> List<Journey> {
  // Each route is tried both ways, and swapped if the versions then have more in common.
  var journeys = copy now
  for route in samples.routes {
    swapped = samples.with_directions_swapped(journeys, route)
    if in_common(was, swapped) > in_common(was, journeys) { journeys = swapped }
  }

  journeys.map(hop => {
    (some(direction), some(_)) = (only_number(hop, was), only_number(hop, now)) else return hop
    Journey { ..hop, direction }
  })
}

// The direction of all the route's buses between the hop's two stops, if they have just one.
fn only_number(hop: Journey, all: [Journey]) -> Int? {
  alike = all.filter(other => {
    other.route == hop.route and [0, 1].all(end => other.halts[end].stop == hop.halts[end].stop)
  })

  first = try alike.first()
  if alike.all(other => other.direction == first.direction) { first.direction } else { none }
}

fn in_common(one: [Journey], other: [Journey]) -> List<Int> {
  [false, true].map(is_timed => hops(one, is_timed).intersection(hops(other, is_timed)).size)
}

fn hops(journeys: [Journey], is_timed: Bool) -> Set<Text> {
  var all = Set<Text>()
  for journey in journeys {
    direction = journey.direction else continue
    for at, to in journey.halts {
      from = journey.halts.get(at - 1) else continue
      leaves = if is_timed and from.picks_up { "{from.departs}" } else { "" }
      arrives = if is_timed and to.drops_off { "{to.arrives}" } else { "" }
      all.add("{journey.route}/{direction} {from.stop}={leaves} {to.stop}={arrives}")
    }
  }

  all
}

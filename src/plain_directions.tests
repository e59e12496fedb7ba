// A slow, plain version of matching directions, written from NOTES.md. It shares no code with the
// program.
import ./samples { Journey, Pair }

// Tries each route both ways, and swaps its numbers if the versions then have more in common.
pub fn matched(pair: Pair) -> Pair {
  var journeys = pair.new_journeys
  for route in samples.routes {
    swapped = samples.with_directions_swapped(journeys, route)
    if in_common(pair.old_journeys, swapped) > in_common(pair.old_journeys, journeys) {
      journeys = swapped
    }
  }

  Pair { ..pair, new_journeys: journeys }
}

fn in_common(one: [Journey], other: [Journey]) -> List<Int> {
  [false, true].map(is_timed => hops(one, is_timed).intersection(hops(other, is_timed)).size)
}

fn hops(journeys: [Journey], is_timed: Bool) -> Set<Text> {
  var all = Set<Text>()
  for journey in journeys {
    direction = journey.direction else continue
    for at, to in journey.halts {
      from = journey.halts.get(at - 1) else continue
      leaves = if is_timed and from.picks_up { "{from.departs}" } else { "" }
      arrives = if is_timed and to.drops_off { "{to.arrives}" } else { "" }
      all.add("{journey.route}/{direction} {from.stop}={leaves} {to.stop}={arrives}")
    }
  }

  all
}

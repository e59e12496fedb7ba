// A slow, plain version of the rules for transfers, written from README.md and NOTES.md. It shares
// no code with the program. Times are in minutes.
import random { Rng }
import ./plain_stops { Choice, minutes_of }
import ./samples { Journey }

pub data Change { name: Text, from: Choice, to: Choice, walk: Int, max_wait: Int }

// Each leg is taken from one of the journeys, so that the program accepts it.
pub fn draw(name: Text, journeys: [Journey], edit rng: Rng) -> Change {
  from = Choice { ..draw_leg(journeys, edit rng), is_arrival: true }
  to = draw_leg(journeys, edit rng)
  Change {
    name,
    from,
    to,
    walk: [0, 1, 5, 30][rng.below(4)],
    max_wait: [0, 5, 15, 60][rng.below(4)],
  }
}

fn draw_leg(journeys: [Journey], edit rng: Rng) -> Choice {
  journey = journeys[rng.below(journeys.size)]
  stop = journey.halts[rng.below(journey.halts.size)].stop
  is_numbered = journeys.all(other => other.route != journey.route or other.direction is not none)
  direction = if is_numbered and rng.below(2) == 0 { journey.direction } else { none }
  Choice { stop, route: journey.route, direction }
}

pub fn file_of(changes: [Change]) -> Text {
  rows = changes.map(change => {
    "{change.name},{cells(change.from)},{cells(change.to)},{change.walk},{change.max_wait}\n"
  })

  "name,from_stop,from_route,from_direction,to_stop,to_route,to_direction,walk_minutes,"
    + "max_wait_minutes\n{rows.join("")}"
}

fn cells(leg: Choice) -> Text {
  "{leg.stop},{leg.route else ""},{leg.direction.map(number => "{number}") else ""}"
}

pub data Ride { arrives: Int, leaves: Int?, missed: Int?, wait: Int?, connects: Bool }

pub fn Change.rides(self, journeys: [Journey]) -> List<Ride> {
  onward = minutes_of(journeys, @to)
  minutes_of(journeys, @from).map(arrives => {
    leaves = onward.filter(bus => bus >= arrives + @walk).min()
    wait = leaves.map(bus => bus - arrives - @walk)
    missed = onward.filter(bus => bus < arrives + @walk).max()
    Ride { arrives, leaves, missed, wait, connects: wait is some(minutes) and minutes <= @max_wait }
  })
}

// `extra_wait` is none if the connection is broken.
pub data Upset { was: Ride, now: Ride?, extra_wait: Int? }

pub fn Change.upsets(self, better: [Journey], worse: [Journey]) -> List<Upset> {
  var upsets = List<Upset>()
  for was in @rides(better) {
    old_wait = was.wait else continue
    near = @rides(worse)
      .filter(ride => (ride.arrives - was.arrives).abs() <= @max_wait)
      .sorted_by(ride => ((ride.arrives - was.arrives).abs(), ride.arrives))
    now = near.first() else {
      if was.connects { upsets.push(Upset { was, now: none, extra_wait: none }) }
      continue
    }

    if now.leaves is none or (was.connects and not now.connects) {
      upsets.push(Upset { was, now, extra_wait: none })
    } else if now.wait is some(new_wait) and new_wait > old_wait {
      upsets.push(Upset { was, now, extra_wait: new_wait - old_wait })
    }
  }

  upsets
}

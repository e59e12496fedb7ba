// A slow, plain version of the rules for transfers, written from README.md and NOTES.md. It shares
// no code with the program. Times are in minutes.
import random { Rng }
import ./plain_stops { Choice, minutes_of }
import ./samples { Journey }

pub data Change { name: Text, from: Choice, to: Choice, walk: Int, max_wait: Int }

// Each leg is taken from one of the journeys, so that the program accepts it. Returns none if
// nobody can get off any of them, or on.
pub fn draw(name: Text, journeys: [Journey], edit rng: Rng) -> Change? {
  from = try draw_leg(journeys, edit rng, is_arrival: true)
  to = try draw_leg(journeys, edit rng, is_arrival: false)
  Change {
    name,
    from,
    to,
    walk: [0, 1, 5, 30][rng.below(4)],
    max_wait: [0, 5, 15, 60][rng.below(4)],
  }
}

fn draw_leg(journeys: [Journey], edit rng: Rng, is_arrival: Bool) -> Choice? {
  legs = legs_of(journeys, is_arrival).filter(leg => has_bus(leg, journeys))
  if legs.is_empty() { none } else { legs[rng.below(legs.size)] }
}

// Each stop of each route, for both directions and for each that the file may name.
pub fn legs_of(journeys: [Journey], is_arrival: Bool) -> List<Choice> {
  var legs = List<Choice>()
  for journey in journeys {
    is_numbered = journeys.all(other => {
      other.route != journey.route or other.direction is not none or not other.service.ever_runs
    })

    for halt in journey.halts {
      leg = Choice { stop: halt.stop, route: journey.route, is_arrival }
      legs.push_unique(leg)
      if is_numbered {
        legs.push_unique(Choice { ..leg, direction: journey.direction })
      }
    }
  }

  legs
}

// The bus has to run on some date, which needn't be the compared one.
pub fn has_bus(leg: Choice, journeys: [Journey]) -> Bool {
  journeys.any(journey => {
    journey.service.ever_runs
      and not minutes_of([Journey { ..journey, service: :weekly }], leg).is_empty()
  })
}

pub fn file_of(changes: [Change]) -> Text {
  rows = changes.map(change => {
    "{change.name},{cells(change.from)},{cells(change.to)},{change.walk},{change.max_wait}\n"
  })

  "name,from_stop,from_route,from_direction,to_stop,to_route,to_direction,walk_minutes,"
    + "max_wait_minutes\n{rows.join("")}"
}

fn cells(leg: Choice) -> Text {
  "{leg.stop},{leg.route else ""},{leg.direction.map(number => "{number}") else ""}"
}

pub data Ride { arrives: Int, leaves: Int?, missed: Int?, wait: Int?, connects: Bool }

pub fn Change.rides(self, journeys: [Journey]) -> List<Ride> {
  onward = minutes_of(journeys, @to)
  minutes_of(journeys, @from).map(arrives => {
    leaves = onward.filter(bus => bus >= arrives + @walk).min()
    wait = leaves.map(bus => bus - arrives - @walk)
    missed = onward.filter(bus => bus < arrives + @walk).max()
    Ride { arrives, leaves, missed, wait, connects: wait is some(minutes) and minutes <= @max_wait }
  })
}

// `extra_wait` is none if the connection is broken.
pub data Upset { was: Ride, now: Ride?, extra_wait: Int? }

pub fn Change.upsets(self, better: [Journey], worse: [Journey]) -> List<Upset> {
  var upsets = List<Upset>()
  for was in @rides(better) {
    old_wait = was.wait else continue
    near = @rides(worse)
      .filter(ride => not was.connects or (ride.arrives - was.arrives).abs() <= @max_wait)
      .sorted_by(ride => ((ride.arrives - was.arrives).abs(), ride.arrives))
    now = near.first() else {
      upsets.push(Upset { was, now: none, extra_wait: none })
      continue
    }

    if now.leaves is none or (was.connects and not now.connects) {
      upsets.push(Upset { was, now, extra_wait: none })
    } else if now.wait is some(new_wait) and new_wait > old_wait {
      upsets.push(Upset { was, now, extra_wait: new_wait - old_wait })
    }
  }

  upsets
}

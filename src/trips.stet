// Turns a trip's rows in stop_times.txt into the times at which riders can get on and off.
import ./clock { Time }
import ./sheet { Problem }

pub data Dwell { arrives: Time, departs: Time }

// A row of stop_times.txt. `stop` is a position in the timetable's list of stops.
pub data StopTime {
  line: Int,
  sequence: Int,
  stop: Size,
  dwell: Dwell?,
  picks_up: Bool = true,
  drops_off: Bool = true,
}

// A bus's visit to a stop. It has no arrival if nobody can get off, and no departure if nobody can
// get on.
pub data Call { stop: Size, arrival: Time?, departure: Time? }

// `start` is when the bus leaves its first stop, whether or not it takes riders there.
pub data Run { start: Time, calls: List<Call> }

// The rows may be in any order.
pub fn run_of(take rows: List<StopTime>) -> Run {
  require not rows.is_empty()

  rows.sort_by(row => row.sequence)
  for at in 1..rows.size {
    if rows[at].sequence == rows[at - 1].sequence {
      fail problem(rows[at], "the trip has this stop_sequence twice")
    }
  }

  dwells = dwells_of(rows)
  var calls = List<Call>()
  for at, row in rows {
    calls.push(Call {
      stop: row.stop,
      arrival: if row.drops_off and at > 0 { dwells[at].arrives } else { none },
      departure: if row.picks_up and at < rows.size - 1 { dwells[at].departs } else { none },
    })
  }

  Run { start: dwells[0].departs, calls }
}

// Gives each row its times. Stops without any are spaced evenly between those that have them.
fn dwells_of(rows: [StopTime]) -> List<Dwell> {
  var dwells = List<Dwell>()
  for at, row in rows {
    dwell = row.dwell else {
      if at == 0 or at == rows.size - 1 {
        fail problem(row, "a trip's first and last stops need a time")
      }

      continue
    }

    left = dwells.last()?.departs else dwell.arrives
    if not (left <= dwell.arrives <= dwell.departs) {
      fail problem(row, "the trip goes back in time (after midnight, write 24:05:00 for 00:05:00)")
    }

    hops = at - dwells.size + 1
    for hop in 1..hops {
      passes = left + (dwell.arrives - left) * hop / hops
      dwells.push(Dwell { arrives: passes, departs: passes })
    }

    dwells.push(dwell)
  }

  dwells
}

fn problem(row: StopTime, message: Str) -> Problem {
  Problem { file: "stop_times.txt", line: row.line, message }
}

// A row of frequencies.txt. A bus starts every `headway` seconds, but not at `end` itself.
pub data Frequency { line: Int, start: Time, end: Time, headway: Int } where headway > 0

// Returns the calls of each bus that follows this run's pattern.
pub fn Run.repeated(self, frequency: Frequency) -> List<List<Call>> {
  var buses = List<List<Call>>()
  for start in frequency.start..frequency.end by frequency.headway {
    buses.push(@calls.map(call => Call {
      stop: call.stop,
      arrival: shifted(call.arrival, start - @start, frequency),
      departure: shifted(call.departure, start - @start, frequency),
    }))
  }

  buses
}

fn shifted(moment: Time?, seconds: Int, frequency: Frequency) -> Time? {
  later = Time.of((try moment) + seconds) else fail Problem {
    file: "frequencies.txt",
    line: frequency.line,
    message: "a trip runs past 999:59:59",
  }

  later
}

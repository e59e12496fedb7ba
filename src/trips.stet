// Turns a trip's rows in stop_times.txt into the times at which riders can get on and off.
import ./clock { Time }
import ./sheet { Problem }

pub data Dwell { arrives: Time, departs: Time }

// A row of stop_times.txt. `stop` is a position in the timetable's list of stops.
pub data StopTime {
  line_number: Int,
  sequence: Int,
  stop: Size,
  dwell: Dwell?,
  picks_up: Bool = true,
  drops_off: Bool = true,
}

// A bus's visit to a stop. It has no arrival if nobody can get off, and no departure if nobody can
// get on.
pub data Call { stop: Size, arrival: Time?, departure: Time? }

// `start` is when the bus leaves its first stop, whether or not it takes riders there.
pub data Run { start: Time, calls: List<Call> }

// Riders get off at any stop but the first, and on at any but the last, if its row lets them. They
// do so at the times that it lists, however far past 24:00.
spec fn is_call_of(row: StopTime, rows: [StopTime], call: Call) -> Bool {
  is_first = every other in rows { row.sequence <= other.sequence }
  is_last = every other in rows { other.sequence <= row.sequence }
  call.stop == row.stop
    and (call.arrival is not none) == (row.drops_off and not is_first)
    and (call.departure is not none) == (row.picks_up and not is_last)
    and (row.dwell is none or call.arrival is none or call.arrival == row.dwell?.arrives)
    and (row.dwell is none or call.departure is none or call.departure == row.dwell?.departs)
}

// The rows may be in any order.
pub fn run_of(take rows: List<StopTime>) -> Run {
  require not rows.is_empty()

  claim if succeeds {
    result.calls.size == (old rows).size and every row in old rows {
      any call in result.calls { is_call_of(row, old rows, call) }
    }
  }

  rows.sort_by(row => row.sequence)
  for at in 1..rows.size {
    invariant every i in 0..at {
      every j in i + 1..at { rows[i].sequence < rows[j].sequence }
    }

    if rows[at].sequence == rows[at - 1].sequence {
      fail problem(rows[at], "the trip has this stop_sequence twice")
    }
  }

  dwells = dwells_of(rows)
  var calls = List<Call>()
  for at, row in rows {
    invariant calls.size == at and every done in 0..at { is_call_of(rows[done], rows, calls[done]) }

    calls.push(Call {
      stop: row.stop,
      arrival: if row.drops_off and at > 0 { dwells[at].arrives } else { none },
      departure: if row.picks_up and at < rows.size - 1 { dwells[at].departs } else { none },
    })
  }

  Run { start: dwells[0].departs, calls }
}

// Gives each row its times. Stops without any are spaced evenly between those that have them.
fn dwells_of(rows: [StopTime]) -> List<Dwell> {
  claim if succeeds { result.size == rows.size and follows(result, rows) }

  var dwells = List<Dwell>()
  for at, row in rows {
    invariant dwells.size <= at and follows(dwells, rows)
    invariant every skipped in dwells.size..at { rows[skipped].dwell is none }

    // The first and last rows have times, so each skipped row is filled in by the end.
    invariant (at == 0 or dwells.size > 0) and (at < rows.size or dwells.size == at)

    dwell = row.dwell else {
      if at == 0 or at == rows.size - 1 {
        fail problem(row, "a trip's first and last stops need a time")
      }

      continue
    }

    left = dwells.last()?.departs else dwell.arrives
    if not (left <= dwell.arrives <= dwell.departs) {
      fail problem(row, "the trip goes back in time (after midnight, write 24:05:00 for 00:05:00)")
    }

    hops = at - dwells.size + 1
    for hop in 1..hops {
      invariant dwells.size == at - hops + hop and follows(dwells, rows)
      invariant if dwells.last() is some(last) {
        last.departs <= left + (dwell.arrives - left) * (hop - 1) / hops
      }

      passes = left + (dwell.arrives - left) * hop / hops
      dwells.push(Dwell { arrives: passes, departs: passes })
    }

    dwells.push(dwell)
  }

  dwells
}

// Whether the listed times are kept, and the bus never goes back in time.
spec fn follows(dwells: [Dwell], rows: [StopTime]) -> Bool {
  dwells.size <= rows.size and every at, dwell in dwells {
    (rows[at].dwell is none or rows[at].dwell == dwell)
      and dwell.arrives <= dwell.departs
      and (at == 0 or dwells[at - 1].departs <= dwell.arrives)
  }
}

fn problem(row: StopTime, message: Str) -> Problem {
  Problem { file: "stop_times.txt", line_number: row.line_number, message }
}

// A row of frequencies.txt. A bus starts every `headway` seconds, but not at `end` itself.
pub data Frequency { line_number: Int, start: Time, end: Time, headway: Int } where headway > 0

// Returns the calls of each bus that follows this run's pattern.
pub fn Run.repeated(self, frequency: Frequency) -> List<List<Call>> {
  claim if succeeds {
    result.size
        == max((frequency.end - frequency.start + frequency.headway - 1) / frequency.headway, 0)
      and every number, calls in result {
        is_shifted(calls, @calls, frequency.start + number * frequency.headway - @start)
      }
  }

  var buses = List<List<Call>>()
  for start in frequency.start..frequency.end by frequency.headway {
    invariant start == frequency.start + buses.size * frequency.headway

    // Each bus so far is the pattern, one headway later than the bus before it.
    invariant every number, calls in buses {
      is_shifted(calls, @calls, frequency.start + number * frequency.headway - @start)
    }

    buses.push(@calls.map(call => Call {
      stop: call.stop,
      arrival: shifted(call.arrival, start - @start, frequency),
      departure: shifted(call.departure, start - @start, frequency),
    }))
  }

  buses
}

spec fn is_shifted(calls: [Call], pattern: [Call], seconds: Int) -> Bool {
  calls.size == pattern.size and every at, call in calls {
    call.stop == pattern[at].stop
      and is_later_by(seconds, call.arrival, pattern[at].arrival)
      and is_later_by(seconds, call.departure, pattern[at].departure)
  }
}

spec fn is_later_by(seconds: Int, moment: Time?, original: Time?) -> Bool {
  if original is some(was) { moment is some(now) and now == was + seconds } else { moment is none }
}

fn shifted(moment: Time?, seconds: Int, frequency: Frequency) -> Time? {
  later = Time.of((try moment) + seconds) else fail Problem {
    file: "frequencies.txt",
    line_number: frequency.line_number,
    message: "a trip runs past 999:59:59",
  }

  later
}

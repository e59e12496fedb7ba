// Makes a row for each time, with line number, sequence and stop all numbered from 0.
fn rows_at(times: [Time?]) -> List<StopTime> {
  List.filled_by(times.size, at => StopTime {
    line_number: at,
    sequence: at,
    stop: at,
    dwell: times[at].map(moment => Dwell { arrives: moment, departs: moment }),
  })
}

test "nobody gets off at the first stop, or on at the last, in whatever order the rows come" {
  var rows = rows_at([100, 200, 300])
  rows[1].dwell = Dwell { arrives: 190, departs: 210 }
  expect run_of(rows.reversed()).calls == [
    Call { stop: 0, arrival: none, departure: 100 },
    Call { stop: 1, arrival: 190, departure: 210 },
    Call { stop: 2, arrival: 300, departure: none },
  ]
}

test "a bus that doesn't take riders on, or let them off, is no use to them" {
  var rows = rows_at([100, 200, 300, 400])
  rows[1].picks_up = false
  rows[2].drops_off = false
  calls = run_of(rows).calls
  expect calls[1] == Call { stop: 1, arrival: 200, departure: none }
  expect calls[2] == Call { stop: 2, arrival: none, departure: 300 }
}

test "stops without a time are spaced evenly" {
  calls = run_of(rows_at([100, none, none, 400, none, 501])).calls
  expect calls.filter_map(call => call.arrival) == [200, 300, 400, 450, 501]
}

test "a trip that makes no sense is refused at the row that shows it" {
  expect run_of(rows_at([none, 200])) fails Problem { line_number: 0, .. }
  expect run_of(rows_at([100, none])) fails Problem { line_number: 1, .. }
  expect run_of(rows_at([86_100, none, 300])) fails Problem { line_number: 2, .. }
  expect run_of(rows_at([100, 200]) + rows_at([100])) fails Problem {
    message: "the trip has this stop_sequence twice",
    ..,
  }

  var rows = rows_at([100, 200, 300])
  rows[1].dwell = Dwell { arrives: 210, departs: 190 }
  expect run_of(rows) fails Problem { line_number: 1, .. }
}

test "a repeated run keeps its running times, and no bus starts at the end time" {
  buses = run_of(rows_at([100, 160]))
    .repeated(Frequency { line_number: 2, start: 0, end: 1200, headway: 600 })
  expect buses.map(calls => (calls[0].departure, calls[1].arrival)) == [(0, 60), (600, 660)]
}

test "the longest headway gives one bus" {
  frequency = Frequency { line_number: 2, start: 100, end: 200, headway: Int.max_value() }
  expect run_of(rows_at([100, 160])).repeated(frequency).size == 1
}

test "a run can't be repeated past the last time that can be written" {
  frequency = Frequency { line_number: 2, start: 3_599_990, end: 3_599_999, headway: 600 }
  expect run_of(rows_at([100, 160])).repeated(frequency) fails Problem {
    file: "frequencies.txt",
    line_number: 2,
    ..,
  }
}

test "a stop without a time is spaced from when the bus left, and keeps its day past midnight" {
  var rows = rows_at([86_000, none, 87_000])
  rows[0].dwell = Dwell { arrives: 85_000, departs: 86_000 }
  expect run_of(rows).calls[1] == Call { stop: 1, arrival: 86_500, departure: 86_500 }
}

test "a repeated run starts when it leaves its first stop, and keeps its day past midnight" {
  var rows = rows_at([100, 160])
  rows[0].dwell = Dwell { arrives: 40, departs: 100 }
  buses =
    run_of(rows).repeated(Frequency { line_number: 2, start: 86_100, end: 86_701, headway: 600 })
  expect buses.map(calls => (calls[0].departure, calls[1].arrival))
    == [(86_100, 86_160), (86_700, 86_760)]
}

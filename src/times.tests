expect Times.of([30, 10, 30, 20]).all == [10, 20, 30]

test "a rider who is ready as the bus leaves catches it" {
  times = Times.of([10, 20])
  expect times.next(10) == 10 and times.next(11) == 20 and times.next(21) is none
}

test "the nearest time is the earlier in a tie, and has to be in reach" {
  times = Times.of([10, 20])
  expect times.nearest(15, 5) == 10 and times.nearest(16, 5) == 20 and times.nearest(15, 4) is none
  expect times.nearest(5, 5) == 10 and times.nearest(25, 5) == 20 and times.nearest(26, 5) is none
  expect times.nearest(9999, none) == 20 and Times.of([]).nearest(15, none) is none
}

test "a stretch is covered by the buses in it and just around it" {
  times = Times.of([10, 20, 30, 40])
  expect times.covering(20, 30) == [20, 30] and times.covering(19, 31) == [10, 20, 30, 40]
  expect times.covering(0, 5) == [10] and times.covering(50, 60) == [40]
  expect times.covering(20, 20) == [20] and Times.of([]).covering(0, 5).is_empty()
}

test "a gap counts for a stretch that covers more than half of it" {
  times = Times.of([0, 100, 110, 130, 300])
  expect times.longest_gap(each(100, 99, 50), 130) == 20 and times.longest_gap(49, 130) == 100
  expect times.longest_gap(100, 215) == 20 and times.longest_gap(100, 216) == 170
  expect times.longest_gap(50, 105) is none and times.longest_gap(300, 400) is none
}

test "bunched buses make riders wait longer than the same number evenly spaced" {
  expect Times.of([0, 600, 1200]).average_wait(0, 1200) == 300
  expect Times.of([0, 60, 1200]).average_wait(0, 1200) == 543
}

test "waiting matches a count of each rider's" (middle: List<u8>, one_end: u8, other_end: u8) {
  buses: List<Time> = middle.map(moment => Time(moment)) + [0, 256]
  (start, end) = (min(one_end, other_end), max(one_end, other_end))
  var doubled = 0
  for second in Int(start)..Int(end) {
    next = buses.filter(bus => bus > second).min() else panic("a bus leaves at 256")
    doubled += 2 * (next - second) - 1
  }

  expect Times.of(buses).doubled_waiting(start, end) == doubled
}

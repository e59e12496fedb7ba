fn at_minutes(minutes: [Int]) -> Times { Times.of(minutes.map(minute => Time(minute * 60))) }

fn between(from: Int, to: Int) -> Period {
  :part(parts.Part { name: "P", from: Time(from * 60), to: Time(to * 60) })
}

// Returns `better` and `worse` of the shortfall of this kind, in seconds.
fn measured(kind: Kind, better: [Int], worse: [Int], period: Period = :whole_day) -> (Int, Int)? {
  all = shortfalls(at_minutes(better), at_minutes(worse), period)
  found = try all.first_where(one => one.kind == kind)
  (found.better, found.worse)
}

fn kinds(better: [Int], worse: [Int], period: Period = :whole_day) -> List<Kind> {
  shortfalls(at_minutes(better), at_minutes(worse), period).map(found => found.kind)
}

test "the same number of buses in fewer hours loses the first and the last" {
  expect measured(:first_bus, [0, 30, 60], [20, 30, 40]) == (0, 1200)
  expect measured(:last_bus, [0, 30, 60], [20, 30, 40]) == (3600, 2400)
}

test "a stop with no buses left says only that" {
  expect kinds([10, 20], []) == [:no_buses] and kinds([], [10, 20]) == [] and kinds([], []) == []
}

test "a long gap elsewhere in the day doesn't hide a new one" {
  expect measured(:gap, [0, 300, 310, 320, 330], [0, 300, 330]) == (600, 1800)
}

test "moving every bus a minute makes no longer gap, even where the service thins out" {
  expect measured(:gap, [10, 20, 30, 90, 150], [9, 19, 29, 89, 149]) is none
}

test "a gap isn't hidden by ending just after the old last bus" {
  expect measured(:gap, [0, 10, 20, 30], [0, 31]) == (600, 1860)
}

test "a last bus that's earlier by half of its gap has only moved, and by more is swallowed" {
  expect measured(:gap, [0, 10, 70], [0, 10, 40, 200]) is none
  expect measured(:gap, [0, 10, 70], [0, 10, 39, 200]) == (3600, 9660)
}

test "half of an odd gap isn't rounded" {
  expect shortfalls(Times.of([100, 105]), Times.of([0, 102, 105])).is_empty()
  expect shortfalls(Times.of([100, 105]), Times.of([0, 103, 105]))
    .has(Shortfall { kind: :gap, better: 5, worse: 103, start: 0, end: 103 })
}

test "a gap can swallow every old bus, but one bus has no gap to compare" {
  expect measured(:gap, [100, 110, 130], [0, 200]) == (1200, 12000)
  expect kinds([100], [0, 200]) == []
}

test "a swallowed bus is ranked with the other gaps by its whole gap, and a tie shows the earlier" {
  expect measured(:gap, [100, 110, 120, 140, 160], [0, 110, 120, 160]) == (600, 6600)
  expect measured(:gap, [100, 110, 120, 140, 160], [90, 110, 120, 160]) == (1200, 2400)
  expect measured(:gap, [100, 110, 120, 140, 160], [80, 110, 120, 160]) == (600, 1800)
}

test "cutting a thin evening service is no gain, and adding one is no loss" {
  expect kinds([0, 10, 20, 200], [0, 10, 20]) == [:last_bus]
  expect kinds([0, 10, 20], [0, 10, 20, 200]) == []
}

test "bunching raises the average wait, and the worst hole is shown" {
  found = shortfalls(at_minutes([0, 10, 20, 30, 40]), at_minutes([0, 12, 20, 21, 40]))
  expect found.has(Shortfall {
    kind: :average_wait,
    better: 300,
    worse: 428,
    start: 1260,
    end: 2400,
  })
}

type Minute = Int where 0 <= it <= 40

// The plain version asks, for a rider in the middle of each minute, which buses are on either side.
data Rider { minute: Int, previous: Int, next: Int }

fn rider_at(minute: Int, buses: [Int]) -> Rider? {
  previous = try buses.filter(bus => bus <= minute).max()
  Rider { minute, previous, next: try buses.filter(bus => bus > minute).min() }
}

test "waits match a plain version" (better: List<Minute>, worse: List<Minute>) {
  var riders = List<(Rider, Rider)>()
  for minute in 0..40 {
    if (rider_at(minute, better), rider_at(minute, worse)) is (some(a), some(b)) {
      riders.push((a, b))
    }
  }

  var averages: (Int, Int)? = none
  if not riders.is_empty() {
    mean_better = F64(riders.sum(((a, _)) => (a.next - a.minute) * 60 - 30)) / F64(riders.size)
    mean_worse = F64(riders.sum(((_, b)) => (b.next - b.minute) * 60 - 30)) / F64(riders.size)
    if mean_worse.round() > mean_better.round() {
      averages = (
        mean_better.round().to_int() else panic("finite"),
        mean_worse.round().to_int() else panic("finite"),
      )
    }
  }

  expect measured(:average_wait, better, worse) == averages

  var gaps = List<(Int, Int)>()
  for next, waiting in riders.group_by(((_, b)) => b.next) {
    length = next - waiting[0].1.previous
    old_gaps = waiting.map(((a, _)) => a).filter_map(rider => {
      old_gap = rider.next - rider.previous
      if 2 * waiting.count(((a, _)) => a.next == rider.next) > old_gap { old_gap } else { none }
    })

    if old_gaps.max() is some(longest) and length > longest {
      gaps.push((longest * 60, length * 60))
    }
  }

  expect measured(:gap, better, worse) == gaps.max_by(((was, now)) => now - was)
}

test "removing any bus shows as a loss" (buses: List<Minute>, removed: Minute) {
  expect not kinds(buses + [removed], buses.filter(bus => bus != removed)).is_empty()
}

test "an average wait that's longer by one second is reported" {
  expect measured(:average_wait, [0, 30, 60], [0, 29, 60]) == (900, 901)
}

test "a part counts a bus at its start, and not one at its end" {
  expect measured(:fewer_buses, [0, 10, 20, 30], [0, 20, 30], between(10, 30)) == (2, 1)
  expect measured(:fewer_buses, [0, 10, 20, 30], [0, 20, 30], between(0, 10)) is none
}

test "a stop with no buses left has fewer in the parts that had any" {
  expect kinds([10, 20], [], between(0, 15)) == [:fewer_buses]
  expect kinds([10, 20], [], between(11, 20)) == []
}

test "a part's own first and last buses aren't the day's" {
  expect kinds([0, 10, 20, 30, 40], [0, 11, 20, 29, 40], between(10, 31))
    .all(kind => { kind is :gap | :average_wait })
}

test "a moved end is in each part that holds the old bus, or a moment strictly between" {
  (was, now) = ([10, 30, 50], [20, 30, 40])
  expect measured(:first_bus, was, now, each(between(0, 11), between(19, 20))) == (600, 1200)
  expect measured(:first_bus, was, now, each(between(0, 10), between(20, 60))) is none
  expect measured(:last_bus, was, now, each(between(50, 51), between(0, 41))) == (3000, 2400)
  expect measured(:last_bus, was, now, each(between(51, 60), between(0, 40))) is none
}

test "a last bus that's a second before a part's end leaves moments in it with no bus" {
  expect shortfalls(Times.of([0, 600]), Times.of([0, 59]), between(0, 1)).map(found => found.kind)
    == [:last_bus]
}

test "a part has the gaps that overlap it by more than an end point, whole" {
  (was, now) = ([0, 10, 20, 30, 40, 50, 60], [0, 20, 30, 60])
  expect measured(:gap, was, now, each(between(19, 30), between(1, 2))) == (600, 1200)
  expect measured(:gap, was, now, between(0, 31)) == (600, 1800)
  expect kinds(was, now, each(between(20, 30), between(61, 70))) == []
}

test "a part outside the hours that both have buses can have a gap, but has no average wait" {
  expect kinds([60, 70, 80], [0, 70, 80], between(0, 60)) == [:gap]
}

test "a rider who turns up in a part may wait for a bus that leaves after it" {
  expect measured(:average_wait, [0, 30, 60], [0, 60], between(0, 10)) == (1500, 3300)
}

fn start_of_shown(kind: Kind, period: Period) -> Time? {
  all = shortfalls(at_minutes([0, 10, 20, 30, 40]), at_minutes([0, 20, 40]), period)
  all.first_where(one => one.kind == kind)?.start
}

test "a part shows the gap that adds most waiting within it, and in a tie the earliest" {
  expect start_of_shown(:average_wait, between(1, 30)) == 1200
  expect start_of_shown(:average_wait, between(5, 25)) == 0
  expect start_of_shown(:gap, between(19, 40)) == 0
}

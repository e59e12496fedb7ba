fn at_minutes(minutes: [Int]) -> Times { Times.of(minutes.map(minute => Time(minute * 60))) }

// Returns `better` and `worse` of the shortfall of this kind, in seconds.
fn measured(kind: Kind, better: [Int], worse: [Int]) -> (Int, Int)? {
  found = try shortfalls(at_minutes(better), at_minutes(worse)).first_where(one => one.kind == kind)
  (found.better, found.worse)
}

fn kinds(better: [Int], worse: [Int]) -> List<Kind> {
  shortfalls(at_minutes(better), at_minutes(worse)).map(found => found.kind)
}

test "the same number of buses in fewer hours loses the first and the last" {
  expect measured(:first_bus, [0, 30, 60], [20, 30, 40]) == (0, 1200)
  expect measured(:last_bus, [0, 30, 60], [20, 30, 40]) == (3600, 2400)
}

test "a stop with no buses left says only that" {
  expect kinds([10, 20], []) == [:no_buses] and kinds([], [10, 20]) == [] and kinds([], []) == []
}

test "a long gap elsewhere in the day doesn't hide a new one" {
  expect measured(:gap, [0, 300, 310, 320, 330], [0, 300, 330]) == (600, 1800)
}

test "moving every bus a minute makes no longer gap, even where the service thins out" {
  expect measured(:gap, [10, 20, 30, 90, 150], [9, 19, 29, 89, 149]) is none
}

test "a gap isn't hidden by ending just after the old last bus" {
  expect measured(:gap, [0, 10, 20, 30], [0, 31]) == (600, 1860)
}

test "a last bus that's earlier by half of its gap has only moved, and by more is swallowed" {
  expect measured(:gap, [0, 10, 70], [0, 10, 40, 200]) is none
  expect measured(:gap, [0, 10, 70], [0, 10, 39, 200]) == (3600, 9660)
}

test "half of an odd gap isn't rounded" {
  expect shortfalls(Times.of([100, 105]), Times.of([0, 102, 105])).is_empty()
  expect shortfalls(Times.of([100, 105]), Times.of([0, 103, 105]))
    .has(Shortfall { kind: :gap, better: 5, worse: 103, start: 0, end: 103 })
}

test "a gap can swallow every old bus, but one bus has no gap to compare" {
  expect measured(:gap, [100, 110, 130], [0, 200]) == (1200, 12000)
  expect kinds([100], [0, 200]) == []
}

test "a swallowed bus is ranked with the other gaps by its whole gap, and a tie shows the earlier" {
  expect measured(:gap, [100, 110, 120, 140, 160], [0, 110, 120, 160]) == (600, 6600)
  expect measured(:gap, [100, 110, 120, 140, 160], [90, 110, 120, 160]) == (1200, 2400)
  expect measured(:gap, [100, 110, 120, 140, 160], [80, 110, 120, 160]) == (600, 1800)
}

test "cutting a thin evening service is no gain, and adding one is no loss" {
  expect kinds([0, 10, 20, 200], [0, 10, 20]) == [:last_bus]
  expect kinds([0, 10, 20], [0, 10, 20, 200]) == []
}

test "bunching raises the average wait, and the worst hole is shown" {
  found = shortfalls(at_minutes([0, 10, 20, 30, 40]), at_minutes([0, 12, 20, 21, 40]))
  expect found.has(Shortfall {
    kind: :average_wait,
    better: 300,
    worse: 428,
    start: 1260,
    end: 2400,
  })
}

type Minute = Int where 0 <= it <= 40

// The plain version asks, for a rider in the middle of each minute, which buses are on either side.
data Rider { minute: Int, previous: Int, next: Int }

fn rider_at(minute: Int, buses: [Int]) -> Rider? {
  previous = try buses.filter(bus => bus <= minute).max()
  Rider { minute, previous, next: try buses.filter(bus => bus > minute).min() }
}

test "waits match a plain version" (better: List<Minute>, worse: List<Minute>) {
  var riders = List<(Rider, Rider)>()
  for minute in 0..40 {
    if (rider_at(minute, better), rider_at(minute, worse)) is (some(a), some(b)) {
      riders.push((a, b))
    }
  }

  var averages: (Int, Int)? = none
  if not riders.is_empty() {
    mean_better = F64(riders.sum(((a, _)) => (a.next - a.minute) * 60 - 30)) / F64(riders.size)
    mean_worse = F64(riders.sum(((_, b)) => (b.next - b.minute) * 60 - 30)) / F64(riders.size)
    if mean_worse.round() > mean_better.round() {
      averages = (
        mean_better.round().to_int() else panic("finite"),
        mean_worse.round().to_int() else panic("finite"),
      )
    }
  }

  expect measured(:average_wait, better, worse) == averages

  var gaps = List<(Int, Int)>()
  for next, waiting in riders.group_by(((_, b)) => b.next) {
    length = next - waiting[0].1.previous
    old_gaps = waiting.map(((a, _)) => a).filter_map(rider => {
      old_gap = rider.next - rider.previous
      if 2 * waiting.count(((a, _)) => a.next == rider.next) > old_gap { old_gap } else { none }
    })

    if old_gaps.max() is some(longest) and length > longest {
      gaps.push((longest * 60, length * 60))
    }
  }

  expect measured(:gap, better, worse) == gaps.max_by(((was, now)) => now - was)
}

test "removing any bus shows as a loss" (buses: List<Minute>, removed: Minute) {
  expect not kinds(buses + [removed], buses.filter(bus => bus != removed)).is_empty()
}

test "an average wait that's longer by one second is reported" {
  expect measured(:average_wait, [0, 30, 60], [0, 29, 60]) == (900, 901)
}

// The times at which buses leave a stop, or reach it, on one service day.
import ./clock { Time }
import ./parts { Period }

// Two buses at the same moment are one chance to travel, so each time is here once.
pub type Times { pub readonly all: List<Time> }
  claim every i in 0..@all.size {
    every j in i + 1..@all.size { @all[i] < @all[j] }
  }

pub fn Times.of(moments: [Time]) -> Times {
  claim every moment in moments { result.all.has(moment) }
  claim every moment in result.all { moments.has(moment) }

  var all = moments.sorted()
  all.dedup()
  Times { all }
}

pub proof fn same_members(a: Times, b: Times) {
  require every moment: Time { a.all.has(moment) == b.all.has(moment) }

  claim a == b

  same_members_sorted(a.all, b.all, (x, y) => x < y)
}

pub fn Times.first(self) -> Time? {
  claim (result is none) == @all.is_empty()
  claim if result is some(first) {
    @all.has(first) and every moment in @all { first <= moment }
  }

  @all.first()
}

pub fn Times.last(self) -> Time? {
  claim (result is none) == @all.is_empty()
  claim if result is some(last) {
    @all.has(last) and every moment in @all { moment <= last }
  }

  @all.last()
}

pub fn Times.during(self, period: Period) -> Times {
  claim every moment: Time {
    result.all.has(moment) == (@all.has(moment) and period.holds(moment))
  }

  claim result.all.size == match period {
    :whole_day => @all.size
    :part(part) => @count_between(part.from, part.to)
  }

  Times { all: @all.filter(moment => period.holds(moment)) }
}

pub spec fn Times.count_between(self, from: Int, to: Int) -> Int {
  @all.count(moment => from <= moment < to)
}

fn Times.count_before(self, moment: Int) -> Size {
  claim result <= @all.size
  claim every at in 0..@all.size { (@all[at] < moment) == (at < result) }

  @all.partition_point(each_time => each_time < moment)
}

// The first time that isn't before `ready`.
pub fn Times.next(self, ready: Int) -> Time? {
  claim if result is some(next) { next >= ready and @all.has(next) }
  claim every moment in @all {
    if moment >= ready { result is some(next) and next <= moment }
  }

  @all.get(@count_before(ready))
}

// The last time that's before `moment`.
pub fn Times.previous(self, moment: Int) -> Time? {
  claim if result is some(previous) { previous < moment and @all.has(previous) }
  claim every other in @all {
    if other < moment { result is some(previous) and other <= previous }
  }

  @all.get(@count_before(moment) - 1)
}

// The time that's nearest to `moment`, unless it's beyond `reach`. In a tie it's the earlier one.
pub fn Times.nearest(self, moment: Time, reach: Time?) -> Time? {
  claim if @all.has(moment) { result == moment }
  claim if result is some(found) {
    @all.has(found) and not (reach is some(limit) and (found - moment).abs() > limit)
  }

  claim every other in @all {
    distance = (other - moment).abs()
    if not (reach is some(limit) and distance > limit) {
      result is some(found)
        and ((found - moment).abs() < distance
          or ((found - moment).abs() == distance and found <= other))
    }
  }

  nearest = match (@previous(moment), @next(moment)) {
    (some(before), some(after)) => if moment - before <= after - moment { before } else { after }
    (before, after) => try (before else after)
  }

  if reach is some(limit) and (nearest - moment).abs() > limit { none } else { nearest }
}

// The times from `start` to `end`, and the nearest one outside at each end that has none exactly.
pub fn Times.covering(self, start: Time, end: Time) -> [Time] {
  require start <= end

  @all[max(@count_before(start + 1) - 1, 0)..min(@count_before(end) + 1, @all.size)]
}

// The longest time between two buses, among the gaps of which `start` to `end` covers more than
// half.
pub fn Times.longest_gap(self, start: Time, end: Time) -> Int? {
  require start <= end

  claim every at in 1..@all.size {
    if covers_most(start, end, @all[at - 1], @all[at]) {
      result is some(longest) and @all[at] - @all[at - 1] <= longest
    }
  }

  claim if result is some(longest) {
    any at in 1..@all.size {
      covers_most(start, end, @all[at - 1], @all[at]) and @all[at] - @all[at - 1] == longest
    }
  }

  buses = @covering(start, end)
  var longest = 0
  for at in 1..buses.size {
    length = buses[at] - buses[at - 1]
    covered = min(buses[at], end) - max(buses[at - 1], start)
    if 2 * covered > length { longest = max(longest, length) }
  }

  if longest > 0 { longest } else { none }
}

// Whether more of the gap from `from` to `to` is inside `start` to `end` than is outside.
spec fn covers_most(start: Int, end: Int, from: Int, to: Int) -> Bool {
  outside = max(start - from, 0) + max(to - end, 0)
  to - from - outside > outside
}

// The seconds that riders wait in all, if one turns up in the middle of each second from `start` to
// `end`. It's doubled to keep it whole, and leaves out riders before the first bus or after the
// last.
pub fn Times.doubled_waiting(self, start: Time, end: Time) -> Int {
  require start <= end

  buses = @covering(start, end)
  var total = 0
  for at in 1..buses.size {
    longest = buses[at] - max(buses[at - 1], start)
    shortest = buses[at] - min(buses[at], end)
    total += longest * longest - shortest * shortest
  }

  total
}

// The mean wait of a rider who turns up at random from `start` to `end`, to the nearest second.
pub fn Times.average_wait(self, start: Time, end: Time) -> Int {
  require start < end

  (@doubled_waiting(start, end) + end - start) / (2 * (end - start))
}

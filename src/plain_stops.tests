// A slow, plain version of the comparison at each stop, written from README.md and NOTES.md. It
// shares no code with the program. Times are in minutes, and waits in seconds.
import ./samples { Journey, Stretch }

pub data Choice { stop: Text, route: Text?, direction: Int? = none, is_arrival: Bool = false }

pub fn minutes_of(journeys: [Journey], choice: Choice) -> List<Int> {
  var minutes = Set<Int>()
  for journey in journeys {
    if not journey.service.runs { continue }
    if choice.route is some(route) and journey.route != route { continue }
    if choice.direction is not none and journey.direction != choice.direction { continue }
    for at, halt in journey.halts {
      if halt.stop != choice.stop { continue }
      if choice.is_arrival {
        if halt.drops_off and at != 0 { minutes.add(halt.arrives) }
      } else if halt.picks_up and at != journey.halts.size - 1 {
        minutes.add(halt.departs)
      }
    }
  }

  minutes.keys().sorted()
}

pub type Cut = no_buses | fewer_buses | last_bus | first_bus | gap | average_wait

// `better` and `worse` are in seconds, or count buses. The stretch from `start` to `end` shows it.
pub data Measure { cut: Cut, better: Int, worse: Int, start: Int, end: Int }

pub data Finding { choice: Choice, label: Text, remark: Text = "", measure: Measure }

// With no part, they're the whole day's.
pub fn findings(better: [Journey], worse: [Journey], part: Stretch?) -> List<Finding> {
  samples.stops.flat_map(stop => findings_at(stop, better, worse, part))
}

fn findings_at(stop: Text, better: [Journey], worse: [Journey], part: Stretch?) -> List<Finding> {
  var found = List<Finding>(), leaving = List<Text>()
  for route in samples.routes {
    choice = Choice { stop, route }
    if runs(better, choice) or runs(worse, choice) { leaving.push(route) }

    if is_split(choice, better, worse) {
      for direction in 0..=1 {
        label = "route {route} in direction {direction}"
        found.append(compared(Choice { ..choice, direction }, label, better, worse, part))
      }
    } else {
      found.append(compared(choice, "route {route}", better, worse, part))
    }

    if part is none {
      found.append(lost_arrivals(choice, "route {route}", better, worse))
    }
  }

  if leaving.size < 2 { return found }
  label = "routes {leaving.join(", ")} together"
  fresh = compared(Choice { stop, route: none }, label, better, worse, part).filter(joint => {
    not found.any(one => not one.choice.is_arrival and is_repeat(joint.measure, one.measure))
  })

  found + fresh
}

fn lost_arrivals(
  choice: Choice,
  label: Text,
  better: [Journey],
  worse: [Journey],
) -> List<Finding> {
  lost = compared(Choice { ..choice, is_arrival: true }, label, better, worse, none)
  (was, now) = (minutes_of(better, choice), minutes_of(worse, choice))
  if was.is_empty() {
    return lost.map(one => Finding { ..one, remark: " (drop-off only)" })
  }

  if now.is_empty() { return [] }

  lost
    .filter(one => {
      minutes = one.measure.end - one.measure.start
      match one.measure.cut {
        :last_bus => was[was.size - 1] - now[now.size - 1] < minutes
        :first_bus => now[0] - was[0] < minutes
        else => true
      }
    })
    .map(one => Finding { ..one, remark: " (arrivals)" })
}

fn runs(journeys: [Journey], choice: Choice) -> Bool { not minutes_of(journeys, choice).is_empty() }

fn is_split(choice: Choice, better: [Journey], worse: [Journey]) -> Bool {
  unnumbered = (better + worse).filter(journey => journey.direction is none)
  not runs(unnumbered, choice)
    and [0, 1].all(direction => runs(better + worse, Choice { ..choice, direction }))
}

pub fn can_hide_cuts(route: Text, was: [Journey], now: [Journey]) -> Bool {
  unnumbered = (was + now).filter(journey => journey.direction is none)
  samples.stops.any(stop => {
    choice = Choice { stop, route }
    runs(unnumbered, choice) and [was, now].any(journeys => next_stops(journeys, choice).size > 1)
  })
}

fn next_stops(journeys: [Journey], choice: Choice) -> Set<Text> {
  var stops = Set<Text>()
  for journey in journeys {
    for at in 1..journey.halts.size {
      hop = Journey { ..journey, halts: journey.halts[at - 1..at + 1] }
      if runs([hop], choice) { stops.add(journey.halts[at].stop) }
    }
  }

  stops
}

// An average is of the whole day or part, whichever stretch shows it.
fn is_repeat(joint: Measure, one: Measure) -> Bool {
  match joint.cut {
    :average_wait => joint == Measure { ..one, start: joint.start, end: joint.end }
    :fewer_buses => one.cut == :fewer_buses and one.better - one.worse >= joint.better - joint.worse
    else => joint == one
  }
}

fn compared(
  choice: Choice,
  label: Text,
  better: [Journey],
  worse: [Journey],
  part: Stretch?,
) -> List<Finding> {
  (was, now) = (minutes_of(better, choice), minutes_of(worse, choice))
  found = if part is some(stretch) {
    measures_in(stretch, was, now)
  } else {
    measures(was, now, choice.is_arrival)
  }

  found.map(measure => Finding { choice, label, measure })
}

fn measures_in(part: Stretch, was: [Int], now: [Int]) -> List<Measure> {
  var found = measures(was, now, is_arrival: false).filter(day => {
    day.cut is :first_bus | :last_bus
      and (part.has(day.better / 60) or has_moment_inside(part, day.start, day.end))
  })

  (better, worse) = (was.count(bus => part.has(bus)), now.count(bus => part.has(bus)))
  if worse < better {
    found.push(Measure { cut: :fewer_buses, better, worse, start: part.from, end: part.to })
  }

  if was.is_empty() or now.is_empty() { return found }
  overlapping = gaps_of(now).filter(gap => has_moment_inside(part, gap.start, gap.end))
  if biggest_growth(was, overlapping) is some(gap) { found.push(gap) }

  start = max(part.from, max(was[0], now[0]))
  end = min(part.to, min(was[was.size - 1], now[now.size - 1]))
  if longer_average(was, now, start, end) is some(average) { found.push(average) }

  found
}

// A part that has a minute has the middle of it, which is strictly between `start` and `end`.
fn has_moment_inside(part: Stretch, start: Int, end: Int) -> Bool {
  for minute in start..end {
    if part.has(minute) { return true }
  }

  false
}

fn measures(was: [Int], now: [Int], is_arrival: Bool) -> List<Measure> {
  if was.is_empty() { return [] }
  (first, last) = (was[0], was[was.size - 1])
  if now.is_empty() {
    return [Measure { cut: :no_buses, better: was.size, worse: 0, start: first, end: last }]
  }

  (new_first, new_last) = (now[0], now[now.size - 1])
  var found = List<Measure>()
  if new_last < last { found.push(end_moved(:last_bus, last, new_last)) }
  if new_first > first { found.push(end_moved(:first_bus, first, new_first)) }
  if is_arrival { return found }

  if biggest_growth(was, gaps_of(now)) is some(gap) { found.push(gap) }
  if longer_average(was, now, max(first, new_first), min(last, new_last)) is some(average) {
    found.push(average)
  }

  found
}

fn end_moved(cut: Cut, was: Int, now: Int) -> Measure {
  Measure { cut, better: was * 60, worse: now * 60, start: min(was, now), end: max(was, now) }
}

data Gap { start: Int, end: Int }

fn Gap.seconds(self) -> Int { (@end - @start) * 60 }

fn gaps_of(buses: [Int]) -> List<Gap> {
  List.filled_by(buses.size - 1, at => Gap { start: buses[at], end: buses[at + 1] })
}

// Whether more than half of the other's minutes are in this gap.
fn Gap.covers_most_of(self, other: Gap) -> Bool {
  var lead = 0
  for minute in other.start..other.end {
    lead += if @start <= minute < @end { 1 } else { -1 }
  }

  lead > 0
}

fn biggest_growth(was: [Int], new_gaps: [Gap]) -> Measure? {
  old_gaps = gaps_of(was)
  grown = new_gaps.filter_map(gap => {
    covered = old_gaps.filter(other => gap.covers_most_of(other))
    longest = try covered.map(other => other.seconds()).max()
    if gap.seconds() <= longest { return none }
    Measure { cut: :gap, better: longest, worse: gap.seconds(), start: gap.start, end: gap.end }
  })

  grown.sorted_by(gap => (gap.better - gap.worse, gap.start)).first()
}

// A rider turns up in the middle of each minute from `start` to `end`.
fn total_wait(buses: [Int], start: Int, end: Int) -> Int {
  var seconds = 0
  for minute in start..end {
    next = buses.first_where(bus => bus > minute) else panic("a bus leaves at `end` or later")
    seconds += (next - minute) * 60 - 30
  }

  seconds
}

fn longer_average(was: [Int], now: [Int], start: Int, end: Int) -> Measure? {
  riders = end - start
  if riders <= 0 { return none }
  [better, worse] = [was, now].map(
    buses => (2 * total_wait(buses, start, end) + riders) / (2 * riders)
  ) else {
    panic("there are two")
  }

  if worse <= better { return none }

  worst = gaps_of(now)
    .sorted_by(gap => {
      (from, to) = (max(gap.start, start), min(gap.end, end))
      total_wait(was, from, to) - total_wait(now, from, to)
    })[0]

  Measure { cut: :average_wait, better, worse, start: worst.start, end: worst.end }
}

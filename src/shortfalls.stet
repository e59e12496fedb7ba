// The ways in which one list of departures serves riders worse than another. A loss is a shortfall
// of the new timetable, and a gain is one of the old, so both come from the same rules.
import ./clock { Time }
import ./parts { Period }
import ./times { Times }

pub type Kind = no_buses | fewer_buses | last_bus | first_bus | gap | average_wait

// `better` and `worse` are counts of departures for :no_buses and :fewer_buses, times for :last_bus
// and :first_bus, and otherwise seconds of waiting. The departures from `start` to `end` show the
// difference.
pub data Shortfall { kind: Kind, better: Int, worse: Int, start: Time, end: Time }

pub fn Shortfall.size(self) -> Int { (@better - @worse).abs() }

// Whether these other buses have lost as much: they're all gone, or their first or last bus,
// whichever this is about, has moved the same way by as much or more.
pub fn Shortfall.is_shared_by(self, better: Times, worse: Times) -> Bool {
  claim result == any lost in better.all {
    every left in worse.all {
      @kind is :last_bus | :first_bus and beyond(@kind, lost, left) >= (@better - @worse).abs()
    }
  }

  was = hours_of(better) else return false
  now = hours_of(worse) else return true
  match @kind {
    :last_bus => was.last - now.last >= @size()
    :first_bus => now.first - was.first >= @size()
    else => false
  }
}

// How much nearer `moment` is than `other` to this end of the day.
pub spec fn beyond(end: Kind, moment: Int, other: Int) -> Int {
  if end == :last_bus { moment - other } else { other - moment }
}

// Returns at most one shortfall of each kind. Both lists have the whole day's buses, whatever the
// period, so that a part's edges can't shorten a gap or make a first or last bus.
pub fn shortfalls(better: Times, worse: Times, period: Period = :whole_day) -> List<Shortfall> {
  // A stop that has kept every bus has lost nothing, whatever was added.
  claim if every bus in better.all { worse.all.has(bus) } { result.is_empty() }

  // No bus vanishes unannounced from between two others, however far off they are.
  claim every bus in better.all {
    if period.holds(bus) and is_far_from_all(bus, better.all, worse.all) { not result.is_empty() }
  }

  // Nothing is reported that didn't happen, or that's about another time of day.
  claim every found in result { found.is_true_of(better, worse) and found.belongs_to(period) }

  // And nothing that's due is left out.
  claim every real: Shortfall {
    if real.is_due(better, worse, period) {
      any found in result { found.is_same_as(real) }
    }
  }

  better_hours = hours_of(better) else return []
  lost = [lost_buses(better, worse, period)].filter_map(found => found)
  worse_hours = hours_of(worse) else return lost

  prove every bus in better.all {
    if is_far_from_all(bus, better.all, worse.all)
        and worse_hours.first <= bus <= worse_hours.last {
      is_in_grown_gap(bus, better, worse)
    }
  } by {
    far_bus_leaves_a_longer_gap(bus, better, worse)
  }

  lost
    + longer_waits(better, worse, better_hours.within(worse_hours), period)
    + moved_ends(better_hours, worse_hours, period)
}

// A whole day's count is given only if every bus is gone.
fn lost_buses(better: Times, worse: Times, period: Period) -> Shortfall? {
  claim if every bus in better.all { worse.all.has(bus) } { result is none }
  claim if result is some(found) {
    found.kind is :no_buses | :fewer_buses
      and found.is_true_of(better, worse)
      and found.belongs_to(period)
  }

  claim if worse.all.is_empty() and any bus in better.all { period.holds(bus) } {
    result is not none
  }

  claim every real: Shortfall {
    if real.kind is :no_buses | :fewer_buses and real.is_due(better, worse, period) {
      result is some(found) and found.is_same_as(real)
    }
  }

  (before, after) = (better.during(period), worse.during(period))
  prove if every bus in better.all { worse.all.has(bus) } { before.all.size <= after.all.size } by {
    pigeonhole(before.all, bus => bus, after.all)
  }

  (was, now) = (before.all.size, after.all.size)
  if now >= was { return none }

  match period {
    :part(part) => Shortfall {
      kind: :fewer_buses,
      better: was,
      worse: now,
      start: part.from,
      end: part.to,
    }
    :whole_day => {
      if now > 0 { return none }
      Span { first, last } = try hours_of(better)
      Shortfall { kind: :no_buses, better: was, worse: 0, start: first, end: last }
    }
  }
}

fn moved_ends(better: Span, worse: Span, period: Period) -> List<Shortfall> {
  var found = List<Shortfall>()
  if worse.last < better.last
      and (period.holds(better.last) or period.overlaps(worse.last, better.last)) {
    found.push(Shortfall {
      kind: :last_bus,
      better: better.last,
      worse: worse.last,
      start: worse.last,
      end: better.last,
    })
  }

  // A period that holds the old first bus also holds the moments just after it.
  if worse.first > better.first and period.overlaps(better.first, worse.first) {
    found.push(Shortfall {
      kind: :first_bus,
      better: better.first,
      worse: worse.first,
      start: better.first,
      end: worse.first,
    })
  }

  found
}

// A first or last bus has really moved, and is given with both of its times. A gap is given whole,
// from one bus to the next, beside the longest of which it covers more than half. Of an average
// wait, this only says that it's given as longer, and that a bus is gone.
pub spec fn Shortfall.is_true_of(self, better: Times, worse: Times) -> Bool {
  match @kind {
    :no_buses => worse.all.is_empty() and @worse == 0 and @better == better.all.size and @better > 0
    :fewer_buses => @better == better.count_between(@start, @end)
      and @worse == worse.count_between(@start, @end)
      and @worse < @better
    :last_bus => is_last(@better, better.all) and is_last(@worse, worse.all) and @worse < @better
    :first_bus => is_first(@better, better.all) and is_first(@worse, worse.all) and @worse > @better
    :gap => is_whole_gap(self, better, worse)
    :average_wait => @worse > @better and any bus in better.all { not worse.all.has(bus) }
  }
}

// A part has its own count of buses. It has a first or last bus if it holds the old one, or a
// moment strictly between that and the new one.
pub spec fn Shortfall.belongs_to(self, period: Period) -> Bool {
  :part(part) = period else return @kind != :fewer_buses
  match @kind {
    :no_buses => false
    :fewer_buses => @start == part.from and @end == part.to
    :last_bus | :first_bus =>
      part.from <= @better < part.to or meets(period, min(@better, @worse), max(@better, @worse))
    :gap | :average_wait => meets(period, @start, @end)
  }
}

// Whether the period and the time from `start` to `end` have any length of time in common.
spec fn meets(period: Period, start: Int, end: Int) -> Bool {
  :part(part) = period else return true
  max(start, part.from) < min(end, part.to)
}

// Whether it has to be reported: the loss of every bus, fewer buses in a part, a first or last bus
// that has moved, or the period's gap that has grown most, which in a tie is the earliest.
pub spec fn Shortfall.is_due(self, better: Times, worse: Times, period: Period) -> Bool {
  @kind != :average_wait
    and @is_true_of(better, worse)
    and @belongs_to(period)
    and (@kind != :gap or @is_widest(better, worse, period))
}

spec fn Shortfall.is_widest(self, better: Times, worse: Times, period: Period) -> Bool {
  every at in 1..worse.all.size {
    if meets(period, worse.all[at - 1], worse.all[at]) {
      @outranks(growth(better, worse.all[at - 1], worse.all[at]), worse.all[at - 1])
    }
  }
}

spec fn Shortfall.outranks(self, grown: Int, start: Int) -> Bool {
  grown < @worse - @better or (grown == @worse - @better and @start <= start)
}

pub spec fn Shortfall.is_same_as(self, other: Shortfall) -> Bool {
  @kind == other.kind
    and @better == other.better
    and @worse == other.worse
    and (@kind != :gap or @start == other.start)
}

// What's due when `worse` has no bus as late as `bus`, for :last_bus, or as early, for :first_bus.
pub spec fn cut_at(end: Kind, bus: Time, better: Times, worse: Times) -> Shortfall {
  require better.all.has(bus) and end is :last_bus | :first_bus
  require every other in worse.all {
    if end == :last_bus { other < bus } else { other > bus }
  }

  claim result.is_due(better, worse, :whole_day)
  claim result.kind == :no_buses
    or (result.kind == end
      and if end == :last_bus {
        result.worse < bus <= result.better
      } else {
        result.better <= bus < result.worse
      })

  if worse.all.is_empty() {
    return Shortfall { kind: :no_buses, better: better.all.size, worse: 0, start: bus, end: bus }
  }

  (was, now) = if end == :last_bus { (better.all.size - 1, worse.all.size - 1) } else { (0, 0) }
  Shortfall { kind: end, better: better.all[was], worse: worse.all[now], start: bus, end: bus }
}

spec fn is_first(moment: Int, buses: [Time]) -> Bool {
  (any bus in buses { bus == moment }) and every bus in buses { moment <= bus }
}

spec fn is_last(moment: Int, buses: [Time]) -> Bool {
  (any bus in buses { bus == moment }) and every bus in buses { bus <= moment }
}

// No bus of `worse` is within half of any of `better`'s gaps of `bus`.
spec fn is_far_from_all(bus: Int, better: [Time], worse: [Time]) -> Bool {
  better.size >= 2 and every other in worse {
    every at in 1..better.size { 2 * (other - bus).abs() > better[at] - better[at - 1] }
  }
}

spec fn is_in_grown_gap(bus: Int, better: Times, worse: Times) -> Bool {
  any at in 1..worse.all.size {
    worse.all[at - 1] < bus < worse.all[at] and growth(better, worse.all[at - 1], worse.all[at]) > 0
  }
}

proof fn far_bus_leaves_a_longer_gap(bus: Time, better: Times, worse: Times) {
  require better.all.has(bus) and is_far_from_all(bus, better.all, worse.all)
  require not worse.all.is_empty() and worse.all[0] <= bus <= worse.all[worse.all.size - 1]

  claim is_in_grown_gap(bus, better, worse)

  // The bus lies strictly inside one of the new gaps, which is the one that grew.
  prove any at in 1..worse.all.size { worse.all[at - 1] < bus < worse.all[at] }
}

// A gap that covers most of none of `better`'s isn't compared.
spec fn growth(better: Times, start: Time, end: Time) -> Int {
  if start < end and better.longest_gap(start, end) is some(longest) {
    end - start - longest
  } else {
    0
  }
}

spec fn is_gap_of(buses: [Time], start: Int, end: Int) -> Bool {
  any at in 1..buses.size { buses[at - 1] == start and buses[at] == end }
}

spec fn has_bus_between(buses: [Time], start: Int, end: Int) -> Bool {
  any bus in buses { start < bus < end }
}

spec fn is_whole_gap(found: Shortfall, better: Times, worse: Times) -> Bool {
  is_gap_of(worse.all, found.start, found.end)
    and found.worse == found.end - found.start
    and found.worse - found.better == growth(better, found.start, found.end)
    and found.worse > found.better
}

spec fn has_biggest_growth(all: [Shortfall], better: Times, worse: Times, period: Period) -> Bool {
  every at in 1..worse.all.size {
    grown = growth(better, worse.all[at - 1], worse.all[at])
    if grown > 0 and meets(period, worse.all[at - 1], worse.all[at]) {
      any found in all { found.kind == :gap and found.worse - found.better >= grown }
    }
  }
}

// A quiet time can't hide a cut beside it. Take the old buses that are nearest to the two ends of a
// new gap. If no wait between those two was as long, a longer gap is found, whatever lies beyond.
pub proof fn other_gaps_hide_nothing(
  better: Times,
  worse: Times,
  start: Time,
  end: Time,
  from: Size,
  to: Size,
) {
  require is_gap_of(worse.all, start, end) and from < to < better.all.size
  require is_strictly_nearest(from, start, better.all) and is_strictly_nearest(to, end, better.all)
  require every at in from + 1..=to { better.all[at] - better.all[at - 1] < end - start }

  claim any found in shortfalls(better, worse) { found.kind == :gap }
}

spec fn is_strictly_nearest(position: Int, moment: Int, buses: [Time]) -> Bool {
  0 <= position < buses.size and every at, bus in buses {
    at == position or (buses[position] - moment).abs() < (bus - moment).abs()
  }
}

data Span { first: Time, last: Time }

fn hours_of(buses: Times) -> Span? { Span { first: try buses.first(), last: try buses.last() } }

// Waits are compared only where they reach into the hours that both have buses. Otherwise cutting a
// thin evening service would look like a shorter wait.
fn longer_waits(better: Times, worse: Times, common: Span, period: Period) -> List<Shortfall> {
  claim if every bus in better.all { worse.all.has(bus) } { result.is_empty() }
  claim every found in result { found.is_true_of(better, worse) and found.belongs_to(period) }
  claim every found in result {
    if found.kind == :gap { found.is_widest(better, worse, period) }
  }

  claim every real: Shortfall {
    if common.first < common.last and real.kind == :gap and real.is_due(better, worse, period) {
      any found in result { found.is_same_as(real) }
    }
  }

  // This is no rule of its own, but a step that the proof of `other_gaps_hide_nothing` needs.
  claim if common.first < common.last { has_biggest_growth(result, better, worse, period) }

  holes = holes_in(worse, better, period)
  if holes.is_empty() or common.first >= common.last { return [] }

  widest = widest_gap(better, holes)
  prove every at in 1..worse.all.size {
    grown = growth(better, worse.all[at - 1], worse.all[at])
    if grown > 0 {
      has_bus_between(better.all, worse.all[at - 1], worse.all[at])
    }
  }

  [widest, longer_average(better, worse, holes, common.during(period))].filter_map(found => found)
}

// The gaps between two of `worse`'s buses in which `better` has one. Each overlaps the period, and
// is given whole.
fn holes_in(worse: Times, better: Times, period: Period) -> List<Span> {
  claim if every bus in better.all { worse.all.has(bus) } { result.is_empty() }
  claim every hole in result {
    is_gap_of(worse.all, hole.first, hole.last)
      and has_bus_between(better.all, hole.first, hole.last)
      and meets(period, hole.first, hole.last)
  }

  claim every at in 1..worse.all.size {
    if has_bus_between(better.all, worse.all[at - 1], worse.all[at])
        and meets(period, worse.all[at - 1], worse.all[at]) {
      result.has(Span { first: worse.all[at - 1], last: worse.all[at] })
    }
  }

  claim is_in_order(result)

  var holes = List<Span>()
  for at in 1..worse.all.size {
    gap = Span { first: worse.all[at - 1], last: worse.all[at] }
    if not period.overlaps(gap.first, gap.last) { continue }
    if better.next(gap.first + 1) is some(bus) and bus < gap.last { holes.push(gap) }
  }

  holes
}

spec fn is_in_order(spans: [Span]) -> Bool {
  every i in 0..spans.size {
    every j in i + 1..spans.size { spans[i].first < spans[j].first }
  }
}

fn Span.within(self, other: Span) -> Span {
  Span { first: max(@first, other.first), last: min(@last, other.last) }
}

fn Span.during(self, period: Period) -> Span {
  :part(part) = period else return self
  @within(Span { first: part.from, last: part.to })
}

// The hole that has grown the most, or in a tie the earliest.
fn widest_gap(better: Times, holes: [Span]) -> Shortfall? {
  proved require every hole in holes { has_bus_between(better.all, hole.first, hole.last) }
  proved require is_in_order(holes)

  claim if result is some(found) {
    any hole in holes { longer_gap(better, hole) == found }
  }

  claim every hole in holes {
    grown = growth(better, hole.first, hole.last)
    if grown > 0 { result is some(found) and found.outranks(grown, hole.first) }
  }

  var widest: Shortfall? = none
  for done, hole in holes {
    invariant if widest is some(found) {
      any other in holes[..done] { longer_gap(better, other) == found }
    }

    // No hole so far beats `widest`. They come in order, so keeping it in a tie keeps the earliest.
    invariant every other in holes[..done] {
      grown = growth(better, other.first, other.last)
      if grown > 0 { widest is some(found) and found.outranks(grown, other.first) }
    }

    gap = longer_gap(better, hole) else continue
    if widest is none or (widest is some(found) and gap.size() > found.size()) { widest = gap }
  }

  widest
}

// A hole is measured against the longest gap of which it covers more than half. So a quiet time
// beside it can't hide it, and moving every bus a minute makes no hole. It's measured whole, so a
// token bus outside `better`'s hours can't hide any of it.
fn longer_gap(better: Times, hole: Span) -> Shortfall? {
  proved require has_bus_between(better.all, hole.first, hole.last)

  claim (result is none) == (growth(better, hole.first, hole.last) <= 0)
  claim if result is some(found) {
    found.kind == :gap
      and found.start == hole.first
      and found.end == hole.last
      and found.worse == hole.last - hole.first
      and found.worse - found.better == growth(better, hole.first, hole.last)
  }

  (longest, length) = (try better.longest_gap(hole.first, hole.last), hole.last - hole.first)
  if length <= longest { return none }
  Shortfall { kind: :gap, better: longest, worse: length, start: hole.first, end: hole.last }
}

// It's for riders who turn up in `hours`. The hole that adds most to their waiting is the one
// that's shown, or in a tie the earliest.
fn longer_average(better: Times, worse: Times, holes: [Span], hours: Span) -> Shortfall? {
  if hours.first >= hours.last { return none }

  better_wait = better.average_wait(hours.first, hours.last)
  worse_wait = worse.average_wait(hours.first, hours.last)
  if worse_wait <= better_wait { return none }

  worst = try holes.max_by(hole => {
    Span { first, last } = hole.within(hours)
    worse.doubled_waiting(first, last) - better.doubled_waiting(first, last)
  })

  Shortfall {
    kind: :average_wait,
    better: better_wait,
    worse: worse_wait,
    start: worst.first,
    end: worst.last,
  }
}

// Writes the comparison of two service days for people to read. The terms that its claims use are
// in report_rules.stet.
part report_rules

import printf
import zone
import ./clock { Time, duration_text, time_text }
import ./connections { Attempt, Setback }
import ./parts { Part, Period }
import ./renames { Rename }
import ./service_day { ServiceDay }
import ./shortfalls { Kind, Shortfall }
import ./stop_changes { Basis, StopChange, keeps_every_bus }
import ./timetable { Stop }
import ./transfers { Transfer }
import ./warnings

pub type Top = Int where it >= 1

// `top` is the number of entries under each heading. Without `each_stop`, the stops at which the
// same buses change in the same way share an entry.
pub data Layout { top: Top, each_stop: Bool }

table Side | title: Str | broken_heading: Str  | slower_heading: Str {
  loss     | "LOSSES"   | "Broken connections" | "Longer transfer waits"
  gain     | "GAINS"    | "New connections"    | "Shorter transfer waits"
}

// Takes something of the better timetable's and of the worse one's, and returns the old one's
// first.
fn Side.old_and_new<T>(self, take better: T, take worse: T) -> (T, T) {
  if self == :loss { (better, worse) } else { (worse, better) }
}

table heading(kind: Kind, side: Side) -> Str {
  :no_buses     | :loss => "No buses left"
  :no_buses     | :gain => "Newly served"
  :fewer_buses  | :loss => "Fewer buses"
  :fewer_buses  | :gain => "More buses"
  :last_bus     | :loss => "Earlier last buses"
  :last_bus     | :gain => "Later last buses"
  :first_bus    | :loss => "Later first buses"
  :first_bus    | :gain => "Earlier first buses"
  :gap          | :loss => "Longer gaps between buses"
  :gap          | :gain => "Shorter gaps between buses"
  :average_wait | :loss => "Longer average waits"
  :average_wait | :gain => "Shorter average waits"
}

table remark_on(basis: Basis) -> Str {
  :departures => ""
  :drop_offs  => " (drop-off only)"
  :arrivals   => " (arrivals)"
}

// A part's text follows the day's, or an earlier part's.
pub fn write(
  old_day: ServiceDay,
  new_day: ServiceDay,
  named: [Transfer],
  layout: Layout,
  period: Period = :whole_day,
  renamed: [Rename] = [],
) -> Text {
  claim every line in findings(:loss, old_day, new_day, named, layout, period) {
    result.contains(printed(line))
  }

  claim every line in findings(:gain, new_day, old_day, named, layout, period) {
    result.contains(printed(line))
  }

  claim if keeps_every_bus(old_day, new_day) and keeps_every_bus(new_day, old_day) {
    result.ends_with(printed(no_changes))
  }

  var lines = match period {
    :whole_day => top_of_day(old_day, new_day, renamed)
    :part(part) => top_of_part(part)
  }

  for transfer in named {
    lines.push(transfer_summary(transfer, old_day, new_day, period))
  }

  losses = findings(:loss, old_day, new_day, named, layout, period)
  gains = findings(:gain, new_day, old_day, named, layout, period)
  if losses.is_empty() and gains.is_empty() {
    lines.append(["", no_changes])
  } else {
    lines.append(titled(:loss, losses) + titled(:gain, gains))
  }

  page_of(lines)
}

fn top_of_day(old_day: ServiceDay, new_day: ServiceDay, renamed: [Rename]) -> List<Text> {
  var lines: List<Text> = ["Old: {day_summary(old_day)}", "New: {day_summary(new_day)}"]
  for rename in renamed {
    lines.push("Renamed: route {rename.old_name} is now {rename.new_name}")
  }

  for warning in warnings.find(old_day, new_day) { lines.push("Warning: {warning}") }
  lines
}

fn top_of_part(part: Part) -> List<Text> {
  ["", "-".repeat(40), "", "Part: {part.name}, {time_text(part.from)} to {time_text(part.to)}"]
}

pub const no_changes = "No changes."

fn page_of(lines: [Text]) -> Text {
  claim every line in lines { result.contains(printed(line)) }
  claim if lines.last() is some(line) { result.ends_with(printed(line)) }

  var page = ""
  for line in lines { page.add(printed(line)) }

  page
}

// Names come from someone else's files, and mustn't be able to forge a line or steer a terminal.
pub fn printed(line: Str) -> Text { "{printf.replace_control_chars(line)}\n" }

fn day_summary(day: ServiceDay) -> Text {
  "{zone.format("%A %F", day.date.start_of_day())}, {day.trip_count.with_noun("trip")}"
}

fn titled(side: Side, take lines: List<Text>) -> List<Text> {
  claim has_all(result, old lines)

  if lines.is_empty() { ["", "{side.title}: none"] } else { ["", "{side.title}"] + lines }
}

fn findings(
  side: Side,
  better: ServiceDay,
  worse: ServiceDay,
  named: [Transfer],
  layout: Layout,
  period: Period,
) -> List<Text> {
  claim has_all(result, stop_sections(side, stop_changes.find(better, worse, period), layout))
  claim every is_broken: Bool {
    has_all(
      result,
      transfer_section(side, setbacks_at(named, better, worse, period), layout.top, is_broken),
    )
  }

  claim if keeps_every_bus(better, worse) and keeps_every_bus(worse, better) { result.is_empty() }

  found = setbacks_at(named, better, worse, period)
  transfer_section(side, found, layout.top, is_broken: true)
    + transfer_section(side, found, layout.top, is_broken: false)
    + stop_sections(side, stop_changes.find(better, worse, period), layout)
}

fn stop_sections(side: Side, changes: [StopChange], layout: Layout) -> List<Text> {
  proved require stop_changes.is_ranked(changes)

  claim result.is_empty() == changes.is_empty()
  claim every change in changes { accounts_for(result, side, change, changes, layout) }

  var lines = List<Text>()
  for done, kind in Kind.all {
    invariant lines.is_empty() == every change in changes { Int(change.shortfall.kind) >= done }
    invariant every change in changes {
      if Int(change.shortfall.kind) < done { accounts_for(lines, side, change, changes, layout) }
    }

    spec before = lines
    own = stop_section(side, kind, changes, layout)
    lines.extend(own)
    prove every change in changes {
      if Int(change.shortfall.kind) <= done { accounts_for(lines, side, change, changes, layout) }
    } by {
      stays_accounted_for(
        if change.shortfall.kind == kind { own } else { before },
        lines,
        side,
        change,
        changes,
        layout,
      )
    }
  }

  lines
}

fn stop_section(side: Side, kind: Kind, changes: [StopChange], layout: Layout) -> List<Text> {
  proved require stop_changes.is_ranked(changes)

  claim result.is_empty() == every change in changes { change.shortfall.kind != kind }
  claim every change in changes {
    if change.shortfall.kind == kind { accounts_for(result, side, change, changes, layout) }
  }

  groups = grouped(changes, kind, layout.each_stop)
  section(heading(kind, side), groups.map(group => stop_entry(side, group)), layout.top)
}

fn grouped(changes: [StopChange], kind: Kind, each_stop: Bool) -> List<List<StopChange>> {
  proved require stop_changes.is_ranked(changes)

  claim is_grouping(result, changes, kind, each_stop)

  chosen = changes.filter(change => change.shortfall.kind == kind)
  by_key = chosen.group_by(change => group_key(change, each_stop))
  proof sum_by_groups(chosen, change => group_key(change, each_stop), by_key, _ => 1)
  proof filter_keeps_rank(changes, change => change.shortfall.kind == kind)
  prove every key, group in by_key { stop_changes.is_ranked(group) } by {
    filter_keeps_rank(chosen, change => group_key(change, each_stop) == key)
  }

  groups = by_key.values()
  prove groups.sum(group => group.size) == chosen.size
  prove every change in chosen {
    any group in groups { group.has(change) }
  }

  prove every group in groups {
    not group.is_empty() and every change in group {
      changes.has(change)
        and change.shortfall.kind == kind
        and change.label == group[0].label
        and (change.basis == :arrivals) == (group[0].basis == :arrivals)
        and change.size() <= group[0].size()
        and (not each_stop or change.stop.id == group[0].stop.id)
    }
  }

  groups.sorted_by(group => -group[0].shortfall.size())
}

fn group_key(change: StopChange, each_stop: Bool) -> (Text, Bool, Text) {
  (change.label, change.basis == :arrivals, if each_stop { change.stop.id } else { "" })
}

fn section(title: Str, entries: [List<Text>], top: Top) -> List<Text> {
  claim result.is_empty() == entries.is_empty()
  claim every rank, entry in entries {
    if rank < top {
      has_all(result, entry)
    } else {
      result.has(entries_left_out(entries.size - top))
    }
  }

  if entries.is_empty() { return [] }

  var lines: List<Text> = ["", title]
  for entry in entries.first_items(top) { lines.extend(entry) }
  if entries.size > top { lines.push(entries_left_out(entries.size - top)) }

  lines
}

fn entries_left_out(count: Int) -> Text { "  {left_out(count)}" }

fn left_out(count: Int) -> Text { "... and {count} more, which --top can show" }

// Shows the group's first change, which is its biggest.
fn stop_entry(side: Side, group: [StopChange]) -> List<Text> {
  // A first or last bus is printed with its old time first, whether it's a loss or a gain.
  claim if group[0].shortfall is Shortfall { kind: :first_bus | :last_bus, better, worse, .. } {
    result[0].ends_with(
      if side == :loss {
        was_and_now(Time(better), Time(worse))
      } else {
        was_and_now(Time(worse), Time(better))
      }
    )
  }

  // The group's other changes are counted.
  claim if group.size > 1 {
    any line in result { line.starts_with(also_at(group.size - 1)) }
  }

  change = group[0]
  kind = change.shortfall.kind
  (was, now) = side.old_and_new(change.shortfall.better, change.shortfall.worse)
  measure = match kind {
    :no_buses => bus_counts(was, now)
    :fewer_buses => count_change(was, now)
    :last_bus | :first_bus => time_change(was, now)
    :gap | :average_wait => wait_change(was, now)
  }

  (old_times, new_times) = side.old_and_new(change.better_times[..], change.worse_times[..])
  var lines: List<Text> = [
    "  {stop_text(change.stop)}, {change.label}{remark_on(change.basis)}: {measure}",
    "    old: {times_text(old_times)}",
    "    new: {times_text(new_times)}",
  ]
  if group.size > 1 { lines.push(other_stops(group[1..])) }
  lines
}

fn count_change(was: Int, now: Int) -> Text {
  way = if now < was { "fewer" } else { "more" }
  "{(now - was).abs()} {way}, {bus_counts(was, now)}"
}

fn bus_counts(was: Int, now: Int) -> Text { "was {was.with_noun("bus", "buses")}, now {now}" }

fn time_change(was: Time, now: Time) -> Text {
  way = if now < was { "earlier" } else { "later" }
  "{duration_text((now - was).abs())} {way}, {was_and_now(was, now)}"
}

fn was_and_now(was: Time, now: Time) -> Text { "was {time_text(was)}, now {time_text(now)}" }

fn wait_change(was: Int, now: Int) -> Text {
  way = if now < was { "shorter" } else { "longer" }
  "{duration_text((now - was).abs())} {way}, was {duration_text(was)}, now {duration_text(now)}"
}

fn other_stops(changes: [StopChange]) -> Text {
  names = changes.first_items(3).map(change => stop_text(change.stop)).join(", ")
  rest = if changes.size > 3 { ", ..." } else { "" }
  "{also_at(changes.size)}{names}{rest}"
}

fn also_at(count: Int) -> Text {
  "    also, by as much or less, at {count.with_noun("other stop")}: "
}

fn stop_text(stop: Stop) -> Text {
  if stop.name.is_empty() { "Stop {stop.id}" } else { "{stop.name} [{stop.id}]" }
}

fn times_text(moments: [Time]) -> Text {
  written = moments.map(moment => time_text(moment))
  if written.is_empty() { return "none" }
  if written.size <= 12 { return written.join(" ") }
  "{written.first_items(5).join(" ")} ({written.size - 10} more) {written.last_items(5).join(" ")}"
}

fn transfer_summary(
  transfer: Transfer,
  old_day: ServiceDay,
  new_day: ServiceDay,
  period: Period,
) -> Text {
  terms = transfer.terms
  was = share_connected(transfer, old_day, period)
  now = share_connected(transfer, new_day, period)
  limits = "walk {duration_text(terms.walk)}, wait up to {duration_text(terms.max_wait)}"
  "Transfer: {transfer.name} ({limits}): {was} arrivals connected, now {now}"
}

fn share_connected(transfer: Transfer, day: ServiceDay, period: Period) -> Text {
  offer = transfer.offer(day).arriving_during(period)
  "{offer.connection_count(transfer.terms)} of {offer.arrivals.all.size}"
}

data TransferSetbacks { name: Text, setbacks: List<Setback> }

fn setbacks_at(
  named: [Transfer],
  better: ServiceDay,
  worse: ServiceDay,
  period: Period,
) -> List<TransferSetbacks> {
  claim result.size == named.size
  claim every at, transfer in named {
    result[at].name == transfer.name
      and result[at].setbacks == transfer.setbacks_during(period, better, worse)
  }

  claim if keeps_every_bus(better, worse) and keeps_every_bus(worse, better) {
    every transfer in result { transfer.setbacks.is_empty() }
  }

  named.map(transfer => TransferSetbacks {
    name: transfer.name,
    setbacks: transfer.setbacks_during(period, better, worse),
  })
}

// One transfer's setbacks of one kind. Entries with a greater `weight` are shown first.
data TransferEntry { name: Text, weight: Int, setbacks: List<Setback> }

// Lists the broken connections, or else the slower ones.
fn transfer_section(
  side: Side,
  found: [TransferSetbacks],
  top: Top,
  is_broken: Bool,
) -> List<Text> {
  claim result.is_empty() == every transfer in found { transfer.count(is_broken) == 0 }
  claim every transfer in found {
    if transfer.count(is_broken) > 0 {
      accounts_for_transfer(result, side, is_broken, transfer, found, top)
    }
  }

  entries = found
    .filter(transfer => transfer.setbacks.any(setback => (setback.harm == :broken) == is_broken))
    .map(transfer => if is_broken { broken_entry(transfer) } else { slower_entry(transfer) })
    .sorted_by(entry => -entry.weight)
  prove entries.size == found.count(transfer => transfer.count(is_broken) > 0)
  prove every transfer in found {
    if transfer.count(is_broken) > 0 {
      any entry in entries { entry.is_for(transfer, is_broken) }
    }
  }

  title = if is_broken { side.broken_heading } else { side.slower_heading }
  section(title, entries.map(entry => transfer_entry(side, entry, top)), top)
}

fn broken_entry(transfer: TransferSetbacks) -> TransferEntry {
  claim result.is_for(transfer, is_broken: true)

  lost = transfer.setbacks
    .filter(setback => setback.harm == :broken)
    .sorted_by(setback => not is_stranded(setback))
  TransferEntry { name: transfer.name, weight: lost.size, setbacks: lost }
}

fn slower_entry(transfer: TransferSetbacks) -> TransferEntry {
  claim result.is_for(transfer, is_broken: false)

  delayed = transfer.setbacks
    .filter(setback => setback.harm is :slower(_))
    .sorted_by(setback => -extra_wait(setback))
  TransferEntry { name: transfer.name, weight: extra_wait(delayed[0]), setbacks: delayed }
}

// Whether the rider still arrives, and has no onward bus.
fn is_stranded(setback: Setback) -> Bool {
  setback.worse is some(attempt) and attempt.leaves is none
}

fn extra_wait(setback: Setback) -> Int {
  :slower(seconds) = setback.harm else panic("only a slower connection has an extra wait")
  seconds
}

fn transfer_entry(side: Side, entry: TransferEntry, top: Top) -> List<Text> {
  claim every rank, setback in entry.setbacks {
    if rank < top {
      has_all(result, setback_lines(side, setback))
    } else {
      result.has(setbacks_left_out(entry.setbacks.size - top))
    }
  }

  var lines: List<Text> = ["  {entry.name}: {entry.setbacks.size.with_noun("connection")}"]
  lines.append(entry.setbacks.first_items(top).flat_map(setback => setback_lines(side, setback)))
  if entry.setbacks.size > top { lines.push(setbacks_left_out(entry.setbacks.size - top)) }
  lines
}

fn setbacks_left_out(count: Int) -> Text { "    {left_out(count)}" }

fn setback_lines(side: Side, setback: Setback) -> List<Text> {
  (was, now) = side.old_and_new(attempt_text(setback.better), worse_attempt_text(setback))
  ["    old: {was}", "    new: {now}"]
}

fn attempt_text(attempt: Attempt, remark: Str = "") -> Text {
  outcome = if (attempt.leaves, attempt.wait()) is (some(leaves), some(wait)) {
    "leave {time_text(leaves)} after waiting {duration_text(wait)}"
  } else {
    "no onward bus"
  }

  "arrive {time_text(attempt.arrives)}, {remark}{outcome}"
}

fn worse_attempt_text(setback: Setback) -> Text {
  attempt = setback.worse else {
    reach = duration_text(setback.better.terms.max_wait)
    return "no bus arrives within {reach} of {time_text(setback.better.arrives)}"
  }

  // A bus that left long before explains nothing, unless it was the day's last.
  if attempt.missed is some(bus)
      and (attempt.leaves is none or attempt.arrives - bus <= attempt.terms.max_wait) {
    return attempt_text(attempt, "too late for {time_text(bus)}, ")
  }

  attempt_text(attempt)
}

// Writes the comparison of two service days for people to read.
import printf
import zone
import ./clock { Time, duration_text, time_text }
import ./connections { Attempt, Setback }
import ./service_day { ServiceDay }
import ./shortfalls { Kind }
import ./stop_changes { StopChange }
import ./timetable { Stop }
import ./transfers { Transfer }

pub type Top = Int where it >= 1

// `top` is the number of entries under each heading. Without `each_stop`, the stops at which the
// same buses change in the same way share an entry.
pub data Layout { top: Top, each_stop: Bool }

table Side | title: Str | broken_heading: Str  | slower_heading: Str {
  loss     | "LOSSES"   | "Broken connections" | "Longer transfer waits"
  gain     | "GAINS"    | "New connections"    | "Shorter transfer waits"
}

// Takes something of the better timetable's and of the worse one's, and returns the old one's
// first.
fn Side.old_and_new<T>(self, take better: T, take worse: T) -> (T, T) {
  if self == :loss { (better, worse) } else { (worse, better) }
}

table heading(kind: Kind, side: Side) -> Str {
  :no_buses     | :loss => "No buses left"
  :no_buses     | :gain => "Newly served"
  :last_bus     | :loss => "Earlier last buses"
  :last_bus     | :gain => "Later last buses"
  :first_bus    | :loss => "Later first buses"
  :first_bus    | :gain => "Earlier first buses"
  :gap          | :loss => "Longer gaps between buses"
  :gap          | :gain => "Shorter gaps between buses"
  :average_wait | :loss => "Longer average waits"
  :average_wait | :gain => "Shorter average waits"
}

pub fn write(old_day: ServiceDay, new_day: ServiceDay, named: [Transfer], layout: Layout) -> Text {
  var lines: List<Text> = ["Old: {day_summary(old_day)}", "New: {day_summary(new_day)}"]
  for transfer in named { lines.push(transfer_summary(transfer, old_day, new_day)) }

  losses = transfer_sections(:loss, old_day, new_day, named, layout.top)
    + stop_sections(:loss, old_day, new_day, layout)
  gains = transfer_sections(:gain, new_day, old_day, named, layout.top)
    + stop_sections(:gain, new_day, old_day, layout)
  if losses.is_empty() and gains.is_empty() {
    lines.append(["", "No changes."])
  } else {
    lines.append(titled(:loss, losses) + titled(:gain, gains))
  }

  // Names come from someone else's files, and mustn't be able to forge a line or steer a terminal.
  lines.map(line => "{printf.replace_control_chars(line)}\n").join("")
}

fn day_summary(day: ServiceDay) -> Text {
  "{zone.format("%A %F", day.date.start_of_day())}, {day.trip_count.with_noun("trip")}"
}

fn titled(side: Side, take lines: List<Text>) -> List<Text> {
  if lines.is_empty() { ["", "{side.title}: none"] } else { ["", "{side.title}"] + lines }
}

fn stop_sections(side: Side, better: ServiceDay, worse: ServiceDay, layout: Layout) -> List<Text> {
  changes = stop_changes.find(better, worse)
  var lines = List<Text>()
  for kind in Kind.all {
    groups = changes
      .filter(change => change.shortfall.kind == kind)
      .group_by(change => (change.label, if layout.each_stop { change.stop.id } else { "" }))
    entries = groups.map((_, group) => stop_entry(side, group))
    lines.append(section(heading(kind, side), entries, layout.top))
  }

  lines
}

fn section(title: Str, entries: [List<Text>], top: Top) -> List<Text> {
  if entries.is_empty() { return [] }

  var lines: List<Text> = ["", title]
  for entry in entries.first_items(top) { lines.extend(entry) }
  if entries.size > top { lines.push("  {left_out(entries.size - top)}") }

  lines
}

fn left_out(count: Int) -> Text { "... and {count} more, which --top can show" }

// Shows the group's first change, which is its biggest.
fn stop_entry(side: Side, group: [StopChange]) -> List<Text> {
  change = group[0]
  kind = change.shortfall.kind
  (was, now) = side.old_and_new(change.shortfall.better, change.shortfall.worse)
  measure = match kind {
    :no_buses => "was {was.with_noun("bus", "buses")}, now {now}"
    :last_bus | :first_bus => time_change(was, now)
    :gap | :average_wait => wait_change(was, now)
  }

  (old_times, new_times) = side.old_and_new(change.better_times[..], change.worse_times[..])
  remark = if change.is_drop_off { " (drop-off only)" } else { "" }
  var lines: List<Text> = [
    "  {stop_text(change.stop)}, {change.label}{remark}: {measure}",
    "    old: {times_text(old_times)}",
    "    new: {times_text(new_times)}",
  ]
  if group.size > 1 { lines.push("    {other_stops(group[1..])}") }
  lines
}

fn time_change(was: Time, now: Time) -> Text {
  way = if now < was { "earlier" } else { "later" }
  "{duration_text((now - was).abs())} {way}, was {time_text(was)}, now {time_text(now)}"
}

fn wait_change(was: Int, now: Int) -> Text {
  way = if now < was { "shorter" } else { "longer" }
  "{duration_text((now - was).abs())} {way}, was {duration_text(was)}, now {duration_text(now)}"
}

fn other_stops(changes: [StopChange]) -> Text {
  names = changes.first_items(3).map(change => stop_text(change.stop)).join(", ")
  rest = if changes.size > 3 { ", ..." } else { "" }
  "also, by as much or less, at {changes.size.with_noun("other stop")}: {names}{rest}"
}

fn stop_text(stop: Stop) -> Text {
  if stop.name.is_empty() { "Stop {stop.id}" } else { "{stop.name} [{stop.id}]" }
}

fn times_text(moments: [Time]) -> Text {
  written = moments.map(moment => time_text(moment))
  if written.is_empty() { return "none" }
  if written.size <= 12 { return written.join(" ") }
  "{written.first_items(5).join(" ")} ({written.size - 10} more) {written.last_items(5).join(" ")}"
}

fn transfer_summary(transfer: Transfer, old_day: ServiceDay, new_day: ServiceDay) -> Text {
  terms = transfer.terms
  (was, now) = (share_connected(transfer, old_day), share_connected(transfer, new_day))
  limits = "walk {duration_text(terms.walk)}, wait up to {duration_text(terms.max_wait)}"
  "Transfer: {transfer.name} ({limits}): {was} arrivals connected, now {now}"
}

fn share_connected(transfer: Transfer, day: ServiceDay) -> Text {
  offer = transfer.offer(day)
  "{offer.connection_count(transfer.terms)} of {offer.arrivals.all.size}"
}

// One transfer's setbacks of one kind. Entries with a greater `weight` are shown first.
data TransferEntry { name: Text, weight: Int, setbacks: List<Setback> }

fn transfer_sections(
  side: Side,
  better: ServiceDay,
  worse: ServiceDay,
  named: [Transfer],
  top: Top,
) -> List<Text> {
  var broken = List<TransferEntry>(), slower = List<TransferEntry>()
  for transfer in named {
    all = connections.setbacks(transfer.offer(better), transfer.offer(worse), transfer.terms)
    lost =
      all.filter(setback => setback.harm == :broken).sorted_by(setback => not is_stranded(setback))
    if not lost.is_empty() {
      broken.push(TransferEntry { name: transfer.name, weight: lost.size, setbacks: lost })
    }

    delayed =
      all.filter(setback => setback.harm is :slower(_)).sorted_by(setback => -extra_wait(setback))
    if delayed.first() is some(worst) {
      slower.push(TransferEntry {
        name: transfer.name,
        weight: extra_wait(worst),
        setbacks: delayed,
      })
    }
  }

  section(side.broken_heading, transfer_entries(side, broken, top), top)
    + section(side.slower_heading, transfer_entries(side, slower, top), top)
}

fn is_stranded(setback: Setback) -> Bool {
  setback.worse is some(attempt) and attempt.leaves is none
}

fn extra_wait(setback: Setback) -> Int {
  :slower(seconds) = setback.harm else panic("only a slower connection has an extra wait")
  seconds
}

fn transfer_entries(side: Side, entries: [TransferEntry], top: Top) -> List<List<Text>> {
  entries.sorted_by(entry => -entry.weight).map(entry => {
    var lines: List<Text> = ["  {entry.name}: {entry.setbacks.size.with_noun("connection")}"]
    for setback in entry.setbacks.first_items(top) {
      (was, now) = side.old_and_new(attempt_text(setback.better), worse_attempt_text(setback))
      lines.append(["    old: {was}", "    new: {now}"])
    }

    if entry.setbacks.size > top { lines.push("    {left_out(entry.setbacks.size - top)}") }
    lines
  })
}

fn attempt_text(attempt: Attempt, remark: Str = "") -> Text {
  outcome = if (attempt.leaves, attempt.wait()) is (some(leaves), some(wait)) {
    "leave {time_text(leaves)} after waiting {duration_text(wait)}"
  } else {
    "no onward bus"
  }

  "arrive {time_text(attempt.arrives)}, {remark}{outcome}"
}

fn worse_attempt_text(setback: Setback) -> Text {
  attempt = setback.worse else {
    reach = duration_text(setback.better.terms.max_wait)
    return "no bus arrives within {reach} of {time_text(setback.better.arrives)}"
  }

  // A bus that left long before explains nothing, unless it was the day's last.
  if attempt.missed is some(bus)
      and (attempt.leaves is none or attempt.arrives - bus <= attempt.terms.max_wait) {
    return attempt_text(attempt, "too late for {time_text(bus)}, ")
  }

  attempt_text(attempt)
}

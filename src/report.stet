// Writes the comparison of two service days for people to read.
import printf
import zone
import ./clock { Time, duration_text, time_text }
import ./service_day { ServiceDay }
import ./shortfalls { Kind }
import ./stop_changes { StopChange }
import ./timetable { Stop }

pub type Top = Int where it >= 1

// `top` is the number of entries under each heading. Without `each_stop`, the stops at which the
// same buses change in the same way share an entry.
pub data Layout { top: Top, each_stop: Bool }

table Side | title: Str {
  loss     | "LOSSES"
  gain     | "GAINS"
}

// Takes something of the better timetable's and of the worse one's, and returns the old one's
// first.
fn Side.old_and_new<T>(self, take better: T, take worse: T) -> (T, T) {
  if self == :loss { (better, worse) } else { (worse, better) }
}

table heading(kind: Kind, side: Side) -> Str {
  :no_buses     | :loss => "No buses left"
  :no_buses     | :gain => "Newly served"
  :last_bus     | :loss => "Earlier last buses"
  :last_bus     | :gain => "Later last buses"
  :first_bus    | :loss => "Later first buses"
  :first_bus    | :gain => "Earlier first buses"
  :gap          | :loss => "Longer gaps between buses"
  :gap          | :gain => "Shorter gaps between buses"
  :average_wait | :loss => "Longer average waits"
  :average_wait | :gain => "Shorter average waits"
}

pub fn write(old_day: ServiceDay, new_day: ServiceDay, layout: Layout) -> Text {
  var lines: List<Text> = ["Old: {day_summary(old_day)}", "New: {day_summary(new_day)}"]
  losses = side_lines(:loss, old_day, new_day, layout)
  gains = side_lines(:gain, new_day, old_day, layout)
  if losses.is_empty() and gains.is_empty() {
    lines.append(["", "No changes."])
  } else {
    lines.append(titled(:loss, losses) + titled(:gain, gains))
  }

  // Names come from someone else's files, and mustn't be able to forge a line or steer a terminal.
  lines.map(line => "{printf.replace_control_chars(line)}\n").join("")
}

fn day_summary(day: ServiceDay) -> Text {
  "{zone.format("%A %F", day.date.start_of_day())}, {day.trip_count.with_noun("trip")}"
}

fn titled(side: Side, take lines: List<Text>) -> List<Text> {
  if lines.is_empty() { ["", "{side.title}: none"] } else { ["", "{side.title}"] + lines }
}

fn side_lines(side: Side, better: ServiceDay, worse: ServiceDay, layout: Layout) -> List<Text> {
  changes = stop_changes.find(better, worse)
  var lines = List<Text>()
  for kind in Kind.all {
    groups = changes
      .filter(change => change.shortfall.kind == kind)
      .group_by(change => (change.buses, if layout.each_stop { change.stop.id } else { "" }))
    entries = groups.map((_, group) => stop_entry(side, group))
    lines.append(section(heading(kind, side), entries, layout.top))
  }

  lines
}

fn section(title: Str, entries: [List<Text>], top: Top) -> List<Text> {
  if entries.is_empty() { return [] }

  var lines: List<Text> = ["", title]
  for entry in entries.first_items(top) { lines.extend(entry) }
  if entries.size > top {
    lines.push("  ... and {entries.size - top} more, which --top can show")
  }

  lines
}

// Shows the group's first change, which is its biggest.
fn stop_entry(side: Side, group: [StopChange]) -> List<Text> {
  change = group[0]
  kind = change.shortfall.kind
  (was, now) = side.old_and_new(change.shortfall.better, change.shortfall.worse)
  measure = match kind {
    :no_buses => "was {was.with_noun("departure")}, now {now}"
    :last_bus | :first_bus => "{duration_text(change.shortfall.size())} {if now < was { "earlier" } else { "later" }}, was {time_text(was)}, now {time_text(now)}"
    :gap | :average_wait => wait_change(was, now)
  }

  (old_times, new_times) =
    side.old_and_new(change.better_departures[..], change.worse_departures[..])
  var lines: List<Text> = [
    "  {stop_text(change.stop)}, {change.buses}: {measure}",
    "    old: {times_text(old_times)}",
    "    new: {times_text(new_times)}",
  ]
  if group.size > 1 { lines.push("    {other_stops(group[1..])}") }
  lines
}

fn wait_change(was: Int, now: Int) -> Text {
  way = if now < was { "shorter" } else { "longer" }
  "{duration_text((now - was).abs())} {way}, was {duration_text(was)}, now {duration_text(now)}"
}

fn other_stops(changes: [StopChange]) -> Text {
  names = changes.first_items(3).map(change => stop_text(change.stop)).join(", ")
  rest = if changes.size > 3 { ", ..." } else { "" }
  "also, by as much or less, at {changes.size.with_noun("other stop")}: {names}{rest}"
}

fn stop_text(stop: Stop) -> Text {
  if stop.name.is_empty() { "Stop {stop.id}" } else { "{stop.name} [{stop.id}]" }
}

fn times_text(moments: [Time]) -> Text {
  written = moments.map(moment => time_text(moment))
  if written.is_empty() { return "none" }
  if written.size <= 12 { return written.join(" ") }
  "{written.first_items(5).join(" ")} ({written.size - 10} more) {written.last_items(5).join(" ")}"
}

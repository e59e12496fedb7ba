// Writes the report from the plain versions' findings. It shares only the way in which a time or a
// duration is spelled with the program.
import ./clock { Time, duration_text, time_text }
import ./plain_directions
import ./plain_stops { Cut, Finding, Measure, minutes_of }
import ./plain_transfers { Change, Ride, Upset }
import ./samples { Journey, Pair, Stretch }

// The parts are named P0, P1 and so on. In `pair`, every route has kept its name.
pub data Request {
  pair: Pair,
  changes: List<Change>,
  parts: List<Stretch>,
  new_names: Map<Text, Text>,
  top: Int,
  each_stop: Bool,
}

pub fn Request.report(self) -> Text {
  (was, now) = (@pair.old_journeys, @pair.new_journeys)
  var text = "Old: Monday 2027-01-11, {timed(was)}\nNew: Monday 2027-01-11, {timed(now)}\n"
  for route, name in @new_names { text.add("Renamed: route {route} is now {name}\n") }
  for (version, journeys) in [("old", was), ("new", now)] {
    empty = journeys.count(journey => journey.service.runs and journey.halts.is_empty())
    if empty > 0 {
      text.add("Warning: the {version} timetable has {trips(empty)} with no stop times\n")
    }
  }

  unsure = samples.routes.filter(route => plain_stops.can_hide_cuts(route, was, now))
  if not unsure.is_empty() {
    noun = if unsure.size > 1 { "routes" } else { "route" }
    text.add("Warning: a missing direction_id can hide cuts on {noun} {unsure.join(", ")}\n")
  }

  matched = plain_directions.matched(@pair)
  text.add(@comparison(matched, none))
  for number, part in @parts {
    text.add("\n----------------------------------------\n\n")
    text.add("Part: P{number}, {at(part.from)} to {at(part.to)}\n{@comparison(matched, part)}")
  }

  text
}

fn Request.comparison(self, matched: Pair, part: Stretch?) -> Text {
  (was, now) = (matched.old_journeys, matched.new_journeys)
  var text = ""
  for change in @changes {
    text.add("Transfer: {change.name} (walk {span(change.walk)}, ")
    text.add("wait up to {span(change.max_wait)}): {share(change, was, part)} arrivals connected, ")
    text.add("now {share(change, now, part)}\n")
  }

  losses = @sections(View { is_loss: true, better: was, worse: now, part })
  gains = @sections(View { is_loss: false, better: now, worse: was, part })
  if losses == "" and gains == "" { return "{text}\nNo changes.\n" }
  for (title, body) in [("LOSSES", losses), ("GAINS", gains)] {
    text.add(if body == "" { "\n{title}: none\n" } else { "\n{title}\n{body}" })
  }

  text
}

data View { is_loss: Bool, better: List<Journey>, worse: List<Journey>, part: Stretch? }

fn View.pick(self, if_loss: Text, if_gain: Text) -> Text {
  if @is_loss { if_loss } else { if_gain }
}

fn View.old_and_new(self, better: Text, worse: Text) -> Text {
  "    old: {@pick(better, worse)}\n    new: {@pick(worse, better)}\n"
}

fn Request.sections(self, view: View) -> Text {
  findings = plain_stops.findings(view.better, view.worse, view.part)
  sections = [
    (view.pick("Broken connections", "New connections"), @transfer_entries(view, is_broken: true)),
    (
      view.pick("Longer transfer waits", "Shorter transfer waits"),
      @transfer_entries(view, is_broken: false),
    ),
    (view.pick("No buses left", "Newly served"), @stop_entries(view, findings, :no_buses)),
    (view.pick("Fewer buses", "More buses"), @stop_entries(view, findings, :fewer_buses)),
    (view.pick("Earlier last buses", "Later last buses"), @stop_entries(view, findings, :last_bus)),
    (
      view.pick("Later first buses", "Earlier first buses"),
      @stop_entries(view, findings, :first_bus),
    ),
    ("{view.pick("Longer", "Shorter")} gaps between buses", @stop_entries(view, findings, :gap)),
    (
      "{view.pick("Longer", "Shorter")} average waits",
      @stop_entries(view, findings, :average_wait),
    ),
  ]

  sections
    .filter(((_, entries)) => not entries.is_empty())
    .map(((title, entries)) => "\n{title}\n{@shortened(entries, "  ")}")
    .join("")
}

fn Request.shortened(self, entries: [Text], indent: Str) -> Text {
  if entries.size <= @top { return entries.join("") }
  "{entries[..@top].join("")}{indent}... and {entries.size - @top} more, which --top can show\n"
}

fn Request.stop_entries(self, view: View, findings: [Finding], cut: Cut) -> List<Text> {
  var left = findings.filter(finding => finding.measure.cut == cut).sorted_by(finding => {
    (-size_of(finding), finding.choice.is_arrival, finding.label[..], finding.choice.stop[..])
  })

  var entries = List<Text>()
  while not left.is_empty() {
    biggest = left.remove(0)
    others = left.filter(other => {
      not @each_stop
        and other.label == biggest.label
        and (other.remark == " (arrivals)") == (biggest.remark == " (arrivals)")
    })

    left.retain(other => not others.has(other))
    entries.push(stop_entry(view, biggest) + also(others))
  }

  entries
}

fn size_of(finding: Finding) -> Int { (finding.measure.better - finding.measure.worse).abs() }

fn stop_entry(view: View, finding: Finding) -> Text {
  measure = finding.measure
  was = if view.is_loss { measure.better } else { measure.worse }
  now = if view.is_loss { measure.worse } else { measure.better }
  size = duration_text(size_of(finding))
  summary = match measure.cut {
    :no_buses => "was {was} {if was == 1 { "bus" } else { "buses" }}, now {now}"
    :fewer_buses => "{size_of(finding)} {view.pick("fewer", "more")}, "
      + "was {was} {if was == 1 { "bus" } else { "buses" }}, now {now}"
    :last_bus | :first_bus =>
      "{size} {if now > was { "later" } else { "earlier" }}, was {at(was / 60)}, now {at(now / 60)}"
    :gap | :average_wait =>
      "{size} {view.pick("longer", "shorter")}, was {duration_text(was)}, now {duration_text(now)}"
  }

  "  {place(finding.choice.stop)}, {finding.label}{finding.remark}: {summary}\n"
    + view.old_and_new(evidence(view.better, finding), evidence(view.worse, finding))
}

// The buses in the stretch that shows the change, and the nearest outside an end that has none.
// Fewer buses are shown by just those that were counted.
fn evidence(journeys: [Journey], finding: Finding) -> Text {
  buses = minutes_of(journeys, finding.choice)
  from = buses.filter(bus => bus <= finding.measure.start).max() else Int.min_value()
  to = buses.filter(bus => bus >= finding.measure.end).min() else Int.max_value()
  shown = buses
    .filter(bus => {
      Measure { cut, start, end, .. } = finding.measure
      if cut == :fewer_buses { start <= bus < end } else { from <= bus <= to }
    })
    .map(bus => at(bus))
  match shown.size {
    0 => "none"
    1..=12 => shown.join(" ")
    else => "{shown[..5].join(" ")} ({shown.size - 10} more) {shown[shown.size - 5..].join(" ")}"
  }
}

fn also(others: [Finding]) -> Text {
  if others.is_empty() { return "" }
  var names = others.map(other => place(other.choice.stop))
  if names.size > 3 { names = names[..3] + ["..."] }
  stops = if others.size == 1 { "stop" } else { "stops" }
  "    also, by as much or less, at {others.size} other {stops}: {names.join(", ")}\n"
}

pub fn place(id: Str) -> Text {
  name = samples.stop_name(id)
  if name == "" { "Stop {id}" } else { "{name} [{id}]" }
}

fn Request.transfer_entries(self, view: View, is_broken: Bool) -> List<Text> {
  var entries = List<(Int, Text)>()
  for change in @changes {
    upsets = change.upsets(view.better, view.worse)
      .filter(upset => arrives_in(view.part, upset.was))
      .filter(upset => (upset.extra_wait is none) == is_broken)
      .sorted_by(upset => (not is_stranded(upset), -(upset.extra_wait else 0), upset.was.arrives))
    worst = upsets.first() else continue
    shown = upsets.map(upset => view.old_and_new(ride_text(upset.was, ""), outcome(upset, change)))
    title = "  {change.name}: {upsets.size} connection{if upsets.size == 1 { "" } else { "s" }}\n"
    entries.push((worst.extra_wait else upsets.size, title + @shortened(shown, "    ")))
  }

  entries.sorted_by(((weight, _)) => -weight).map(((_, text)) => text)
}

fn is_stranded(upset: Upset) -> Bool { upset.now is some(ride) and ride.leaves is none }

fn outcome(upset: Upset, change: Change) -> Text {
  ride =
    upset.now else return "no bus arrives within {span(change.max_wait)} of {at(upset.was.arrives)}"
  bus = ride.missed else return ride_text(ride, "")
  explains = is_stranded(upset) or bus >= ride.arrives - change.max_wait
  ride_text(ride, if explains { "too late for {at(bus)}, " } else { "" })
}

fn ride_text(ride: Ride, remark: Str) -> Text {
  start = "arrive {at(ride.arrives)}, {remark}"
  (some(leaves), some(wait)) = (ride.leaves, ride.wait) else return "{start}no onward bus"
  "{start}leave {at(leaves)} after waiting {span(wait)}"
}

fn timed(journeys: [Journey]) -> Text {
  trips(journeys.count(journey => journey.service.runs and not journey.halts.is_empty()))
}

fn trips(count: Int) -> Text {
  if count == 1 { "1 trip" } else { "{count} trips" }
}

fn arrives_in(part: Stretch?, ride: Ride) -> Bool {
  part.map(stretch => stretch.has(ride.arrives)) else true
}

fn share(change: Change, journeys: [Journey], part: Stretch?) -> Text {
  rides = change.rides(journeys).filter(ride => arrives_in(part, ride))
  "{rides.count(ride => ride.connects)} of {rides.size}"
}

fn at(minute: Int) -> Text { time_text(Time(minute * 60)) }

fn span(minutes: Int) -> Text { duration_text(minutes * 60) }

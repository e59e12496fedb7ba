// Tries the rules of NOTES.md on generated timetables, and compares the program with a plain
// version.
import random
import ./calendar { DayPair }
import ./clock { Time }
import ./connections { Attempt }
import ./directions
import ./feeds { hours_and_minutes, january }
import ./gtfs { Files }
import ./plain_report
import ./plain_stops { Choice }
import ./plain_transfers { Change, Ride }
import ./samples { Journey, Stretch, files_of }
import ./transfer_file { Feeds }

fn day_of(journeys: [Journey]) -> ServiceDay {
  ServiceDay.of(gtfs.parse(files_of(journeys)), january(11))
}

fn period_of(stretch: Stretch) -> Period {
  :part(parts.Part { name: "P", from: Time(stretch.from * 60), to: Time(stretch.to * 60) })
}

fn changes_found(better: [Journey], worse: [Journey], period: Period = :whole_day) -> List<Text> {
  stop_changes.find(day_of(better), day_of(worse), period).map(change => {
    found = change.shortfall
    "{change.stop.id}, {change.label}, {change.basis.name}: {found.kind.name} "
      + "{found.better} {found.worse} from {found.start / 60} to {found.end / 60}"
  })
}

fn changes_expected(better: [Journey], worse: [Journey], part: Stretch? = none) -> List<Text> {
  plain_stops.findings(better, worse, part).map(finding => {
    found = finding.measure
    basis = match finding.remark {
      "" => "departures"
      " (arrivals)" => "arrivals"
      else => "drop_offs"
    }

    "{finding.choice.stop}, {finding.label}, {basis}: {found.cut.name} "
      + "{found.better} {found.worse} from {found.start} to {found.end}"
  })
}

test "every change at every stop matches a plain version" {
  set_time_limit(120s)
  var seen = ""
  for seed in 0..300 {
    var rng = random.new(u64(seed))
    pair = samples.draw_pair(edit rng)
    found = changes_found(pair.old_journeys, pair.new_journeys)
    expect (seed, found.sorted())
      == (seed, changes_expected(pair.old_journeys, pair.new_journeys).sorted())
    seen.add(found.join("\n"))
  }

  // The samples have to reach every kind of change, for every choice of buses. Only a part has
  // fewer buses.
  for kind in Kind.all.filter(kind => kind != :fewer_buses) {
    for label in ["route 5", "direction 0", "direction 1", "together"] {
      expect seen.contains("{label}, departures: {kind.name}")
    }

    for basis in ["drop_offs", "arrivals"] {
      expect seen.contains("{basis}: {kind.name}") == (kind is not (:gap | :average_wait))
    }
  }
}

test "every change in a part of the day matches a plain version" {
  set_time_limit(120s)
  var seen = ""
  for seed in 0..300 {
    var rng = random.new(u64(seed))
    pair = samples.draw_pair(edit rng)
    for _ in 0..3 {
      part = samples.draw_stretch(pair, edit rng)
      found = changes_found(pair.old_journeys, pair.new_journeys, period_of(part))
      expect (seed, found.sorted())
        == (seed, changes_expected(pair.old_journeys, pair.new_journeys, part).sorted())
      seen.add(found.join("\n"))
    }
  }

  for kind in Kind.all {
    for label in ["route 5", "direction 0", "direction 1", "together"] {
      expect seen.contains("{label}, departures: {kind.name}") == (kind != :no_buses)
    }
  }
}

fn ride_of(attempt: Attempt) -> Ride {
  Ride {
    arrives: attempt.arrives / 60,
    leaves: attempt.leaves.map(seconds => seconds / 60),
    missed: attempt.missed.map(seconds => seconds / 60),
    wait: attempt.wait().map(seconds => seconds / 60),
    connects: attempt.connects(),
  }
}

test "a transfer's buses, and what becomes of its riders, match a plain version" {
  set_time_limit(120s)
  var seen = List<plain_transfers.Upset>()
  for seed in 0..300 {
    var rng = random.new(u64(seed))
    pair = samples.draw_pair(edit rng)
    journeys = pair.old_journeys + pair.new_journeys
    changes = ["T", "U", "V"].filter_map(name => plain_transfers.draw(name, journeys, edit rng))
    old_timetable = gtfs.parse(files_of(pair.old_journeys))
    new_timetable = gtfs.parse(files_of(pair.new_journeys))
    named = transfer_file.parse("t.csv", plain_transfers.file_of(changes), Feeds {
      old_timetable,
      new_timetable,
    })

    (old_day, new_day) = (day_of(pair.old_journeys), day_of(pair.new_journeys))
    for at, change in changes {
      found = named[at].setbacks(old_day, new_day).map(setback => plain_transfers.Upset {
        was: ride_of(setback.better),
        now: setback.worse.map(attempt => ride_of(attempt)),
        extra_wait: if setback.harm is :slower(seconds) { seconds / 60 } else { none },
      })

      expect (seed, found) == (seed, change.upsets(pair.old_journeys, pair.new_journeys))
      seen.extend(found)
    }
  }

  // The samples have to reach each way in which a connection gets worse.
  expect seen.any(upset => upset.now is none) and seen.any(upset => upset.extra_wait is not none)
  expect seen.any(upset => upset.now is some(ride) and ride.leaves is none)
  expect seen.any(upset => upset.now?.leaves is not none and upset.extra_wait is none)
}

test "a transfer is accepted just when it has a bus to get off and a bus to get on" {
  set_time_limit(120s)
  var seen = Set<(Bool, Bool)>()
  for seed in 0..100 {
    var rng = random.new(u64(seed))
    pair = samples.draw_pair(edit rng)
    journeys = pair.old_journeys + pair.new_journeys
    old_timetable = gtfs.parse(files_of(pair.old_journeys))
    new_timetable = gtfs.parse(files_of(pair.new_journeys))
    feeds = Feeds { old_timetable, new_timetable }
    onward = plain_transfers.legs_of(journeys, is_arrival: false)

    for from in plain_transfers.legs_of(journeys, is_arrival: true) {
      to = onward[rng.below(onward.size)]
      file = plain_transfers.file_of([Change { name: "T", from, to, walk: 0, max_wait: 15 }])
      named = transfer_file.parse("t.csv", file, feeds) catch _ { [] }
      has_buses = (plain_transfers.has_bus(from, journeys), plain_transfers.has_bus(to, journeys))
      expect (seed, named.size == 1) == (seed, has_buses == (true, true))
      seen.add(has_buses)
    }
  }

  expect seen.size == 4
}

// The report with every entry shown, once directions are matched.
fn monday_report(
  old_files: Files,
  new_files: Files,
  period: Period = :whole_day,
  changes: [Change] = [],
) -> Text {
  old_timetable = gtfs.parse(old_files)
  new_timetable = gtfs.parse(new_files)
  day = DayPair { old_date: january(11), new_date: january(11) }
  matched = directions.match_on(day, old_timetable, new_timetable)
  feeds = Feeds { old_timetable, new_timetable }
  report.write(
    ServiceDay.of(old_timetable, day.old_date),
    ServiceDay.of(new_timetable, day.new_date, matched.numbering),
    transfer_file.parse("t.csv", plain_transfers.file_of(changes), feeds),
    Layout { top: 1000, each_stop: true },
    period,
  )
}

fn with_rows_reversed(text: Str) -> Text {
  lines = text.lines()
  "{lines[0]}\n{lines[1..].reversed().join("\n")}"
}

test "identical timetables show no changes, however their trips are numbered" (
  seed: u64,
  first_trip_id: u8,
) {
  set_time_limit(120s)
  var rng = random.new(seed)
  journeys = samples.draw_pair(edit rng).old_journeys
  changes = ["T", "U"].filter_map(name => plain_transfers.draw(name, journeys, edit rng))

  var renumbered = files_of(journeys.reversed(), first_trip_id: first_trip_id)
  renumbered.stop_times = with_rows_reversed(renumbered.stop_times)
  renumbered.stops = with_rows_reversed(renumbered.stops)
  expect monday_report(files_of(journeys), renumbered, :whole_day, changes)
    .ends_with("\nNo changes.\n")
}

test "adding trips is never a loss at a stop, and removing them is never a gain" (seed: u64) {
  set_time_limit(120s)
  var rng = random.new(seed)
  (kept, extra) = samples.draw_kept_and_extra(edit rng)
  (fewer, more) = (files_of(kept), files_of(extra + kept))
  expect not monday_report(fewer, more).contains("\nLOSSES\n")
  expect not monday_report(more, fewer).contains("\nGAINS\n")
}

test "in any part, identical timetables show no changes, and adding trips is no loss at a stop" (
  seed: u64,
) {
  set_time_limit(120s)
  var rng = random.new(seed)
  (kept, extra) = samples.draw_kept_and_extra(edit rng)
  pair = samples.Pair { old_journeys: kept, new_journeys: extra }
  period = period_of(samples.draw_stretch(pair, edit rng))
  (fewer, more) = (files_of(kept), files_of(extra + kept))
  expect monday_report(fewer, files_of(kept.reversed()), period).ends_with("\nNo changes.\n")
  expect not monday_report(fewer, more, period).contains("\nLOSSES\n")
  expect not monday_report(more, fewer, period).contains("\nGAINS\n")
}

// A route with no directions has one last bus at each stop.
fn without_directions(journeys: [Journey], route: Str) -> List<Journey> {
  journeys.map(journey => {
    if journey.route == route { Journey { ..journey, direction: none } } else { journey }
  })
}

test "an earlier last bus is reported, whatever else runs" (seed: u64) {
  set_time_limit(120s)
  var rng = random.new(seed)
  pair = samples.draw_pair(edit rng)
  for route in samples.routes {
    old_journeys = without_directions(pair.old_journeys, route)
    new_journeys = without_directions(pair.new_journeys, route)
    text = monday_report(files_of(old_journeys), files_of(new_journeys))
    section = text.split_text("\n\n").first_where(part => part.starts_with("Earlier last buses"))

    for stop in samples.stops {
      start = "  {plain_report.place(stop)}, route {route}:"
      entry = (section else "").lines().first_where(line => line.starts_with(start))
      old_last = plain_stops.minutes_of(old_journeys, Choice { stop, route }).last()
      new_last = plain_stops.minutes_of(new_journeys, Choice { stop, route }).last()
      if (old_last, new_last) is (some(was), some(now)) and now < was {
        expect entry is some(line)
          and line.ends_with("was {hours_and_minutes(was)}, now {hours_and_minutes(now)}")
      } else {
        expect entry is none
      }
    }
  }
}

// Compares the program with a plain version, on generated timetables.
import random
import ./clock { Time }
import ./connections { Attempt }
import ./feeds { january }
import ./plain_stops
import ./plain_transfers { Change, Ride }
import ./samples { Journey, Stretch }

fn day_of(journeys: [Journey]) -> ServiceDay {
  ServiceDay.of(Timetable.parse(samples.files_of(journeys)), january(11))
}

fn period_of(stretch: Stretch) -> Period {
  :part(parts.Part { name: "P", from: Time(stretch.from * 60), to: Time(stretch.to * 60) })
}

fn changes_found(better: [Journey], worse: [Journey], period: Period = :whole_day) -> List<Text> {
  stop_changes.find(day_of(better), day_of(worse), period).map(change => {
    found = change.shortfall
    "{change.stop.id}, {change.label}, {change.basis.name}: {found.kind.name} "
      + "{found.better} {found.worse} from {found.start / 60} to {found.end / 60}"
  })
}

fn changes_expected(better: [Journey], worse: [Journey], part: Stretch? = none) -> List<Text> {
  plain_stops.findings(better, worse, part).map(finding => {
    found = finding.measure
    basis = match finding.remark {
      "" => "departures"
      " (arrivals)" => "arrivals"
      else => "drop_offs"
    }

    "{finding.choice.stop}, {finding.label}, {basis}: {found.cut.name} "
      + "{found.better} {found.worse} from {found.start} to {found.end}"
  })
}

test "every change at every stop matches a plain version" {
  set_time_limit(120s)
  var seen = ""
  for seed in 0..300 {
    var rng = random.new(u64(seed))
    pair = samples.draw_pair(edit rng)
    found = changes_found(pair.old_journeys, pair.new_journeys)
    expect (seed, found.sorted())
      == (seed, changes_expected(pair.old_journeys, pair.new_journeys).sorted())
    seen.add(found.join("\n"))
  }

  // The samples have to reach every kind of change, for every choice of buses. Only a part has
  // fewer buses.
  for kind in Kind.all.filter(kind => kind != :fewer_buses) {
    for label in ["route 5", "direction 0", "direction 1", "together"] {
      expect seen.contains("{label}, departures: {kind.name}")
    }

    for basis in ["drop_offs", "arrivals"] {
      expect seen.contains("{basis}: {kind.name}") == (kind is not (:gap | :average_wait))
    }
  }
}

test "every change in a part of the day matches a plain version" {
  set_time_limit(120s)
  var seen = ""
  for seed in 0..300 {
    var rng = random.new(u64(seed))
    pair = samples.draw_pair(edit rng)
    for _ in 0..3 {
      part = samples.draw_stretch(pair, edit rng)
      found = changes_found(pair.old_journeys, pair.new_journeys, period_of(part))
      expect (seed, found.sorted())
        == (seed, changes_expected(pair.old_journeys, pair.new_journeys, part).sorted())
      seen.add(found.join("\n"))
    }
  }

  for kind in Kind.all {
    for label in ["route 5", "direction 0", "direction 1", "together"] {
      expect seen.contains("{label}, departures: {kind.name}") == (kind != :no_buses)
    }
  }
}

fn ride_of(attempt: Attempt) -> Ride {
  Ride {
    arrives: attempt.arrives / 60,
    leaves: attempt.leaves.map(seconds => seconds / 60),
    missed: attempt.missed.map(seconds => seconds / 60),
    wait: attempt.wait().map(seconds => seconds / 60),
    connects: attempt.connects(),
  }
}

test "a transfer's buses, and what becomes of its riders, match a plain version" {
  set_time_limit(120s)
  var seen = List<plain_transfers.Upset>()
  for seed in 0..300 {
    var rng = random.new(u64(seed))
    pair = samples.draw_pair(edit rng)
    journeys = pair.old_journeys + pair.new_journeys
    changes = ["T", "U", "V"].filter_map(name => plain_transfers.draw(name, journeys, edit rng))
    old_timetable = Timetable.parse(samples.files_of(pair.old_journeys))
    new_timetable = Timetable.parse(samples.files_of(pair.new_journeys))
    named = transfers.parse("t.csv", plain_transfers.file_of(changes), transfers.Feeds {
      old_timetable,
      new_timetable,
    })

    (old_day, new_day) = (day_of(pair.old_journeys), day_of(pair.new_journeys))
    for at, change in changes {
      found = named[at].setbacks(old_day, new_day).map(setback => plain_transfers.Upset {
        was: ride_of(setback.better),
        now: setback.worse.map(attempt => ride_of(attempt)),
        extra_wait: if setback.harm is :slower(seconds) { seconds / 60 } else { none },
      })

      expect (seed, found) == (seed, change.upsets(pair.old_journeys, pair.new_journeys))
      seen.extend(found)
    }
  }

  // The samples have to reach each way in which a connection gets worse.
  expect seen.any(upset => upset.now is none) and seen.any(upset => upset.extra_wait is not none)
  expect seen.any(upset => upset.now is some(ride) and ride.leaves is none)
  expect seen.any(upset => upset.now?.leaves is not none and upset.extra_wait is none)
}

test "a transfer is accepted just when it has a bus to get off and a bus to get on" {
  set_time_limit(120s)
  var seen = Set<(Bool, Bool)>()
  for seed in 0..100 {
    var rng = random.new(u64(seed))
    pair = samples.draw_pair(edit rng)
    journeys = pair.old_journeys + pair.new_journeys
    old_timetable = Timetable.parse(samples.files_of(pair.old_journeys))
    new_timetable = Timetable.parse(samples.files_of(pair.new_journeys))
    feeds = transfers.Feeds { old_timetable, new_timetable }
    onward = plain_transfers.legs_of(journeys, is_arrival: false)

    for from in plain_transfers.legs_of(journeys, is_arrival: true) {
      to = onward[rng.below(onward.size)]
      file = plain_transfers.file_of([Change { name: "T", from, to, walk: 0, max_wait: 15 }])
      named = transfers.parse("t.csv", file, feeds) catch _ { [] }
      has_buses = (plain_transfers.has_bus(from, journeys), plain_transfers.has_bus(to, journeys))
      expect (seed, named.size == 1) == (seed, has_buses == (true, true))
      seen.add(has_buses)
    }
  }

  expect seen.size == 4
}

// Compares the program with a plain version, on generated timetables.
import random
import ./feeds { january }
import ./plain_stops
import ./samples { Journey }

fn day_of(journeys: [Journey]) -> ServiceDay {
  ServiceDay.of(Timetable.parse(samples.files_of(journeys)), january(11))
}

fn changes_found(better: [Journey], worse: [Journey]) -> List<Text> {
  stop_changes.find(day_of(better), day_of(worse)).map(change => {
    found = change.shortfall
    "{change.stop.id}, {change.label}, drop-off {change.is_drop_off}: {found.kind.name} "
      + "{found.better} {found.worse} from {found.start / 60} to {found.end / 60}"
  })
}

fn changes_expected(better: [Journey], worse: [Journey]) -> List<Text> {
  plain_stops.findings(better, worse).map(finding => {
    found = finding.measure
    "{finding.choice.stop}, {finding.label}, drop-off {finding.choice.is_arrival}: {found.cut.name} "
      + "{found.better} {found.worse} from {found.start} to {found.end}"
  })
}

test "every change at every stop matches a plain version" {
  set_time_limit(120s)
  var seen = ""
  for seed in 0..300 {
    var rng = random.new(u64(seed))
    pair = samples.draw_pair(edit rng)
    found = changes_found(pair.old_journeys, pair.new_journeys)
    expect (seed, found.sorted())
      == (seed, changes_expected(pair.old_journeys, pair.new_journeys).sorted())
    seen.add(found.join("\n"))
  }

  // The samples have to reach every kind of change, for every choice of buses.
  for kind in Kind.all {
    for label in ["route 5", "direction 0", "direction 1", "together"] {
      expect seen.contains("{label}, drop-off false: {kind.name}")
    }

    expect seen.contains("drop-off true: {kind.name}") == (kind is not (:gap | :average_wait))
  }
}

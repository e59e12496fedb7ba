// Compares all that the command prints with a plain version, on generated timetables.
import random { Rng }
import server/scenarios { CommandResult, run_command, write_file }
import ../feeds { hours_and_minutes }
import ../main { rename_options, with_draws, write_journeys }
import ../plain_directions
import ../plain_renames { has_unchanged_route }
import ../plain_report { Request }
import ../plain_transfers
import ../samples

fn expect_plain_report(edit rng: Rng, with_renames: Bool = false) {
  var pair = samples.draw_pair(edit rng)
  if with_renames and rng.below(10) == 0 { pair = samples.with_routes_alike(pair) }
  matched = plain_directions.matched(pair)
  journeys = matched.old_journeys + matched.new_journeys
  names = ["T", "U", "V", "W"].first_items(rng.below(5))
  changes = names.filter_map(name => plain_transfers.draw(name, journeys, edit rng))
  (top, each_stop) = ([1, 2, 5, 1000][rng.below(4)], rng.below(2) == 0)

  new_names = if with_renames { samples.draw_new_names(pair, edit rng) } else { Map<Text, Text>() }
  write_journeys(pair.old_journeys, pair.new_journeys, new_names)
  write_file("t.csv", plain_transfers.file_of(changes))
  var command = "old new --day 2027-01-11 --transfers t.csv{rename_options(new_names)}"
  stretches = List.filled_by(rng.below(4), _ => samples.draw_stretch(pair, edit rng))
  for at, part in stretches {
    command.add(" --part P{at}={hours_and_minutes(part.from)}-{hours_and_minutes(part.to)}")
  }

  if top != 5 { command.add(" --top {top}") }
  if each_stop { command.add(" --each-stop") }

  result = run_command(command)
  if has_unchanged_route(pair, new_names) {
    expect result.exit_code == 1 and result.stderr.contains("is unchanged")
  } else {
    stdout = Request { pair, changes, parts: stretches, new_names, top, each_stop }.report()
    expect result == CommandResult { stdout }
  }
}

test "the whole report matches a plain version's" (first_seed: u32) with scenarios {
  set_time_limit(120s)
  with_draws(first_seed, 5, (edit rng) => expect_plain_report(edit rng))
}

test "renamed routes get the report that they'd have had if they had kept their names" (
  first_seed: u32,
) with scenarios {
  set_time_limit(120s)
  with_draws(first_seed, 3, (edit rng) => expect_plain_report(edit rng, with_renames: true))
}

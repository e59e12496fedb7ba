// The command with --renamed.
import server/scenarios { CommandResult, run_command, write_file }
import ../feeds { ash_to_birch, feed, seasonal_feed }
import ../main {
  expect_report, refused, rename_options, transfers_header, with_draws, with_feeds, write_journeys,
}
import ../plain_renames { has_unchanged_route }
import ../plain_transfers
import ../samples

fn birch_to_cedar(route: Str) -> List<Text> {
  [6, 7, 8].map(hour => "{route} mon b={hour}:15 c={hour}:25")
}

test "a rename isn't itself a change" with scenarios {
  expect_report(
    ash_to_birch("5", "7:00 8:00 25:10"),
    ash_to_birch("5A", "7:00 8:00 25:10"),
    "--renamed 5=5A",
    """
      Old: Monday 2027-01-11, 3 trips
      New: Monday 2027-01-11, 3 trips
      Renamed: route 5 is now 5A

      No changes.

      """,
  )
}

test "a renamed route's losses and gains go by its old name" with scenarios {
  nine: List<Text> = ["9 mon a=6:30 c=6:40"]
  var new_files = feed(ash_to_birch("Blue", "6:00 7:00 8:00") + nine)
  new_files.routes = new_files.routes.replace(",Blue", ",Blue Line")
  with_feeds(feed(ash_to_birch("5", "7:00 8:00 9:00") + nine), new_files, () => {
    expect run_command("old new --day 2027-01-11 --renamed '5=Blue Line'") == CommandResult {
      stdout: """
        Old: Monday 2027-01-11, 4 trips
        New: Monday 2027-01-11, 4 trips
        Renamed: route 5 is now Blue Line

        LOSSES

        Earlier last buses
          Ash [a], route 5: 1 h earlier, was 09:00, now 08:00
            old: 08:00 09:00
            new: 08:00
            also, by as much or less, at 1 other stop: Birch [b]

        GAINS

        Earlier first buses
          Ash [a], route 5: 1 h earlier, was 07:00, now 06:00
            old: 07:00
            new: 06:00 07:00
            also, by as much or less, at 1 other stop: Birch [b]
          Ash [a], routes 5, 9 together: 30 min earlier, was 06:30, now 06:00
            old: 06:30
            new: 06:00 06:30

        """,
    }
  })
}

test "renamed routes are followed at transfers and in parts" with scenarios {
  with_feeds(
    feed(ash_to_birch("5", "6:00 7:00 8:00") + birch_to_cedar("9")),
    feed(ash_to_birch("50", "6:00 7:02 8:00") + birch_to_cedar("90")),
    () => {
      write_file("t.csv", "{transfers_header}Ash to Cedar,b,5,b,9,4\n")
      options = "--renamed 9=90 --renamed 5=50 --transfers t.csv --part Peak=07:00-08:00"
      expect run_command("old new --day 2027-01-11 {options}") == CommandResult {
        stdout: """
          Old: Monday 2027-01-11, 6 trips
          New: Monday 2027-01-11, 6 trips
          Renamed: route 9 is now 90
          Renamed: route 5 is now 50
          Transfer: Ash to Cedar (walk 4 min, wait up to 15 min): 3 of 3 arrivals connected, now 2 of 3

          LOSSES

          Broken connections
            Ash to Cedar: 1 connection
              old: arrive 07:10, leave 07:15 after waiting 1 min
              new: arrive 07:12, too late for 07:15, leave 08:15 after waiting 59 min

          Longer gaps between buses
            Ash [a], route 5: 2 min longer, was 1 h, now 1 h 2 min
              old: 06:00 07:00 08:00
              new: 06:00 07:02

          Longer average waits
            Ash [a], route 5: 2 s longer, was 30 min, now 30 min 2 s
              old: 06:00 07:00 08:00
              new: 06:00 07:02

          GAINS

          Shorter gaps between buses
            Ash [a], route 5: 2 min shorter, was 1 h, now 58 min
              old: 07:00 08:00
              new: 06:00 07:02 08:00

          ----------------------------------------

          Part: Peak, 07:00 to 08:00
          Transfer: Ash to Cedar (walk 4 min, wait up to 15 min): 1 of 1 arrivals connected, now 0 of 1

          LOSSES

          Broken connections
            Ash to Cedar: 1 connection
              old: arrive 07:10, leave 07:15 after waiting 1 min
              new: arrive 07:12, too late for 07:15, leave 08:15 after waiting 59 min

          Longer gaps between buses
            Ash [a], route 5: 2 min longer, was 1 h, now 1 h 2 min
              old: 06:00 07:00 08:00
              new: 06:00 07:02

          GAINS

          Shorter gaps between buses
            Ash [a], route 5: 2 min shorter, was 1 h, now 58 min
              old: 07:00 08:00
              new: 06:00 07:02 08:00

          Shorter average waits
            Ash [a], route 5: 1 min 56 s shorter, was 30 min, now 28 min 4 s
              old: 07:00 08:00
              new: 06:00 07:02 08:00

          """,
      }
    },
  )
}

test "a renamed route's directions are matched" with scenarios {
  outward = [7, 8, 9].map(hour => "mon a={hour}:00 b={hour}:10 c={hour}:20")
  back = [7, 8, 9].map(hour => "mon c={hour}:30 b={hour}:40 a={hour}:50")
  expect_report(
    outward.map(trip => "5/0 {trip}") + back.map(trip => "5/1 {trip}"),
    outward[..2].map(trip => "5A/1 {trip}") + back.map(trip => "5A/0 {trip}"),
    "--renamed 5=5A",
    """
      Old: Monday 2027-01-11, 6 trips
      New: Monday 2027-01-11, 5 trips
      Renamed: route 5 is now 5A

      LOSSES

      Earlier last buses
        Ash [a], route 5: 1 h earlier, was 09:00, now 08:00
          old: 08:00 09:00
          new: 08:00
        Birch [b], route 5 in direction 0: 1 h earlier, was 09:10, now 08:10
          old: 08:10 09:10
          new: 08:10
        Cedar [c], route 5 (arrivals): 1 h earlier, was 09:20, now 08:20
          old: 08:20 09:20
          new: 08:20

      GAINS: none

      """,
  )
}

test "each day names its renames before its warnings, which use the old name" with scenarios {
  trips: List<Text> = ["mon a=7:00 b=7:10 c=7:20", "mon c=8:00 b=8:10 a=8:20"]
  expect_report(
    trips.map(trip => "5 {trip}"),
    trips.map(trip => "5A {trip}") + ["5A mon"],
    "--renamed 5=5A --day 2027-01-11",
    """
      Old: Monday 2027-01-11, 2 trips
      New: Monday 2027-01-11, 2 trips
      Renamed: route 5 is now 5A
      Warning: the new timetable has 1 trip with no stop times
      Warning: a missing direction_id can hide cuts on route 5

      No changes.

      ========================================

      Old: Monday 2027-01-11, 2 trips
      New: Monday 2027-01-11, 2 trips
      Renamed: route 5 is now 5A
      Warning: the new timetable has 1 trip with no stop times
      Warning: a missing direction_id can hide cuts on route 5

      No changes.

      """,
  )
}

test "a rename is printed on a day when its route doesn't run" with scenarios {
  expect_report(
    ["5 tue a=7:00 b=7:10"],
    ["5A tue a=7:00 b=7:10"],
    "--renamed 5=5A",
    """
      Old: Monday 2027-01-11, 0 trips
      New: Monday 2027-01-11, 0 trips
      Renamed: route 5 is now 5A

      No changes.

      """,
  )
}

test "a rename that's wrong, or doesn't fit the timetables, is refused and quoted" with scenarios {
  new_trips = ash_to_birch("5A", "7:00 8:00") + ["5B mon b=9:00 c=9:10"]
  with_feeds(feed(ash_to_birch("5", "7:00 8:00")), feed(new_trips), () => {
    command = "old new --day 2027-01-11 --renamed"
    expect run_command("{command} 5:5A")
      == refused(2, `--renamed "5:5A": expected OLD=NEW, as in 5=5A`)
    expect run_command("{command} 5=5A --renamed 5=5B")
      == refused(2, `--renamed "5=5B": an earlier rename has the same old name`)
    expect run_command("{command} 5=5a")
      == refused(1, `--renamed "5=5a": the new timetable has no trip of route 5a on any date`)
    expect run_command("{command} 5=5A --renamed 9=5B")
      == refused(1, `--renamed "9=5B": the old timetable has no trip of route 9 on any date`)
  })
}

test "another route that has the old name can't hide a renamed route's cuts" with scenarios {
  new_trips = ash_to_birch("5A", "7:00") + ash_to_birch("5", "8:00")
  with_feeds(feed(ash_to_birch("5", "7:00 8:00")), feed(new_trips), () => {
    expect run_command("old new --day 2027-01-11 --renamed 5=5A") == refused(
      1,
      `--renamed "5=5A": the new timetable has a route 5 too, `
        + "whose buses would be mixed up with route 5A's",
    )
  })
}

test "a feed that has a route under each name in turn can be compared with itself" with scenarios {
  files = seasonal_feed([
    "5/0 jan a=7:00 b=7:10",
    "5/0 jan a=22:00 b=22:10",
    "5A/0 mar a=7:00 b=7:10",
    "5A/0 mar a=21:00 b=21:10",
  ])
  with_feeds(files, files, () => {
    expect run_command("old old --day 2027-01-11:2027-03-08 --renamed 5=5A") == CommandResult {
      stdout: """
        Old: Monday 2027-01-11, 2 trips
        New: Monday 2027-03-08, 2 trips
        Renamed: route 5 is now 5A

        LOSSES

        Earlier last buses
          Ash [a], route 5: 1 h earlier, was 22:00, now 21:00
            old: 07:00 22:00
            new: 21:00
            also, by as much or less, at 1 other stop: Birch [b]

        GAINS

        Shorter gaps between buses
          Ash [a], route 5: 1 h shorter, was 15 h, now 14 h
            old: 07:00 22:00
            new: 07:00 21:00

        Shorter average waits
          Ash [a], route 5: 1 h shorter, was 8 h, now 7 h
            old: 07:00 22:00
            new: 07:00 21:00

        """,
    }
  })
}

test "renames may form a chain, with a leftover trip that has the first name" with scenarios {
  with_feeds(
    seasonal_feed(["5/0 jan a=7:00 b=7:10", "5/0 jan a=22:00 b=22:10", "9/0 jan c=8:00 d=8:10"]),
    seasonal_feed(["9/1 jan a=7:00 b=7:10", "12/0 jan c=8:00 d=8:10", "5/0 mar a=22:00 b=22:10"]),
    () => {
      expect run_command("old new --day 2027-01-11 --renamed 5=9 --renamed 9=12") == CommandResult {
        stdout: """
          Old: Monday 2027-01-11, 3 trips
          New: Monday 2027-01-11, 2 trips
          Renamed: route 5 is now 9
          Renamed: route 9 is now 12

          LOSSES

          Earlier last buses
            Ash [a], route 5: 15 h earlier, was 22:00, now 07:00
              old: 07:00 22:00
              new: 07:00
              also, by as much or less, at 1 other stop: Birch [b]

          GAINS: none

          """,
      }
    },
  )
}

test "routes that are unchanged can't be said to have traded names" with scenarios {
  files = feed(["5/0 mon a=7:00 b=7:10", "9/0 mon b=7:15 c=7:30"])
  with_feeds(files, files, () => {
    expect run_command("old new --day 2027-01-11 --renamed 5=9 --renamed 9=5") == refused(
      1,
      `--renamed "5=9": route 5 is unchanged, `
        + "with the same arrivals and departures in both timetables on a compared day",
    )
  })
}

test "identical timetables show no changes, whatever is said to be renamed" (first_seed: u32)
    with scenarios {
  set_time_limit(120s)
  with_draws(first_seed, 1, (edit rng) => {
    journeys = samples.draw_pair(edit rng).old_journeys
    write_journeys(journeys, journeys)

    // Two or three of the routes pass their names around.
    var names = samples.routes
    rng.shuffle(edit names)
    names.truncate(2 + rng.below(2))

    // Most trips run only on Mondays, so a Tuesday's renames are often of routes with no buses.
    var command = "old old --day 2027-01-{11 + rng.below(2)}"
    for at, name in names {
      command.add(" --renamed {name}={names[(at + 1) % names.size]}")
    }

    result = run_command(command)
    if result.exit_code == 0 {
      expect result.stdout.ends_with("\nNo changes.\n")
    } else {
      expect result.exit_code == 1 and result.stderr.starts_with("cutfinder: --renamed ")
    }
  })
}

test "another route that has the old name lends no bus to a transfer" with scenarios {
  nine = "9 mon c=7:15 a=7:30"
  with_feeds(
    feed([nine, "5 mon a=7:00 b=7:10"]),
    feed([nine, "5A mon a=7:00 b=7:10", "5 tue a=7:00 c=7:10"]),
    () => {
      write_file("t.csv", "{transfers_header}T,c,5,c,9,4\n")
      expect run_command("old new --day 2027-01-11 --renamed 5=5A --transfers t.csv")
        == refused(1, "t.csv:2: route 5 doesn't call at stop c in either timetable")
    },
  )
}

test "a transfer that uses a route's new name is told its old one" with scenarios {
  with_feeds(
    feed(["5/0 mon a=7:00 b=7:10", "9/0 mon b=7:15 c=7:30"]),
    feed(["5A/0 mon a=7:00 b=7:10", "9/0 mon b=7:15 c=7:30"]),
    () => {
      (row, column) = each(("T,b,5A,b,9,4", "from_route"), ("T,c,9,a,5A,4", "to_route"))
      write_file("t.csv", "{transfers_header}{row}\n")
      expect run_command("old new --day 2027-01-11 --renamed 5=5A --transfers t.csv")
        == refused(1, "t.csv:2: {column} \"5A\" is a new name. Use the route's old name, 5")
    },
  )
}

test "a good transfer that's written with a new name is never refused for anything else" (
  first_seed: u32,
) with scenarios {
  set_time_limit(120s)
  with_draws(first_seed, 3, (edit rng) => {
    pair = samples.draw_pair(edit rng)
    new_names = samples.draw_new_names(pair, edit rng)
    if has_unchanged_route(pair, new_names) { return }

    var change = plain_transfers.draw("T", pair.old_journeys, edit rng) else return
    write_journeys(pair.old_journeys, pair.new_journeys, new_names)

    // The new version may have trips with no direction, which rule out naming one.
    (change.from.direction, change.to.direction) = (none, none)
    edit leg = if rng.below(2) == 0 { change.from } else { change.to }
    old_name = leg.route else panic("a leg has a route")
    new_name = new_names.get(old_name) else return
    leg.route = new_name
    write_file("t.csv", plain_transfers.file_of([change]))

    // It's accepted only if the new name is also the old name of a route that fits the transfer.
    result = run_command("old new --day 2027-01-11 --transfers t.csv{rename_options(new_names)}")
    if result.exit_code == 0 {
      expect samples.routes.has(new_name)
    } else {
      expect result.stderr.ends_with("old name, {old_name}\n")
    }
  })
}

// How the command matches directions, and compares them apart.
import random { Rng }
import server/scenarios { CommandResult, run_command, write_file }
import ../feeds { feed, seasonal_feed }
import ../gtfs { Files }
import ../main { expect_report, transfers_header, with_draws, with_feeds, write_journeys }
import ../plain_transfers
import ../samples { Journey }

// Route 5 leaves Birch both ways: outward in the morning, and back in the evening.
fn there_and_back(out: Int, back: Int) -> List<Text> {
  ["5/{out} mon a=7:00 b=7:10 c=7:20", "5/{back} mon c=17:00 b=17:10 a=17:20"]
}

// A bus runs along three stops at 7:00, and back at 9:00. `numbers` are their two directions.
fn round_trip(route: Str, service: Str, numbers: (Int, Int), stops: [Str; 3]) -> List<Text> {
  [
    "{route}/{numbers.0} {service} {stops[0]}=7:00 {stops[1]}=7:10 {stops[2]}=7:20",
    "{route}/{numbers.1} {service} {stops[2]}=9:00 {stops[1]}=9:10 {stops[0]}=9:20",
  ]
}

// Compares the two at their stops, and at transfers that are drawn from the old journeys.
fn expect_no_changes(was: [Journey], now: [Journey], edit rng: Rng) {
  changes = ["T", "U"].filter_map(name => plain_transfers.draw(name, was, edit rng))
  write_journeys(was, now)
  write_file("t.csv", plain_transfers.file_of(changes))
  expect run_command("old new --day 2027-01-11 --transfers t.csv").stdout
    .ends_with("\nNo changes.\n")
}

test "numbering a route's directions the other way round is no change" with scenarios {
  with_feeds(feed(there_and_back(0, 1)), feed(there_and_back(1, 0)), () => {
    expect run_command("old new --day 2027-01-11").stdout.ends_with("\nNo changes.\n")
  })
}

test "renumbering a route that runs only one way is no change" with scenarios {
  with_feeds(feed(["5/0 mon a=7:00 b=7:10"]), feed(["5/1 mon a=7:00 b=7:10"]), () => {
    expect run_command("old new --day 2027-01-11").stdout.ends_with("\nNo changes.\n")
  })
}

test "a cut has its true size when the directions are numbered the other way round" with scenarios {
  retimed: List<Text> = ["5/1 mon a=7:01 b=7:11 c=7:21", "5/0 mon c=16:00 b=16:10 a=16:20"]
  with_feeds(feed(there_and_back(0, 1)), feed(retimed), () => {
    expect run_command("old new --day 2027-01-11 --each-stop").stdout
      .contains("Birch [b], route 5 in direction 1: 1 h earlier, was 17:10, now 16:10")
  })
}

test "a loop's outward trip may end at another stop" with scenarios {
  (out, around, home) =
    ("a=22:00 b=22:10", "d=22:20 e=22:25 f=22:30 g=22:35 h=22:40", "b=22:45 a=22:55")
  nine = "9/0 mon b=22:15 z=22:30"
  with_feeds(
    feed(["5/0 mon {out} c=22:15", "5/1 mon c=22:15 {around} {home}", nine]),
    feed(["5/0 mon {out} c=22:15 {around}", "5/1 mon h=22:40 {home}", nine]),
    () => {
      write_file("t.csv", "{transfers_header.trim()},from_direction\nTo the Zoo,b,5,b,9,4,0\n")
      expect run_command("old new --day 2027-01-11 --transfers t.csv") == CommandResult {
        stdout: """
          Old: Monday 2027-01-11, 3 trips
          New: Monday 2027-01-11, 3 trips
          Transfer: To the Zoo (walk 4 min, wait up to 15 min): 1 of 1 arrivals connected, now 1 of 1

          No changes.

          """,
      }
    },
  )
}

test "last season's trips, or renumbering only some of a route's, make no change" with scenarios {
  winter = round_trip("5", "jan", (0, 1), ["a", "b", "c"])
  old_trips = winter
    + round_trip("east", "jan", (0, 1), ["d", "e", "f"])
    + round_trip("west", "jan", (0, 1), ["x", "y", "z"])
    + round_trip("9", "jan", (0, 1), ["a", "g", "h"])
  new_trips = winter
    + round_trip("5", "mar", (1, 0), ["a", "b", "c"])
    + round_trip("east", "mar", (0, 1), ["d", "e", "f"])
    + round_trip("west", "mar", (1, 0), ["x", "y", "z"])
    + round_trip("9", "mar", (0, 0), ["a", "g", "h"])

  routes = "route_id,route_short_name\nreast,1\nrwest,1\nr5,5\nr9,9\n"
  with_feeds(
    Files { ..seasonal_feed(old_trips), routes },
    Files { ..seasonal_feed(new_trips), routes },
    () => {
      expect run_command("old new --day 2027-01-11:2027-03-08") == CommandResult {
        stdout: "Old: Monday 2027-01-11, 8 trips\nNew: Monday 2027-03-08, 8 trips\n\nNo changes.\n",
      }
    },
  )
}

test "each day's directions are matched by its own trips" with scenarios {
  stops: [Str; 3] = ["a", "b", "c"]
  mondays = round_trip("5", "mon", (0, 1), stops)
  with_feeds(
    feed(mondays + round_trip("5", "tue", (0, 1), stops)),
    feed(mondays + round_trip("5", "tue", (1, 0), stops)),
    () => {
      days = "--day 2027-01-11 --day 2027-01-12 --day 2027-01-12:2027-01-11"
      expect run_command("old new {days}").stdout.count("\nNo changes.\n") == 3
    },
  )
}

test "a stop that loses one direction and gains the other has no buses left" with scenarios {
  expect_report(
    [7, 22].flat_map(hour => [
      "5/0 mon a={hour}:00 b={hour}:10 c={hour}:20",
      "5/1 mon c={hour}:00 a={hour}:20",
    ]),
    [7, 22].flat_map(hour => [
      "5/0 mon a={hour}:00 c={hour}:20",
      "5/1 mon c={hour}:00 b={hour}:10 a={hour}:20",
    ]),
    stdout: """
      Old: Monday 2027-01-11, 4 trips
      New: Monday 2027-01-11, 4 trips

      LOSSES

      No buses left
        Birch [b], route 5 in direction 0: was 2 buses, now 0
          old: 07:10 22:10
          new: none

      GAINS

      Newly served
        Birch [b], route 5 in direction 1: was 0 buses, now 2
          old: none
          new: 07:10 22:10

      """,
  )
}

test "identical timetables show no changes, however their directions are numbered" (first_seed: u32)
    with scenarios {
  set_time_limit(120s)
  with_draws(first_seed, 3, (edit rng) => {
    journeys = samples.draw_pair(edit rng).old_journeys
    renumbered = samples.with_new_numbers(journeys, edit rng)
    expect_no_changes(journeys, renumbered, edit rng)
  })
}

test "the same buses show no changes, wherever trips end and their numbers change" (first_seed: u32)
    with scenarios {
  set_time_limit(120s)
  with_draws(first_seed, 3, (edit rng) => {
    buses = samples.draw_pair(edit rng).old_journeys
    was = samples.with_numbers_by_hop(buses, edit rng)
    now = samples.with_numbers_by_hop(buses, edit rng)
    expect_no_changes(was, now, edit rng)
  })
}

test "a trip that doesn't run on the compared date changes nothing" (first_seed: u32)
    with scenarios {
  set_time_limit(120s)
  with_draws(first_seed, 2, (edit rng) => {
    pair = samples.draw_pair(edit rng)
    (was, now) = (pair.old_journeys, samples.with_new_numbers(pair.new_journeys, edit rng))
    command = "old new --day 2027-01-11 --each-stop --top 1000"

    write_journeys(
      was.filter(journey => journey.service.runs),
      now.filter(journey => journey.service.runs),
    )
    stdout = run_command(command).stdout

    write_journeys(samples.with_sundays(was, edit rng), samples.with_sundays(now, edit rng))
    expect run_command(command) == CommandResult { stdout }
  })
}

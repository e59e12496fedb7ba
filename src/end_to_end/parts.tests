// The command with --part.
import server/scenarios { CommandResult, run_command, write_file }
import ../feeds { ash_to_birch, feed }
import ../main { expect_report, refused, transfers_header, with_feeds, with_one_trip }

test "buses that move from the peak to midday show in each part" with scenarios {
  expect_report(
    ash_to_birch("5/0", "7:00 7:15 7:30 7:45 8:00 9:00 10:00 11:00"),
    ash_to_birch("5/0", "7:00 7:30 8:00 8:30 9:00 9:30 10:00 11:00"),
    "--part 'Morning peak=07:00-08:00' --part Midday=8:00-12:00",
    """
      Old: Monday 2027-01-11, 8 trips
      New: Monday 2027-01-11, 8 trips

      LOSSES

      Longer gaps between buses
        Ash [a], route 5: 15 min longer, was 15 min, now 30 min
          old: 07:00 07:15 07:30
          new: 07:00 07:30

      GAINS

      Shorter gaps between buses
        Ash [a], route 5: 30 min shorter, was 1 h, now 30 min
          old: 08:00 09:00
          new: 08:00 08:30 09:00

      Shorter average waits
        Ash [a], route 5: 5 min 38 s shorter, was 24 min 23 s, now 18 min 45 s
          old: 08:00 09:00
          new: 08:00 08:30 09:00

      ----------------------------------------

      Part: Morning peak, 07:00 to 08:00

      LOSSES

      Fewer buses
        Ash [a], route 5: 2 fewer, was 4 buses, now 2
          old: 07:00 07:15 07:30 07:45
          new: 07:00 07:30

      Longer gaps between buses
        Ash [a], route 5: 15 min longer, was 15 min, now 30 min
          old: 07:00 07:15 07:30
          new: 07:00 07:30

      Longer average waits
        Ash [a], route 5: 7 min 30 s longer, was 7 min 30 s, now 15 min
          old: 07:00 07:15 07:30
          new: 07:00 07:30

      GAINS: none

      ----------------------------------------

      Part: Midday, 08:00 to 12:00

      LOSSES: none

      GAINS

      More buses
        Ash [a], route 5: 2 more, was 4 buses, now 6
          old: 08:00 09:00 10:00 11:00
          new: 08:00 08:30 09:00 09:30 10:00 11:00

      Shorter gaps between buses
        Ash [a], route 5: 30 min shorter, was 1 h, now 30 min
          old: 08:00 09:00
          new: 08:00 08:30 09:00

      Shorter average waits
        Ash [a], route 5: 10 min shorter, was 30 min, now 20 min
          old: 08:00 09:00
          new: 08:00 08:30 09:00

      """,
  )
}

test "each part shows its own gap, whole" with scenarios {
  expect_report(
    ash_to_birch("5/0", "7:00 7:30 8:00 8:30 9:00 9:30 10:00 10:30 11:00 11:30"),
    ash_to_birch("5/0", "7:00 8:00 8:30 9:00 10:30 11:00 11:30"),
    "--part Late=10:15-12:00 --part Early=07:00-08:00 --part Between=08:00-09:00 --part Short=09:05-09:25",
    """
      Old: Monday 2027-01-11, 10 trips
      New: Monday 2027-01-11, 7 trips

      LOSSES

      Longer gaps between buses
        Ash [a], route 5: 1 h longer, was 30 min, now 1 h 30 min
          old: 09:00 09:30 10:00 10:30
          new: 09:00 10:30

      Longer average waits
        Ash [a], route 5: 13 min 20 s longer, was 15 min, now 28 min 20 s
          old: 09:00 09:30 10:00 10:30
          new: 09:00 10:30

      GAINS: none

      ----------------------------------------

      Part: Late, 10:15 to 12:00

      LOSSES

      Longer gaps between buses
        Ash [a], route 5: 1 h longer, was 30 min, now 1 h 30 min
          old: 09:00 09:30 10:00 10:30
          new: 09:00 10:30

      GAINS: none

      ----------------------------------------

      Part: Early, 07:00 to 08:00

      LOSSES

      Fewer buses
        Ash [a], route 5: 1 fewer, was 2 buses, now 1
          old: 07:00 07:30
          new: 07:00

      Longer gaps between buses
        Ash [a], route 5: 30 min longer, was 30 min, now 1 h
          old: 07:00 07:30 08:00
          new: 07:00 08:00

      Longer average waits
        Ash [a], route 5: 15 min longer, was 15 min, now 30 min
          old: 07:00 07:30 08:00
          new: 07:00 08:00

      GAINS: none

      ----------------------------------------

      Part: Between, 08:00 to 09:00

      No changes.

      ----------------------------------------

      Part: Short, 09:05 to 09:25

      LOSSES

      Longer gaps between buses
        Ash [a], route 5: 1 h longer, was 30 min, now 1 h 30 min
          old: 09:00 09:30 10:00 10:30
          new: 09:00 10:30

      Longer average waits
        Ash [a], route 5: 1 h longer, was 15 min, now 1 h 15 min
          old: 09:00 09:30 10:00 10:30
          new: 09:00 10:30

      GAINS: none

      """,
  )
}

test "a bus after midnight is in a part that runs past 24:00" with scenarios {
  expect_report(
    ash_to_birch("5/0", "23:00 24:00 25:10"),
    ash_to_birch("5/0", "23:00 24:00"),
    "--part Dawn=00:00-04:00 --part Evening=22:00-24:00 --part Night=22:00-26:00",
    """
      Old: Monday 2027-01-11, 3 trips
      New: Monday 2027-01-11, 2 trips

      LOSSES

      Earlier last buses
        Ash [a], route 5: 1 h 10 min earlier, was 25:10, now 24:00
          old: 24:00 25:10
          new: 24:00
          also, by as much or less, at 1 other stop: Birch [b]

      GAINS: none

      ----------------------------------------

      Part: Dawn, 00:00 to 04:00

      No changes.

      ----------------------------------------

      Part: Evening, 22:00 to 24:00

      No changes.

      ----------------------------------------

      Part: Night, 22:00 to 26:00

      LOSSES

      Fewer buses
        Ash [a], route 5: 1 fewer, was 3 buses, now 2
          old: 23:00 24:00 25:10
          new: 23:00 24:00

      Earlier last buses
        Ash [a], route 5: 1 h 10 min earlier, was 25:10, now 24:00
          old: 24:00 25:10
          new: 24:00

      GAINS: none

      """,
  )
}

test "a later first bus is repeated in the parts that it reaches" with scenarios {
  expect_report(
    ash_to_birch("5/0", "6:00 7:00 8:00"),
    ash_to_birch("5/0", "6:40 7:00 8:00"),
    "--part Before=05:00-06:00 --part Walk=wait=06:10-06:20 --part After=06:40-09:00",
    """
      Old: Monday 2027-01-11, 3 trips
      New: Monday 2027-01-11, 3 trips

      LOSSES

      Later first buses
        Ash [a], route 5: 40 min later, was 06:00, now 06:40
          old: 06:00 07:00
          new: 06:40
          also, by as much or less, at 1 other stop: Birch [b]

      GAINS

      Shorter gaps between buses
        Ash [a], route 5: 40 min shorter, was 1 h, now 20 min
          old: 06:00 07:00
          new: 06:40 07:00

      ----------------------------------------

      Part: Before, 05:00 to 06:00

      No changes.

      ----------------------------------------

      Part: Walk=wait, 06:10 to 06:20

      LOSSES

      Later first buses
        Ash [a], route 5: 40 min later, was 06:00, now 06:40
          old: 06:00 07:00
          new: 06:40

      GAINS

      Shorter gaps between buses
        Ash [a], route 5: 40 min shorter, was 1 h, now 20 min
          old: 06:00 07:00
          new: 06:40 07:00

      ----------------------------------------

      Part: After, 06:40 to 09:00

      LOSSES: none

      GAINS

      More buses
        Ash [a], route 5: 1 more, was 2 buses, now 3
          old: 07:00 08:00
          new: 06:40 07:00 08:00

      Shorter gaps between buses
        Ash [a], route 5: 40 min shorter, was 1 h, now 20 min
          old: 06:00 07:00
          new: 06:40 07:00

      """,
  )
}

test "a broken connection is in the part that holds its old arrival" with scenarios {
  kept: List<Text> = [
    "5/0 mon a=8:48 b=8:58",
    "9/0 mon b=8:02 c=8:12",
    "9/0 mon b=8:32 c=8:42",
    "9/0 mon b=9:02 c=9:12",
  ]
  (was, now) = (kept + ["5/0 mon a=7:48 b=7:58"], kept + ["5/0 mon a=7:51 b=8:01"])
  with_feeds(feed(was), feed(now), () => {
    write_file("t.csv", "{transfers_header}At Birch,b,5,b,9,4\n")
    options = "--transfers t.csv --part Peak=07:00-08:00 --part Later=08:00-09:00"
    expect run_command("old new --day 2027-01-11 {options}") == CommandResult {
      stdout: """
        Old: Monday 2027-01-11, 5 trips
        New: Monday 2027-01-11, 5 trips
        Transfer: At Birch (walk 4 min, wait up to 15 min): 2 of 2 arrivals connected, now 1 of 2

        LOSSES

        Broken connections
          At Birch: 1 connection
            old: arrive 07:58, leave 08:02 after waiting 0 min
            new: arrive 08:01, too late for 08:02, leave 08:32 after waiting 27 min

        Later first buses
          Ash [a], route 5: 3 min later, was 07:48, now 07:51
            old: 07:48 08:48
            new: 07:51
            also, by as much or less, at 1 other stop: Birch [b]

        GAINS

        Shorter gaps between buses
          Ash [a], route 5: 3 min shorter, was 1 h, now 57 min
            old: 07:48 08:48
            new: 07:51 08:48

        ----------------------------------------

        Part: Peak, 07:00 to 08:00
        Transfer: At Birch (walk 4 min, wait up to 15 min): 1 of 1 arrivals connected, now 0 of 0

        LOSSES

        Broken connections
          At Birch: 1 connection
            old: arrive 07:58, leave 08:02 after waiting 0 min
            new: arrive 08:01, too late for 08:02, leave 08:32 after waiting 27 min

        Later first buses
          Ash [a], route 5: 3 min later, was 07:48, now 07:51
            old: 07:48 08:48
            new: 07:51

        GAINS

        Shorter gaps between buses
          Ash [a], route 5: 3 min shorter, was 1 h, now 57 min
            old: 07:48 08:48
            new: 07:51 08:48

        ----------------------------------------

        Part: Later, 08:00 to 09:00
        Transfer: At Birch (walk 4 min, wait up to 15 min): 1 of 1 arrivals connected, now 1 of 2

        LOSSES: none

        GAINS

        Shorter gaps between buses
          Ash [a], route 5: 3 min shorter, was 1 h, now 57 min
            old: 07:48 08:48
            new: 07:51 08:48

        """,
    }
  })
}

test "--top applies within each part, and routes are counted together too" with scenarios {
  expect_report(
    ash_to_birch("5/0", "7:00 7:20 7:40 8:00 8:20 8:40 9:00")
      + ash_to_birch("9/0", "7:00 7:21 7:41 8:00 8:21 8:41 9:00"),
    ash_to_birch("5/0", "7:00 7:40 8:00 8:40 9:00")
      + ash_to_birch("9/0", "7:00 7:41 8:00 8:21 8:41 9:00"),
    "--top 2 --part Seven=07:00-08:00 --part Eight=08:00-09:00",
    """
      Old: Monday 2027-01-11, 14 trips
      New: Monday 2027-01-11, 11 trips

      LOSSES

      Longer gaps between buses
        Ash [a], route 5: 20 min longer, was 20 min, now 40 min
          old: 07:00 07:20 07:40
          new: 07:00 07:40
        Ash [a], route 9: 20 min longer, was 21 min, now 41 min
          old: 07:00 07:21 07:41
          new: 07:00 07:41

      Longer average waits
        Ash [a], route 5: 6 min 40 s longer, was 10 min, now 16 min 40 s
          old: 07:00 07:20 07:40
          new: 07:00 07:40
        Ash [a], routes 5, 9 together: 3 min 40 s longer, was 9 min 22 s, now 13 min 2 s
          old: 07:00 07:20 07:21 07:40
          new: 07:00 07:40
        ... and 1 more, which --top can show

      GAINS: none

      ----------------------------------------

      Part: Seven, 07:00 to 08:00

      LOSSES

      Fewer buses
        Ash [a], routes 5, 9 together: 2 fewer, was 5 buses, now 3
          old: 07:00 07:20 07:21 07:40 07:41
          new: 07:00 07:40 07:41
        Ash [a], route 5: 1 fewer, was 3 buses, now 2
          old: 07:00 07:20 07:40
          new: 07:00 07:40
        ... and 1 more, which --top can show

      Longer gaps between buses
        Ash [a], route 5: 20 min longer, was 20 min, now 40 min
          old: 07:00 07:20 07:40
          new: 07:00 07:40
        Ash [a], route 9: 20 min longer, was 21 min, now 41 min
          old: 07:00 07:21 07:41
          new: 07:00 07:41

      Longer average waits
        Ash [a], route 9: 7 min longer, was 10 min 1 s, now 17 min 1 s
          old: 07:00 07:21 07:41
          new: 07:00 07:41
        Ash [a], routes 5, 9 together: 6 min 59 s longer, was 9 min 22 s, now 16 min 21 s
          old: 07:00 07:20 07:21 07:40
          new: 07:00 07:40
        ... and 1 more, which --top can show

      GAINS: none

      ----------------------------------------

      Part: Eight, 08:00 to 09:00

      LOSSES

      Fewer buses
        Ash [a], route 5: 1 fewer, was 3 buses, now 2
          old: 08:00 08:20 08:40
          new: 08:00 08:40

      Longer gaps between buses
        Ash [a], route 5: 20 min longer, was 20 min, now 40 min
          old: 08:00 08:20 08:40
          new: 08:00 08:40
        Ash [a], routes 5, 9 together: 1 min longer, was 20 min, now 21 min
          old: 08:00 08:20 08:21
          new: 08:00 08:21

      Longer average waits
        Ash [a], route 5: 6 min 40 s longer, was 10 min, now 16 min 40 s
          old: 08:00 08:20 08:40
          new: 08:00 08:40
        Ash [a], routes 5, 9 together: 20 s longer, was 9 min 22 s, now 9 min 42 s
          old: 08:00 08:20 08:21
          new: 08:00 08:21

      GAINS: none

      """,
  )
}

test "each day's report is followed by its parts, with no warning repeated" with scenarios {
  with_feeds(feed(["5 mon a=7:00 b=7:10", "5 mon"]), feed(["5 mon a=7:00 b=7:10"]), () => {
    expect run_command("old new --day 2027-01-11 --part 'Früh=7:00-26:00' --day 2027-01-12")
      == CommandResult {
        stdout: """
          Old: Monday 2027-01-11, 1 trip
          New: Monday 2027-01-11, 1 trip
          Warning: the old timetable has 1 trip with no stop times

          No changes.

          ----------------------------------------

          Part: Früh, 07:00 to 26:00

          No changes.

          ========================================

          Old: Tuesday 2027-01-12, 0 trips
          New: Tuesday 2027-01-12, 0 trips

          No changes.

          ----------------------------------------

          Part: Früh, 07:00 to 26:00

          No changes.

          """,
      }
  })
}

test "a part that can't be used is a wrong command line, and is quoted" with scenarios {
  with_one_trip(() => {
    command = "old new --day 2027-01-11 --part"
    expect run_command("{command} Night=22:00-02:00") == refused(
      2,
      `--part "Night=22:00-02:00": its end has to be after its start, `
        + "and 2 in the morning is written 26:00",
    )
    expect run_command("{command} Peak=07:00-09:00 --part Peak=16:00-18:00")
      == refused(2, `--part "Peak=16:00-18:00": an earlier part has the same name`)
    expect run_command("{command} =7:00-9:00")
      == refused(2, `--part "=7:00-9:00": its name is empty`)
    expect run_command("{command} 'Früh 7-9'") == refused(
      2,
      `--part "Früh 7-9": expected NAME=FROM-TO, as in Peak=07:00-09:00, with times up to 999:59`,
    )
  })
}

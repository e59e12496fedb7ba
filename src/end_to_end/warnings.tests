// The warnings that the command prints.
import server/scenarios { CommandResult, run_command }
import ../feeds { feed }
import ../main { with_feeds }

test "the day's trips with no stop times are counted in a warning" with scenarios {
  timed: List<Text> = ["5/0 mon a=7:00 b=7:10", "5/0 mon a=8:00 b=8:10"]
  with_feeds(feed(timed + ["5/0 mon"]), feed(timed + ["5/0 mon", "5/0 mon", "5/0 tue"]), () => {
    expect run_command("old new --day 2027-01-11") == CommandResult {
      stdout: """
        Old: Monday 2027-01-11, 2 trips
        New: Monday 2027-01-11, 2 trips
        Warning: the old timetable has 1 trip with no stop times
        Warning: the new timetable has 2 trips with no stop times

        No changes.

        """,
    }
  })
}

test "a route whose homeward bus could hide a cut is named in a warning" with scenarios {
  kept: List<Text> = [
    "5 mon a=7:00 b=7:10 c=7:20",
    "5 mon c=7:00 b=7:10 a=7:20",
    "5 mon c=21:00 b=21:10 a=21:20",
  ]
  with_feeds(feed(kept + ["5 mon a=21:00 b=21:10 c=21:20"]), feed(kept), () => {
    expect run_command("old new --day 2027-01-11") == CommandResult {
      stdout: """
        Old: Monday 2027-01-11, 4 trips
        New: Monday 2027-01-11, 3 trips
        Warning: a missing direction_id can hide cuts on route 5

        LOSSES

        Earlier last buses
          Ash [a], route 5: 14 h earlier, was 21:00, now 07:00
            old: 07:00 21:00
            new: 07:00
          Cedar [c], route 5 (arrivals): 14 h earlier, was 21:20, now 07:20
            old: 07:20 21:20
            new: 07:20

        GAINS: none

        """,
    }
  })
}

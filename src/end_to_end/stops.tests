// What the command shows of first and last buses, departing and arriving.
import server/scenarios { CommandResult, run_command }
import ../feeds { feed }
import ../main { with_feeds }
import ../timetable { Files }

test "a last arrival isn't lost unnoticed where the route also starts" with scenarios {
  others: List<Text> = [
    "5/0 mon a=7:00 b=7:10 c=7:20",
    "5/1 mon c=8:00 b=8:10 a=8:20",
    "5/1 mon c=21:00 b=21:10 a=21:20",
  ]
  whole = feed(others + ["5/0 mon a=22:00 b=22:10 c=22:20"])
  with_feeds(whole, feed(others + ["5/0 mon a=22:00 b=22:10"]), () => {
    expect run_command("old new --day 2027-01-11") == CommandResult {
      stdout: """
        Old: Monday 2027-01-11, 4 trips
        New: Monday 2027-01-11, 4 trips

        LOSSES

        Earlier last buses
          Birch [b], route 5 in direction 0: 15 h earlier, was 22:10, now 07:10
            old: 07:10 22:10
            new: 07:10
          Cedar [c], route 5 (arrivals): 15 h earlier, was 22:20, now 07:20
            old: 07:20 22:20
            new: 07:20

        GAINS: none

        """,
    }
  })
}

test "a stop that no longer lets anyone off has lost its arrivals" with scenarios {
  files = feed(["5/0 mon a=7:00 b=7:10 c=7:20", "5/0 mon a=8:00 b=8:10 c=8:20"])
  rows = files.stop_times.lines()
  marked = rows[1..].map(row => if row.contains(",b,") { "{row},1" } else { "{row},0" })
  stop_times = "{rows[0]},drop_off_type\n{marked.join("\n")}"
  with_feeds(files, Files { ..files, stop_times }, () => {
    expect run_command("old new --day 2027-01-11") == CommandResult {
      stdout: """
        Old: Monday 2027-01-11, 2 trips
        New: Monday 2027-01-11, 2 trips

        LOSSES

        No buses left
          Birch [b], route 5 (arrivals): was 2 buses, now 0
            old: 07:10 08:10
            new: none

        GAINS: none

        """,
    }
  })
}

test "arrivals are shown only where they lost more than the departures" with scenarios {
  kept: List<Text> = ["5/0 mon a=7:00 b=7:10", "5/1 mon b=7:30 a=7:40"]
  with_feeds(feed(kept + ["5/0 mon a=8:00 b=8:10", "5/1 mon b=8:00 a=8:10"]), feed(kept), () => {
    expect run_command("old new --day 2027-01-11 --each-stop") == CommandResult {
      stdout: """
        Old: Monday 2027-01-11, 4 trips
        New: Monday 2027-01-11, 2 trips

        LOSSES

        Earlier last buses
          Ash [a], route 5: 1 h earlier, was 08:00, now 07:00
            old: 07:00 08:00
            new: 07:00
          Birch [b], route 5 (arrivals): 1 h earlier, was 08:10, now 07:10
            old: 07:10 08:10
            new: 07:10
          Birch [b], route 5: 30 min earlier, was 08:00, now 07:30
            old: 07:30 08:00
            new: 07:30

        GAINS: none

        """,
    }
  })
}

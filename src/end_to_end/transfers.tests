// The command with --transfers.
import server/scenarios { CommandResult, run_command, write_file }
import ../feeds { feed }
import ../main { refused, transfers_header, with_feeds, with_one_trip }

test "a transfer counts only when it leaves the full walking time" with scenarios {
  onward: List<Text> = ["9 mon c=24:15 a=24:30"]
  with_feeds(
    feed(onward + ["5 mon a=23:00 b=24:11"]),
    feed(onward + ["5 mon a=23:00 b=24:12"]),
    () => {
      write_file("t.csv", "{transfers_header}Clinic,b,5,c,9,4\n")
      result = run_command("old new --day 2027-01-11 --transfers t.csv")
      expect result.stdout.contains("1 of 1 arrivals connected, now 0 of 1")
      expect result.stdout.contains("Broken connections\n  Clinic: 1 connection\n")
    },
  )
}

test "a rider who already had a long wait is followed, however far their bus moves" with scenarios {
  kept: List<Text> = [
    "5/0 mon a=7:00 b=7:10",
    "5/0 mon a=23:00 b=23:30",
    "9/0 mon b=7:15 c=7:40",
    "9/0 mon b=22:35 c=22:50",
    "12/0 mon b=7:15 d=7:40",
    "12/0 mon b=22:35 d=22:50",
    "12/0 mon b=23:35 d=23:50",
  ]
  with_feeds(
    feed(kept + ["5/0 mon a=21:50 b=22:10"]),
    feed(kept + ["5/0 mon a=21:50 b=22:40"]),
    () => {
      write_file("t.csv", "{transfers_header}To Cedar,b,5,b,9,4\nTo Dock,b,5,b,12,4\n")
      expect run_command("old new --day 2027-01-11 --transfers t.csv") == CommandResult {
        stdout: """
          Old: Monday 2027-01-11, 8 trips
          New: Monday 2027-01-11, 8 trips
          Transfer: To Cedar (walk 4 min, wait up to 15 min): 1 of 3 arrivals connected, now 1 of 3
          Transfer: To Dock (walk 4 min, wait up to 15 min): 2 of 3 arrivals connected, now 2 of 3

          LOSSES

          Broken connections
            To Cedar: 1 connection
              old: arrive 22:10, leave 22:35 after waiting 21 min
              new: arrive 22:40, too late for 22:35, no onward bus

          Longer transfer waits
            To Dock: 1 connection
              old: arrive 22:10, leave 22:35 after waiting 21 min
              new: arrive 22:40, too late for 22:35, leave 23:35 after waiting 51 min

          GAINS: none

          """,
      }
    },
  )
}

test "a long wait is a broken connection if no bus arrives all day" with scenarios {
  onward: List<Text> = ["9 mon b=22:35 c=22:50"]
  with_feeds(feed(onward + ["5 mon a=21:50 b=22:10"]), feed(onward), () => {
    write_file("t.csv", "{transfers_header}To Cedar,b,5,b,9,4\n")
    expect run_command("old new --day 2027-01-11 --transfers t.csv").stdout.contains("""
      Broken connections
        To Cedar: 1 connection
          old: arrive 22:10, leave 22:35 after waiting 21 min
          new: no bus arrives within 15 min of 22:10
      """)
  })
}

test "a file of transfers that can't be used is refused" with scenarios {
  with_one_trip(() => {
    command = "old new --day 2027-01-11 --transfers t.csv"
    expect run_command(command) == refused(1, "t.csv: no such file or folder")
    write_file("t.csv", "{transfers_header}Clinic,b,5,c,9,4\n")
    expect run_command(command)
      == refused(1, "t.csv:2: route 9 doesn't call at stop c in either timetable")
  })
}

test "a transfer to or from a route that never runs is refused" with scenarios {
  (five, nine, route) = each(("mon", "never", "9"), ("never", "mon", "5"))
  var files = feed(["5/0 {five} a=7:00 b=7:10", "9/0 {nine} b=7:15 c=7:30"])
  files.calendar.add("\nnever,0,0,0,0,0,0,0,20270101,20271231")
  with_feeds(files, files, () => {
    write_file("t.csv", "{transfers_header}To Cedar,b,5,b,9,4\n")
    expect run_command("old new --day 2027-01-11 --transfers t.csv")
      == refused(1, "t.csv:2: route {route} doesn't call at stop b in either timetable")
  })
}

test "a transfer names a new stop's direction by its old number, whichever day it runs"
    with scenarios {
  service = each("mon", "tue")
  old_trips: List<Text> = ["5/0 {service} a=7:00 c=7:10", "9 mon b=7:30 a=7:40"]
  with_feeds(feed(old_trips), feed(["5/1 {service} a=7:00 c=7:10 b=7:20"]), () => {
    command = "old new --day 2027-01-11 --transfers t.csv"
    write_file("t.csv", "{transfers_header.trim()},from_direction\nT,b,5,b,9,4,0\n")
    expect run_command(command).exit_code == 0

    write_file("t.csv", "{transfers_header.trim()},from_direction\nT,b,5,b,9,4,1\n")
    expect run_command(command) == refused(
      1,
      `t.csv:2: from_direction "1" isn't a direction in which route 5 calls at stop b`,
    )
  })
}

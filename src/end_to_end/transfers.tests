// The command with --transfers.
import server/scenarios { CommandResult, run_command, write_file }
import ../feeds { ash_to_birch, feed, seasonal_feed }
import ../main { refused, transfers_header, with_feeds, with_one_trip }

test "a transfer counts only when it leaves the full walking time" with scenarios {
  onward: List<Text> = ["9 mon c=24:15 a=24:30"]
  with_feeds(
    feed(onward + ["5 mon a=23:00 b=24:11"]),
    feed(onward + ["5 mon a=23:00 b=24:12"]),
    () => {
      write_file("t.csv", "{transfers_header}Clinic,b,5,c,9,4\n")
      result = run_command("old new --day 2027-01-11 --transfers t.csv")
      expect result.stdout.contains("1 of 1 arrivals connected, now 0 of 1")
      expect result.stdout.contains("Broken connections\n  Clinic: 1 connection\n")
    },
  )
}

test "a rider who already had a long wait is followed, however far their bus moves" with scenarios {
  kept: List<Text> = [
    "5/0 mon a=7:00 b=7:10",
    "5/0 mon a=23:00 b=23:30",
    "9/0 mon b=7:15 c=7:40",
    "9/0 mon b=22:35 c=22:50",
    "12/0 mon b=7:15 d=7:40",
    "12/0 mon b=22:35 d=22:50",
    "12/0 mon b=23:35 d=23:50",
  ]
  with_feeds(
    feed(kept + ["5/0 mon a=21:50 b=22:10"]),
    feed(kept + ["5/0 mon a=21:50 b=22:40"]),
    () => {
      write_file("t.csv", "{transfers_header}To Cedar,b,5,b,9,4\nTo Dock,b,5,b,12,4\n")
      expect run_command("old new --day 2027-01-11 --transfers t.csv") == CommandResult {
        stdout: """
          Old: Monday 2027-01-11, 8 trips
          New: Monday 2027-01-11, 8 trips
          Transfer: To Cedar (walk 4 min, wait up to 15 min): 1 of 3 arrivals connected, now 1 of 3
          Transfer: To Dock (walk 4 min, wait up to 15 min): 2 of 3 arrivals connected, now 2 of 3

          LOSSES

          Broken connections
            To Cedar: 1 connection
              old: arrive 22:10, leave 22:35 after waiting 21 min
              new: arrive 22:40, too late for 22:35, no onward bus

          Longer transfer waits
            To Dock: 1 connection
              old: arrive 22:10, leave 22:35 after waiting 21 min
              new: arrive 22:40, too late for 22:35, leave 23:35 after waiting 51 min

          GAINS: none

          """,
      }
    },
  )
}

test "a long wait is a broken connection if no bus arrives all day" with scenarios {
  onward: List<Text> = ["9 mon b=22:35 c=22:50"]
  with_feeds(feed(onward + ["5 mon a=21:50 b=22:10"]), feed(onward), () => {
    write_file("t.csv", "{transfers_header}To Cedar,b,5,b,9,4\n")
    expect run_command("old new --day 2027-01-11 --transfers t.csv").stdout.contains("""
      Broken connections
        To Cedar: 1 connection
          old: arrive 22:10, leave 22:35 after waiting 21 min
          new: no bus arrives within 15 min of 22:10
      """)
  })
}

test "a transfer keeps to its own direction and longest wait, in losses and gains" with scenarios {
  kept: List<Text> = ["9/1 mon c=7:04 b=7:14 d=7:24", "9/0 mon b=9:15 c=9:25"]
  with_feeds(
    feed(
      kept
        + ash_to_birch("5/0", "7:00 8:00 9:00")
        + ["9/0 mon b=7:25 c=7:35", "9/0 mon b=8:20 c=8:30"]
    ),
    feed(
      kept + ash_to_birch("5/0", "7:00 8:00") + ["9/0 mon b=7:15 c=7:25", "9/0 mon b=8:15 c=8:25"]
    ),
    () => {
      header = "{transfers_header.trim()},to_direction,max_wait_minutes"
      write_file("t.csv", "{header}\nTo Cedar,b,5,b,9,4,0,10\n")
      expect run_command("old new --day 2027-01-11 --transfers t.csv --top 1") == CommandResult {
        stdout: """
          Old: Monday 2027-01-11, 7 trips
          New: Monday 2027-01-11, 6 trips
          Transfer: To Cedar (walk 4 min, wait up to 10 min): 2 of 3 arrivals connected, now 2 of 2

          LOSSES

          Broken connections
            To Cedar: 1 connection
              old: arrive 09:10, leave 09:15 after waiting 1 min
              new: no bus arrives within 10 min of 09:10

          Earlier last buses
            Ash [a], route 5: 1 h earlier, was 09:00, now 08:00
              old: 08:00 09:00
              new: 08:00
              also, by as much or less, at 1 other stop: Birch [b]

          Longer gaps between buses
            Birch [b], route 9 in direction 0: 5 min longer, was 55 min, now 1 h
              old: 07:25 08:20
              new: 07:15 08:15

          Longer average waits
            Birch [b], route 9 in direction 0: 14 s longer, was 27 min 30 s, now 27 min 44 s
              old: 07:25 08:20 09:15
              new: 08:15 09:15

          GAINS

          New connections
            To Cedar: 1 connection
              old: arrive 07:10, leave 07:25 after waiting 11 min
              new: arrive 07:10, leave 07:15 after waiting 1 min

          Shorter transfer waits
            To Cedar: 1 connection
              old: arrive 08:10, leave 08:20 after waiting 6 min
              new: arrive 08:10, leave 08:15 after waiting 1 min

          Earlier first buses
            Birch [b], route 9 in direction 0: 10 min earlier, was 07:25, now 07:15
              old: 07:25
              new: 07:15 08:15
            ... and 1 more, which --top can show

          """,
      }
    },
  )
}

test "a file of transfers that can't be used is refused" with scenarios {
  with_one_trip(() => {
    command = "old new --day 2027-01-11 --transfers t.csv"
    expect run_command(command) == refused(1, "t.csv: no such file or folder")
    write_file("t.csv", "{transfers_header}Clinic,b,5,c,9,4\n")
    expect run_command(command)
      == refused(1, "t.csv:2: route 9 doesn't call at stop c in either timetable")
  })
}

test "a transfer to or from a route that never runs is refused" with scenarios {
  (five, nine, route) = each(("mon", "never", "9"), ("never", "mon", "5"))
  var files = feed(["5/0 {five} a=7:00 b=7:10", "9/0 {nine} b=7:15 c=7:30"])
  files.calendar.add("\nnever,0,0,0,0,0,0,0,20270101,20271231")
  with_feeds(files, files, () => {
    write_file("t.csv", "{transfers_header}To Cedar,b,5,b,9,4\n")
    expect run_command("old new --day 2027-01-11 --transfers t.csv")
      == refused(1, "t.csv:2: route {route} doesn't call at stop b in either timetable")
  })
}

test "a transfer names a new stop's direction by its old number, whichever day it runs"
    with scenarios {
  service = each("mon", "tue")
  old_trips: List<Text> = ["5/0 {service} a=7:00 c=7:10", "9 mon b=7:30 a=7:40"]
  with_feeds(feed(old_trips), feed(["5/1 {service} a=7:00 c=7:10 b=7:20"]), () => {
    command = "old new --day 2027-01-11 --transfers t.csv"
    write_file("t.csv", "{transfers_header.trim()},from_direction\nT,b,5,b,9,4,0\n")
    expect run_command(command).exit_code == 0

    write_file("t.csv", "{transfers_header.trim()},from_direction\nT,b,5,b,9,4,1\n")
    expect run_command(command) == refused(
      1,
      `t.csv:2: from_direction "1" isn't a direction in which route 5 calls at stop b`,
    )
  })
}

test "a transfer may name the direction of a bus that runs on no compared day" with scenarios {
  nine = "9/0 jan b=7:30 d=7:40"
  with_feeds(
    seasonal_feed(["5/0 jan a=7:00 c=7:10", nine]),
    seasonal_feed(["5/1 jan a=7:00 c=7:10", "5/1 mar a=7:00 c=7:10 b=7:20", nine]),
    () => {
      write_file("t.csv", "{transfers_header.trim()},from_direction\nTo Dock,b,5,b,9,4,0\n")
      expect run_command("old new --day 2027-01-11 --transfers t.csv") == CommandResult {
        stdout: """
          Old: Monday 2027-01-11, 2 trips
          New: Monday 2027-01-11, 2 trips
          Transfer: To Dock (walk 4 min, wait up to 15 min): 0 of 0 arrivals connected, now 0 of 0

          No changes.

          """,
      }
    },
  )
}

test "a transfer's direction is followed on each day, however that day numbers it" with scenarios {
  winter: List<Text> = [
    "5/0 jan a=7:00 b=7:10 c=7:20",
    "5/1 jan c=9:00 b=9:10 a=9:20",
    "9/0 jan b=7:15 d=7:25",
  ]
  spring: List<Text> = [
    "5/1 mar a=7:00 b=7:12 c=7:20",
    "5/0 mar c=9:00 b=9:10 a=9:20",
    "9/0 mar b=7:15 d=7:25",
  ]
  with_feeds(seasonal_feed(winter), seasonal_feed(winter + spring), () => {
    write_file("t.csv", "{transfers_header.trim()},from_direction\nTo Dock,b,5,b,9,4,0\n")
    days = "--day 2027-01-11 --day 2027-01-11:2027-03-08"
    expect run_command("old new {days} --transfers t.csv") == CommandResult {
      stdout: """
        Old: Monday 2027-01-11, 3 trips
        New: Monday 2027-01-11, 3 trips
        Transfer: To Dock (walk 4 min, wait up to 15 min): 1 of 1 arrivals connected, now 1 of 1

        No changes.

        ========================================

        Old: Monday 2027-01-11, 3 trips
        New: Monday 2027-03-08, 3 trips
        Transfer: To Dock (walk 4 min, wait up to 15 min): 1 of 1 arrivals connected, now 0 of 1

        LOSSES

        Broken connections
          To Dock: 1 connection
            old: arrive 07:10, leave 07:15 after waiting 1 min
            new: arrive 07:12, too late for 07:15, no onward bus

        Later first buses
          Birch [b], route 5 in direction 0: 2 min later, was 07:10, now 07:12
            old: 07:10
            new: 07:12

        GAINS

        Later last buses
          Birch [b], route 5 in direction 0: 2 min later, was 07:10, now 07:12
            old: 07:10
            new: 07:12

        Shorter gaps between buses
          Birch [b], routes 5, 9 together: 2 min shorter, was 5 min, now 3 min
            old: 07:10 07:15
            new: 07:12 07:15

        """,
    }
  })
}

test "a transfer can't name a direction if a bus there has none, on whatever date" with scenarios {
  winter: List<Text> = ["5/0 jan a=7:00 b=7:10", "9/0 jan b=7:15 c=7:25"]
  with_feeds(seasonal_feed(winter), seasonal_feed(winter + ["9 mar b=7:15 c=7:25"]), () => {
    write_file("t.csv", "{transfers_header.trim()},to_direction\nTo Cedar,b,5,b,9,4,0\n")
    expect run_command("old new --day 2027-01-11 --transfers t.csv") == refused(
      1,
      `t.csv:2: to_direction "0" can't be used, since some of route 9's trips have no direction_id`,
    )
  })
}

// These tests run the real main on a simulated machine.
import server/scenarios { CommandResult, run_command, start_command, write_file }
import ./feeds { feed }

fn with_feeds(old_files: Files, new_files: Files, scene: fn()) {
  scenarios.run(main, autostart: false, () => {
    write_feed("old", old_files)
    write_feed("new", new_files)
    scene()
  })
}

fn write_feed(folder: Str, files: Files) {
  write_file("{folder}/stops.txt", files.stops)
  write_file("{folder}/routes.txt", files.routes)
  write_file("{folder}/trips.txt", files.trips)
  write_file("{folder}/stop_times.txt", files.stop_times)
  write_file("{folder}/calendar.txt", files.calendar)
}

fn with_one_trip(scene: fn()) {
  with_feeds(feed(["5 mon a=7:00 b=7:10"]), feed(["5 tue a=7:00 b=7:10"]), scene)
}

fn refused(exit_code: u8, message: Str) -> CommandResult {
  CommandResult { exit_code, stderr: "cutfinder: {message}\n" }
}

test "each chosen day gets a report, and may be a different date in each version" with scenarios {
  with_one_trip(() => {
    expect run_command("old new --day 2027-01-11:2027-01-19 --day 2027-01-13") == CommandResult {
      stdout: """
        Old: Monday 2027-01-11, 1 trip
        New: Tuesday 2027-01-19, 1 trip

        No changes.

        ========================================

        Old: Wednesday 2027-01-13, 0 trips
        New: Wednesday 2027-01-13, 0 trips

        No changes.

        """,
    }
  })
}

test "a day that doesn't exist, or isn't covered, is refused" with scenarios {
  with_one_trip(() => {
    expect run_command("old new --day 2027-02-30") == refused(
      2,
      "--day 2027-02-30: expected a date that exists, as in 2027-01-11, or OLD_DATE:NEW_DATE",
    )
    expect run_command("old new --day 2027-01-11 --day 2027-01-11:2027-02-01")
      == refused(1, "new doesn't cover 2027-02-01: it has 2027-01-01 to 2027-01-31")
    expect run_command("old new").exit_code == 2
  })
}

test "a feed that can't be used is refused, with the place of its mistake" with scenarios {
  with_one_trip(() => {
    expect run_command("old gone --day 2027-01-11")
      == refused(1, "gone/stops.txt: no such file or folder")

    write_file("new.zip", "PK")
    expect run_command("old new.zip --day 2027-01-11")
      == refused(1, "new.zip isn't a folder. If it's a zipped feed, unzip it first")

    write_file("new/calendar_dates.txt", "service_id,date,exception_type\nmon,20270230,1\n")
    expect run_command("old new/ --day 2027-01-11")
      == refused(1, `new/calendar_dates.txt:2: date "20270230" isn't a date that exists`)
  })
}

const transfers_header = "name,from_stop,from_route,to_stop,to_route,walk_minutes\n"

test "a transfer counts only when it leaves the full walking time" with scenarios {
  onward: List<Text> = ["9 mon c=24:15 a=24:30"]
  with_feeds(
    feed(onward + ["5 mon a=23:00 b=24:11"]),
    feed(onward + ["5 mon a=23:00 b=24:12"]),
    () => {
      write_file("t.csv", "{transfers_header}Clinic,b,5,c,9,4\n")
      result = run_command("old new --day 2027-01-11 --transfers t.csv")
      expect result.stdout.contains("1 of 1 arrivals connected, now 0 of 1")
      expect result.stdout.contains("Broken connections\n  Clinic: 1 connection\n")
    },
  )
}

test "a file of transfers that can't be used is refused" with scenarios {
  with_one_trip(() => {
    command = "old new --day 2027-01-11 --transfers t.csv"
    expect run_command(command) == refused(1, "t.csv: no such file or folder")
    write_file("t.csv", "{transfers_header}Clinic,b,5,c,9,4\n")
    expect run_command(command)
      == refused(1, "t.csv:2: route 9 doesn't call at stop c in either timetable")
  })
}

test "a reader that goes away ends the tool with 141" with scenarios {
  with_one_trip(() => {
    process = start_command("old new --day 2027-01-11")
    process.close_output()
    expect process.wait_for_exit(1m) == 141
  })
}

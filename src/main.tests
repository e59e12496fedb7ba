// Runs the real main on a simulated machine. Here are the helpers for that, and the tests of days,
// feeds and exit codes. Each other subject has a file in end_to_end/.
import random { Rng }
import server/scenarios { CommandResult, run_command, start_command, write_file }
import ./feeds { feed }
import ./samples { Journey }

pub const transfers_header = "name,from_stop,from_route,to_stop,to_route,walk_minutes\n"

pub fn with_feeds(old_files: Files, new_files: Files, scene: fn()) {
  scenarios.run(main, autostart: false, () => {
    write_feed("old", old_files)
    write_feed("new", new_files)
    scene()
  })
}

fn write_feed(folder: Str, files: Files) {
  write_file("{folder}/stops.txt", files.stops)
  write_file("{folder}/routes.txt", files.routes)
  write_file("{folder}/trips.txt", files.trips)
  write_file("{folder}/stop_times.txt", files.stop_times)
  write_file("{folder}/calendar.txt", files.calendar)
  if files.calendar_dates != "" {
    write_file("{folder}/calendar_dates.txt", files.calendar_dates)
  }

  if files.frequencies != "" { write_file("{folder}/frequencies.txt", files.frequencies) }
}

pub fn with_one_trip(scene: fn()) {
  with_feeds(feed(["5 mon a=7:00 b=7:10"]), feed(["5 tue a=7:00 b=7:10"]), scene)
}

// Compares the two lists of trips on Monday, and expects just this report.
pub fn expect_report(old_trips: [Text], new_trips: [Text], options: Str = "", stdout: Str) {
  with_feeds(feed(old_trips), feed(new_trips), () => {
    expect run_command("old new --day 2027-01-11 {options}") == CommandResult { stdout }
  })
}

// Runs the scene `count` times on one machine, each time with random numbers of its own.
pub fn with_draws(first_seed: u32, count: Int, scene: fn(edit Rng)) {
  scenarios.run(main, autostart: false, () => {
    for draw in 0..count {
      var rng = random.new(u64(first_seed) * u64(count) + u64(draw))
      scene(edit rng)
    }
  })
}

pub fn write_journeys(was: [Journey], now: [Journey], new_names: Map<Text, Text> = Map()) {
  write_feed("old", samples.files_of(was))
  write_feed("new", samples.files_of(now, new_names))
}

pub fn rename_options(new_names: Map<Text, Text>) -> Text {
  new_names.map((route, name) => " --renamed '{route}={name}'").join("")
}

pub fn refused(exit_code: u8, message: Str) -> CommandResult {
  CommandResult { exit_code, stderr: "cutfinder: {message}\n" }
}

test "each chosen day gets a report, and may be a different date in each version" with scenarios {
  with_one_trip(() => {
    expect run_command("old new --day 2027-01-11:2027-01-19 --day 2027-01-13") == CommandResult {
      stdout: """
        Old: Monday 2027-01-11, 1 trip
        New: Tuesday 2027-01-19, 1 trip

        No changes.

        ========================================

        Old: Wednesday 2027-01-13, 0 trips
        New: Wednesday 2027-01-13, 0 trips

        No changes.

        """,
    }
  })
}

test "a day that doesn't exist, or isn't covered, is refused" with scenarios {
  with_one_trip(() => {
    expect run_command("old new --day 2027-02-30") == refused(
      2,
      "--day 2027-02-30: expected a date that exists, as in 2027-01-11, or OLD_DATE:NEW_DATE",
    )
    expect run_command("old new --day 2027-01-11 --day 2027-01-11:2027-02-01")
      == refused(1, "new doesn't cover 2027-02-01: it has 2027-01-01 to 2027-01-31")
    expect run_command("old new").exit_code == 2
  })
}

test "a timetable of one added date covers no other, and no day's report is printed"
    with scenarios {
  files = Files {
    ..feed(["5/0 jan a=7:00 b=7:10", "9/0 jan b=7:15 c=7:25"]),
    calendar: "",
    calendar_dates: "service_id,date,exception_type\njan,20270111,1\n",
  }

  with_feeds(files, files, () => {
    expect run_command("old new --day 2027-01-11 --day 2027-01-11:2027-01-12")
      == refused(1, "new doesn't cover 2027-01-12: it has 2027-01-11 to 2027-01-11")
  })
}

test "a timetable that only removes dates covers none, and isn't a cut of every bus"
    with scenarios {
  with_one_trip(() => {
    write_file("new/calendar.txt", "")
    write_file("new/calendar_dates.txt", "service_id,date,exception_type\ntue,20270111,2\n")
    expect run_command("old new --day 2027-01-11")
      == refused(1, "new doesn't cover 2027-01-11: it has no dates")
  })
}

test "a feed that can't be used is refused, with the place of its mistake" with scenarios {
  with_one_trip(() => {
    expect run_command("old gone --day 2027-01-11")
      == refused(1, "gone/stops.txt: no such file or folder")

    write_file("new.zip", "PK")
    expect run_command("old new.zip --day 2027-01-11")
      == refused(1, "new.zip isn't a folder. If it's a zipped feed, unzip it first")

    write_file("new/calendar_dates.txt", "service_id,date,exception_type\nmon,20270230,1\n")
    expect run_command("old new/ --day 2027-01-11")
      == refused(1, `new/calendar_dates.txt:2: date "20270230" isn't a date that exists`)
  })
}

test "an optional file is read, and one that can't be isn't taken to be missing" with scenarios {
  with_one_trip(() => {
    command = "old new --day 2027-01-11:2027-01-12"
    write_file(
      "old/frequencies.txt",
      "trip_id,start_time,end_time,headway_secs\n0,7:00:00,26:00:00,3600\n",
    )
    expect run_command(command).stdout.contains("route 5: 18 h earlier, was 25:00, now 07:00")

    write_file("new/calendar_dates.txt/inner", "")
    expect run_command(command) == refused(1, "new/calendar_dates.txt: it's a folder")
  })
}

test "a reader that goes away ends the tool with 141" with scenarios {
  with_one_trip(() => {
    process = start_command("old new --day 2027-01-11")
    process.close_output()
    expect process.wait_for_exit(1m) == 141
  })
}

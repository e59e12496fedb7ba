// cutfinder OLD NEW --day DATE
//
// Reads the files and the command line. The other modules use no port but glibc's.
import cli
import io
import system
import time { Date }
import ./calendar { DayPair }
import ./clock
import ./directions
import ./gtfs { Files }
import ./numbering { Numbering }
import ./parts { Part }
import ./renames { Rename }
import ./report
import ./service_day { NotCovered, ServiceDay }
import ./sheet { Problem }
import ./timetable { Timetable }
import ./transfer_file { Feeds }
import ./transfers { Transfer }

// Compares two bus timetables stop by stop. OLD and NEW are folders with unzipped GTFS feeds.
data Options {
  old_feed: cli.File,
  new_feed: cli.File,
  days: Days,            // a date such as 2027-01-11, or OLD_DATE:NEW_DATE
  parts: List<Text>,     // a part of the day to compare too, such as Peak=07:00-09:00
  renamed: List<Text>,   // a route's old name and its new one, such as 5=5A
  transfers: cli.File?,  // a CSV file that names the transfers to check
  top: report.Top = 5,   // how many entries to show under each heading
  each_stop: Bool,       // give each stop its own entry, and don't group a route's stops
}

type Days = List<Text> where it.size > 0, "is needed at least once"

Options is cli.Cli {
  old_feed as "OLD",
  new_feed as "NEW",
  days as "--day DATE",
  parts as "--part NAME=FROM-TO",
  renamed as "--renamed OLD=NEW"
}

// The message says which input can't be used, and why.
type BadInput { message: Text }

fn parse_day(text: Str) -> DayPair? {
  (old_date, new_date) = text.cut(':')
  DayPair {
    old_date: try clock.parse_date(old_date),
    new_date: try clock.parse_date(new_date else old_date),
  }
}

fn read_optional(path: Path) -> Text {
  io.read_text(path) catch io.Error { reason: :missing, .. } { "" }
}

fn read_files(folder: Path) -> Files {
  Files {
    stops: io.read_text("{folder}/stops.txt"),
    routes: io.read_text("{folder}/routes.txt"),
    trips: io.read_text("{folder}/trips.txt"),
    stop_times: io.read_text("{folder}/stop_times.txt"),
    calendar: read_optional("{folder}/calendar.txt"),
    calendar_dates: read_optional("{folder}/calendar_dates.txt"),
    frequencies: read_optional("{folder}/frequencies.txt"),
  }
}

fn read_timetable(folder: cli.File) -> Timetable {
  gtfs.parse(read_files(folder.path())) catch e {
    message = match e {
      io.Error(error) if error.reason is :not_folder =>
        "{folder.text()} isn't a folder. If it's a zipped feed, unzip it first"
      io.Error(error) => error.unquoted()
      Problem(problem) => "{folder.text().trim_suffix("/")}/{problem}"
    }

    fail BadInput { message }
  }
}

fn read_transfers(file: cli.File, feeds: Feeds) -> List<Transfer> {
  text = io.read_text(file.path()) catch e { fail BadInput { message: e.unquoted() } }
  transfer_file.parse(file.text(), text, feeds) catch e { fail BadInput { message: "{e}" } }
}

fn day_of(source: Timetable, date: Date, numbering: Numbering, folder: cli.File) -> ServiceDay {
  ServiceDay.of(source, date, numbering) catch NotCovered { coverage, .. } {
    covered = if coverage is some(dates) { "{dates.first} to {dates.last}" } else { "no dates" }
    fail BadInput { message: "{folder.text()} doesn't cover {date}: it has {covered}" }
  }
}

// Nothing is printed until every day has been compared, so a failure leaves no partial report.
fn compare(options: Options, days: [DayPair], day_parts: [Part], renamed: [Rename]) -> Text {
  proved require renames.are_distinct(renamed)

  old_timetable = read_timetable(options.old_feed)
  var new_timetable = read_timetable(options.new_feed)
  renames.undo(renamed, days, old_timetable, edit new_timetable) catch e {
    fail BadInput {
      message: "--renamed \"{e.rename.old_name}={e.rename.new_name}\": {e.message()}",
    }
  }

  matched_days = days.map(day => directions.match_on(day, old_timetable, new_timetable))
  var named = List<Transfer>()
  if options.transfers is some(file) {
    new_numbering = directions.match_other_dates(matched_days, old_timetable, new_timetable)
    named = read_transfers(file, Feeds { old_timetable, new_timetable, new_numbering, renamed })
  }

  layout = report.Layout { top: options.top, each_stop: options.each_stop }
  var reports = List<Text>()
  for day in matched_days {
    old_day = day_of(old_timetable, day.dates.old_date, Numbering.as_listed(), options.old_feed)
    new_day = day_of(new_timetable, day.dates.new_date, day.numbering, options.new_feed)
    reports.push(
      report.write(old_day, new_day, named, layout, :whole_day, renamed)
        + day_parts.map(part => report.write(old_day, new_day, named, layout, :part(part))).join("")
    )
  }

  reports.join("\n{"=".repeat(40)}\n\n")
}

fn report_error(exit_code: u8, message: Str) -> u8 {
  io.report(exit_code, "cutfinder: {system.unquoted_line(message)}")
}

fn main() -> u8 {
  options = cli.read<Options>("cutfinder") catch e { return cli.report(e) }
  var days = List<DayPair>()
  for text in options.days {
    days.push(
      parse_day(text) else return report_error(
        2,
        "--day {text}: expected a date that exists, as in 2027-01-11, or OLD_DATE:NEW_DATE",
      )
    )
  }

  day_parts = parts.parse(options.parts) catch e {
    return report_error(2, "--part \"{e.text}\": {e.mistake.message}")
  }

  renamed = renames.parse(options.renamed) catch e {
    return report_error(2, "--renamed \"{e.text}\": {e.mistake.message}")
  }

  output = compare(options, days, day_parts, renamed) catch e { return report_error(1, e.message) }
  io.with_stdout(print => print(output)) catch e { return report_error(3, "output was lost: {e}") }
  0
}

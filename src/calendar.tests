import ./feeds { january }
import ./sheet { Problem }

const weekly_header =
  "service_id,monday,tuesday,wednesday,thursday,friday,saturday,sunday,start_date,end_date\n"

const exceptions_header = "service_id,date,exception_type\n"

fn calendar_of(weekly: Str, exceptions: Str) -> Calendar {
  Calendar.parse("{weekly_header}{weekly}", "{exceptions_header}{exceptions}")
}

fn days_run(calendar: Calendar, id: Str) -> List<Int> {
  january(1).through(january(31)).filter(date => calendar.runs_on(id, date)).map(date => date.day)
}

test "a service runs on its weekdays, from its first date to its last" {
  calendar = calendar_of("a,1,0,0,0,0,0,1,20270104,20270117", "")
  expect days_run(calendar, "a") == [4, 10, 11, 17]
  expect calendar.coverage() == DateRange { first: january(4), last: january(17) }
}

test "an exception overrides the week" {
  calendar = calendar_of(
    "a,1,0,0,0,0,0,0,20270104,20270117",
    "a,20270111,2\na,20270120,1\na,20270125,2\nb,20270102,1",
  )
  expect days_run(calendar, "a") == [4, 20] and days_run(calendar, "b") == [2]
  expect calendar.coverage() == DateRange { first: january(2), last: january(20) }
}

test "a calendar that only removes dates covers none" {
  expect calendar_of("", each("", "a,20270111,2")).coverage() is none
}

test "service dates are verified" {
  expect calendar_of("a,1,1,1,1,1,1,1,20270101,20270229", "") fails Problem {
    file: "calendar.txt",
    line_number: 2,
    message: `end_date "20270229" isn't a date that exists`,
  }

  expect calendar_of("a,1,1,1,1,1,1,1,20270102,20270101", "") fails Problem {
    message: `end_date "20270101" is before start_date`,
    ..,
  }

  expect calendar_of("", "a,20270431,1") fails Problem {
    file: "calendar_dates.txt",
    line_number: 2,
    ..,
  }
}

test "a calendar that contradicts itself is refused" {
  expect calendar_of("a,1,1,1,1,1,1,1,20270101,20270102\n".repeat(2), "") fails Problem {
    line_number: 3,
    message: `service_id "a" is listed twice`,
    ..,
  }

  expect calendar_of("", "a,20270111,1\na,20270111,1\na,20270111,2") fails Problem {
    line_number: 4,
    message: `date "20270111" is both added and removed`,
    ..,
  }
}

test "each weekday's column gives that weekday" {
  weekday = each(0..7)
  flags = List.filled_by(7, at => if at == weekday { "1" } else { "0" }).join(",")
  expect days_run(calendar_of("a,{flags},20270104,20270110", ""), "a") == [4 + weekday]
}

test "a service may run for a single date" {
  expect days_run(calendar_of("a,1,1,1,1,1,1,1,20270111,20270111", ""), "a") == [11]
}

test "a service that's listed may never run" {
  calendar = calendar_of(
    """
      endless,0,0,0,0,0,0,1,20270104,99991231
      last_day,1,0,0,0,0,0,0,20270104,20270111
      added,0,0,0,0,0,0,0,20270104,20270117
      no_weekday,0,0,0,0,0,0,0,20270104,99991231
      too_short,0,0,0,0,0,0,1,20270104,20270109
      removed,1,0,0,0,0,0,0,20270104,20270110
      """,
    "last_day,20270104,2\nadded,20270120,1\nremoved,20270104,2\nonly_removed,20270104,2",
  )
  expect ["endless", "last_day", "added"].all(id => calendar.ever_runs(id))
  expect not calendar.ever_runs(each("no_weekday", "too_short", "removed", "only_removed", "other"))
}

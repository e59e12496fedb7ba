// Which services run on which dates, from GTFS's calendar.txt and calendar_dates.txt.
import time { Date }
import ./sheet { Sheet }

const weekday_names: [Str; 7] = [
  "monday", "tuesday", "wednesday", "thursday", "friday", "saturday", "sunday",
]

pub data DateRange { first: Date, last: Date }

pub fn DateRange.has(self, date: Date) -> Bool { @first <= date <= @last }

// A day to compare, which may be a different date in each timetable.
pub data DayPair { old_date: Date, new_date: Date }

// `weekdays` starts with Monday.
data Weekly { dates: DateRange, weekdays: [Bool; 7] }

// An exception is true for a date that's added, and false for one that's removed.
data Service { weekly: Weekly? = none, exceptions: Map<Date, Bool> = Map() }

fn Service.runs_on(self, date: Date) -> Bool {
  if @exceptions.get(date) is some(is_added) { return is_added }
  @weekly is some(weekly) and weekly.dates.has(date) and weekly.weekdays[date.weekday() - 1]
}

pub type Calendar { services: Map<Text, Service> }

// Takes the text of calendar.txt and calendar_dates.txt, either of which may be empty.
pub fn Calendar.parse(weekly: Str, exceptions: Str) -> Calendar {
  var calendar = Calendar { services: Map() }
  calendar.read_weekly(weekly)
  calendar.read_exceptions(exceptions)
  calendar
}

fn Calendar.read_weekly(edit self, text: Str) {
  var rows = Sheet.optional("calendar.txt", text)
  id = rows.column("service_id")
  start = rows.column("start_date")
  end = rows.column("end_date")
  weekday_columns = weekday_names.map(name => rows.column(name))

  while rows.next_row() {
    dates = DateRange { first: rows.date(start), last: rows.date(end) }
    if dates.last < dates.first { fail rows.bad_cell(end, "is before start_date") }

    var weekdays = [false; 7]
    for at, column in weekday_columns { weekdays[at] = rows.number(column, 0, 1) == 1 }

    if @services.has(rows.filled_cell(id)) { fail rows.bad_cell(id, "is listed twice") }
    @services[rows.cell(id)] = Service { weekly: Weekly { dates, weekdays } }
  }
}

fn Calendar.read_exceptions(edit self, text: Str) {
  var rows = Sheet.optional("calendar_dates.txt", text)
  id = rows.column("service_id")
  date_column = rows.column("date")
  kind = rows.column("exception_type")

  while rows.next_row() {
    date = rows.date(date_column)
    is_added = rows.number(kind, 1, 2) == 1
    edit service = @services.get_or_insert(rows.filled_cell(id), Service {})
    if service.exceptions.get(date) == not is_added {
      fail rows.bad_cell(date_column, "is both added and removed")
    }

    service.exceptions[date] = is_added
  }
}

// Whether the date is added to the service, or is one of its weekly dates and isn't removed.
pub spec fn Calendar.lists(self, id: Str, date: Date) -> Bool {
  service = @services.get(id) else return false
  is_weekly = service.weekly is some(weekly)
    and weekly.dates.first <= date <= weekly.dates.last
    and weekly.weekdays.get(date.weekday() - 1) == true
  service.exceptions.get(date) == true or (is_weekly and service.exceptions.get(date) != false)
}

// Whether the date is added to the service, or is the first or last of its weekly dates.
spec fn Service.names(self, date: Date) -> Bool {
  @exceptions.get(date) == true
    or (@weekly is some(weekly) and (date == weekly.dates.first or date == weekly.dates.last))
}

pub spec fn Calendar.names(self, date: Date) -> Bool {
  any _, service in @services { service.names(date) }
}

pub spec fn Calendar.covers(self, date: Date) -> Bool {
  (any first: Date { first <= date and @names(first) })
    and any last: Date { date <= last and @names(last) }
}

pub fn Calendar.has_service(self, id: Str) -> Bool { @services.has(id) }

pub fn Calendar.runs_on(self, id: Str, date: Date) -> Bool {
  claim result == @lists(id, date)

  @services.get(id) is some(service) and service.runs_on(date)
}

// A service can be listed and still have no date, as when each of its dates is removed.
pub fn Calendar.ever_runs(self, id: Str) -> Bool {
  claim result == any date: Date { @lists(id, date) }

  service = @services.get(id) else return false
  if service.exceptions.any((_, is_added) => is_added) { return true }
  weekly = service.weekly else return false
  if not weekly.weekdays.has(true) { return false }

  // Some feeds end in 9999, so this doesn't make a list of the dates.
  (first, last) = (weekly.dates.first.day_number(), weekly.dates.last.day_number())
  for number in first..last + 1 {
    invariant every day in first..number { not @lists(id, time.date_of_epoch_day(day)) }

    if service.runs_on(Date.from_day_number(number)) { return true }
  }

  prove every date: Date { not @lists(id, date) } by {
    time.epoch_day_round_trip(date)
    time.epoch_day_is_monotonic(date, weekly.dates.first)
    time.epoch_day_is_monotonic(weekly.dates.last, date)
  }

  false
}

// From the first date that any service is listed for to the last, or none if there's no such date.
pub fn Calendar.coverage(self) -> DateRange? {
  claim if result is some(range) { @names(range.first) and @names(range.last) }
  claim every date: Date {
    if @names(date) { result is some(range) and range.first <= date <= range.last }
  }

  // No date on which a bus runs is left out.
  claim every id: Text {
    every date: Date {
      if @lists(id, date) { result is some(range) and range.first <= date <= range.last }
    }
  }

  dates = @services.values().flat_map(service => service.named_dates())
  prove every date: Date { dates.has(date) == @names(date) }
  DateRange { first: try dates.min(), last: try dates.max() }
}

fn Service.named_dates(self) -> List<Date> {
  claim every date: Date { result.has(date) == @names(date) }

  var dates = List<Date>()
  if @weekly is some(weekly) { dates.extend([weekly.dates.first, weekly.dates.last]) }
  for date, is_added in @exceptions {
    if is_added { dates.push(date) }
  }

  dates
}

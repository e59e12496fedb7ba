// The rules of NOTES.md that compare two whole timetables, each on a date of its own.
import time { Date }
import ./connections { Setback }
import ./numbering { Numbering }
import ./parts { Part, Period }
import ./renames { Rename }
import ./report { Layout }
import ./service_day { ServiceDay }
import ./shortfalls { Kind }
import ./stop_changes
import ./times { Times }
import ./timetable { Timetable, Visit }
import ./transfers { Transfer }

// A timetable, a date and a numbering, with a day of which `ServiceDay.of`'s claim is true.
pub type Version { source: Timetable, date: Date, numbering: Numbering, day: ServiceDay }
  claim @day.is_day_of(@source, @date, @numbering)

spec fn Version.lists(self, visit: Visit) -> Bool { @source.lists(@date, visit, @numbering) }

// Rule 2. It's enough that both list the same buses, in whatever trips and order.
pub proof fn identical_timetables_show_no_changes(
  one: Version,
  other: Version,
  named: [Transfer],
  layout: Layout,
  period: Period,
  renamed: [Rename],
) {
  require every visit: Visit { one.lists(visit) == other.lists(visit) }

  claim if report.write(one.day, other.day, named, layout, period, renamed) returns page
      and report.printed(report.no_changes) returns last_line {
    page.ends_with(last_line)
  }
}

// Rule 5. A gain is a loss with the two swapped, so this also says that removing buses is no gain.
pub proof fn adding_buses_is_no_loss(fewer: Version, more: Version, period: Period) {
  require every visit: Visit {
    if fewer.lists(visit) { more.lists(visit) }
  }

  claim stop_changes.find(fewer.day, more.day, period).is_empty()
}

// Rule 4, with `end` as :last_bus or :first_bus. If a rider's route now has no bus at their
// stop that goes their way and is as late as theirs, or as early, they're told.
pub proof fn no_rider_is_cut_off_unannounced(
  old_version: Version,
  new_version: Version,
  ride: Visit,
  end: Kind,
) {
  require end is :last_bus | :first_bus
  require old_version.lists(ride)

  // An arrival counts unless the route's departures there have lost at least as much.
  require ride.event == :departure
    or not stop_changes.departures_lose_as_much(ride, end, old_version.day, new_version.day)

  require every other: Visit {
    if new_version.lists(other)
        and stop_changes.can_stand_in(other, ride, old_version.day, new_version.day) {
      if end == :last_bus { other.moment < ride.moment } else { other.moment > ride.moment }
    }
  }

  claim if stop_changes.find(old_version.day, new_version.day) returns changes {
    any change in changes { change.tells_of(ride, end) }
  }

  // What's required of the timetables holds of their days, which is where `find`'s claim begins.
  prove stop_changes.is_cut_off(ride, end, old_version.day, new_version.day)
}

// Rule 8, at stops. A part has only departures. Each gap, and each first or last bus, is as true of
// the whole day's buses as the day's own are.
pub proof fn edges_invent_nothing(better: ServiceDay, worse: ServiceDay, part: Part) {
  claim if stop_changes.find(better, worse, :part(part)) returns changes {
    every change in changes {
      change.basis == :departures and change.is_true_of(better, worse)
    }
  }
}

// Rule 8, at transfers. A part has just the day's setbacks whose old arrival is in it.
pub proof fn edges_break_no_connection(
  transfer: Transfer,
  better: ServiceDay,
  worse: ServiceDay,
  part: Part,
  setback: Setback,
) {
  claim transfer.setbacks_during(:part(part), better, worse).has(setback)
    == (transfer.setbacks(better, worse).has(setback)
      and part.from <= setback.better.arrives < part.to)
}

spec fn is_made_of(whole: Part, earlier: Part, later: Part) -> Bool {
  whole.from == earlier.from and earlier.to == later.from and later.to == whole.to
}

// Rule 9, for departures, and for a transfer's arrivals.
pub proof fn parts_count_each_bus_once(buses: Times, whole: Part, earlier: Part, later: Part) {
  require is_made_of(whole, earlier, later)

  claim buses.during(:part(whole)).all.size
    == buses.during(:part(earlier)).all.size + buses.during(:part(later)).all.size
}

// Rule 9, for connections.
pub proof fn parts_count_each_broken_connection_once(
  transfer: Transfer,
  better: ServiceDay,
  worse: ServiceDay,
  whole: Part,
  earlier: Part,
  later: Part,
) {
  require is_made_of(whole, earlier, later)

  claim broken_count(transfer.setbacks_during(:part(whole), better, worse))
    == broken_count(transfer.setbacks_during(:part(earlier), better, worse))
      + broken_count(transfer.setbacks_during(:part(later), better, worse))
}

spec fn broken_count(setbacks: [Setback]) -> Int {
  setbacks.count(setback => setback.harm == :broken)
}

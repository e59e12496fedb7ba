// When a rename fits the timetables, and what undoing it may change. Only claims use these.
part of renames

pub spec fn are_distinct(renames: [Rename]) -> Bool {
  renames.all_distinct(rename => rename.old_name)
    and renames.all_distinct(rename => rename.new_name)
}

// The new timetable may use the old name on a compared date only if it's another rename's new name.
spec fn Rename.fits(
  self,
  renames: [Rename],
  days: [DayPair],
  old_timetable: Timetable,
  new_timetable: Timetable,
) -> Bool {
  runs(old_timetable, @old_name)
    and runs(new_timetable, @new_name)
    and (every day in days {
      not is_unchanged(@old_name, day, old_timetable, new_timetable)
        and not is_unchanged(@new_name, day, old_timetable, new_timetable)
    })
    and ((every trip in new_timetable.trips {
      trip.line.route != @old_name or is_idle(trip, days, new_timetable)
    }) or any other in renames { other.new_name == @old_name })
}

// Whether the route has a trip on some date.
spec fn runs(source: Timetable, route: Text) -> Bool {
  any trip in source.trips {
    trip.line.route == route and any date: Date { source.calendar.lists(trip.service, date) }
  }
}

// Whether the route has buses on the day, and just the same ones under that name in both versions.
spec fn is_unchanged(route: Text, day: DayPair, was: Timetable, now: Timetable) -> Bool {
  opaque
  (any passing: Passing { passes(was, route, day.old_date, passing) }) and every passing: Passing {
    passes(was, route, day.old_date, passing) == passes(now, route, day.new_date, passing)
  }
}

spec fn is_named(route: Text, renames: [Rename]) -> Bool {
  any rename in renames { route == rename.old_name or route == rename.new_name }
}

// Whether the trip has a name that a renamed route will get back, and runs on no compared day.
spec fn is_leftover(trip: Trip, renames: [Rename], days: [DayPair], source: Timetable) -> Bool {
  opaque
  is_freed(trip.line.route, renames) and is_idle(trip, days, source)
}

// Whether it's an old name that no rename has as its new one.
spec fn is_freed(route: Text, renames: [Rename]) -> Bool {
  (any rename in renames { rename.old_name == route })
    and every rename in renames { rename.new_name != route }
}

// Whether the new timetable's trip runs on no compared day.
spec fn is_idle(trip: Trip, days: [DayPair], source: Timetable) -> Bool {
  every day in days { not source.calendar.lists(trip.service, day.new_date) }
}

spec fn without_leftovers(renames: [Rename], days: [DayPair], source: Timetable) -> Timetable {
  with_trips(source, source.trips.filter(trip => not is_leftover(trip, renames, days, source)))
}

spec fn list_the_same(day: DayPair, was: Timetable, now: Timetable) -> Bool {
  opaque
  every visit: Visit {
    was.lists(day.old_date, visit, Numbering.as_listed())
      == now.lists(day.new_date, visit, Numbering.as_listed())
  }
}

spec fn with_trips(source: Timetable, trips: [Trip]) -> Timetable {
  var changed = source
  changed.trips = trips
  changed
}

spec fn differs_only_in_names(now: Timetable, given: Timetable) -> Bool {
  identical(now, with_trips(given, now.trips))
    and now.trips.size == given.trips.size
    and every at, trip in given.trips {
      now.trips[at] == Trip { ..trip, line: Line { ..trip.line, route: now.trips[at].line.route } }
    }
}

// A leftover runs on no compared day, so the day has the same buses without it.
proof fn leftovers_change_no_day(
  day: DayPair,
  renames: [Rename],
  days: [DayPair],
  was: Timetable,
  given: Timetable,
) {
  spec kept = without_leftovers(renames, days, given)

  require days.has(day)

  claim list_the_same(day, was, kept) == list_the_same(day, was, given)
  claim every route: Text {
    is_unchanged(route, day, was, kept) == is_unchanged(route, day, was, given)
  }

  prove every visit: Visit {
    kept.lists(day.new_date, visit, Numbering.as_listed())
      == given.lists(day.new_date, visit, Numbering.as_listed())
  }

  prove every route: Text {
    every passing: Passing {
      passes(kept, route, day.new_date, passing) == passes(given, route, day.new_date, passing)
    }
  }
}

// Where two versions list the same buses, a route that isn't unchanged has none to rename.
proof fn stay_the_same(day: DayPair, was: Timetable, given: Timetable, now: Timetable) {
  require list_the_same(day, was, given), differs_only_in_names(now, given)
  require every at, trip in given.trips {
    now.trips[at].line.route == trip.line.route
      or not is_unchanged(trip.line.route, day, was, given)
  }

  claim list_the_same(day, was, now)

  prove every route: Text {
    every passing: Passing {
      passes(was, route, day.old_date, passing) == passes(given, route, day.new_date, passing)
    }
  } by {
    // A route's passings are its visits, with their directions left out.
    passings.passes_as_listed(was, route, day.old_date, passing)

    // The same goes for the new timetable, so equal visits mean equal passings.
    passings.passes_as_listed(given, route, day.new_date, passing)
  }

  prove every visit: Visit {
    given.lists(day.new_date, visit, Numbering.as_listed())
      == now.lists(day.new_date, visit, Numbering.as_listed())
  } by {
    idle_routes_can_be_renamed(given, now, day.new_date, visit)
  }
}

proof fn idle_routes_can_be_renamed(given: Timetable, now: Timetable, date: Date, visit: Visit) {
  spec passing = Passing { event: visit.event, stop_id: visit.stop_id, moment: visit.moment }

  require differs_only_in_names(now, given)
  require every at, trip in given.trips {
    now.trips[at].line.route == trip.line.route or not passes(given, trip.line.route, date, passing)
  }

  claim given.lists(date, visit, Numbering.as_listed())
    == now.lists(date, visit, Numbering.as_listed())
}

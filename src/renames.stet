// The routes that the user says have a new name in the new timetable. The terms that its claims use
// are in rename_rules.stet.
part rename_rules

import time { Date }
import ./calendar { Calendar, DayPair }
import ./numbering { Numbering }
import ./passings { Passing, passes, passings_of }
import ./timetable { Line, Timetable, Trip, Visit }

pub data Rename { old_name: Text, new_name: Text }

pub table Mistake | message: Str {
  malformed       | "expected OLD=NEW, as in 5=5A"
  empty_name      | "a route's name can't be empty"
  same_name       | "its old and new names are the same"
  repeated_old    | "an earlier rename has the same old name"
  repeated_new    | "an earlier rename has the same new name"
}

pub data BadRename { text: Text, mistake: Mistake }

// Reads each OLD=NEW, and keeps their order.
pub fn parse(texts: [Text]) -> List<Rename> {
  claim if succeeds { are_distinct(result) }

  var renames = List<Rename>()
  for text in texts {
    renames.push(parse_one(text, renames) catch mistake { fail BadRename { text, mistake } })
  }

  renames
}

fn parse_one(text: Str, earlier: [Rename]) -> Rename {
  (old_name, some(new_name)) = text.cut_last('=') else fail Mistake.malformed
  if old_name.is_empty() or new_name.is_empty() { fail Mistake.empty_name }
  if old_name == new_name { fail Mistake.same_name }
  if earlier.any(other => other.old_name == old_name) { fail Mistake.repeated_old }
  if earlier.any(other => other.new_name == new_name) { fail Mistake.repeated_new }
  Rename { old_name, new_name }
}

pub type Reason = unchanged(route: Text) | no_old_route | no_new_route | old_name_in_use

// A rename that doesn't fit the timetables.
pub data Misfit { rename: Rename, reason: Reason }

pub fn Misfit.message(self) -> Text {
  Rename { old_name, new_name } = @rename
  match @reason {
    :unchanged(route) => "route {route} is unchanged, "
      + "with the same arrivals and departures in both timetables on a compared day"
    :no_old_route => "the old timetable has no trip of route {old_name} on any date"
    :no_new_route => "the new timetable has no trip of route {new_name} on any date"
    :old_name_in_use => "the new timetable has a route {old_name} too, "
      + "whose buses would be mixed up with route {new_name}'s"
  }
}

// Gives each renamed route its old name back, so nothing that's compared can tell it had another.
// Fails with the first rename that doesn't fit.
pub fn undo(
  renames: [Rename],
  days: [DayPair],
  old_timetable: Timetable,
  edit new_timetable: Timetable,
) {
  proved require are_distinct(renames)

  spec given = old new_timetable
  spec kept = without_leftovers(renames, days, given)
  claim succeeds == every rename in renames { rename.fits(renames, days, old_timetable, given) }
  claim if fails or renames.is_empty() { identical(new_timetable, given) }
  claim if succeeds { differs_only_in_names(new_timetable, kept) }

  // Rule 10. An old name has just the trips of its new one, and other routes keep their names.
  claim if succeeds {
    every at, trip in kept.trips {
      (was, now) = (trip.line.route, new_timetable.trips[at].line.route)
      (every rename in renames { (now == rename.old_name) == (was == rename.new_name) })
        and (now == was or any rename in renames { was == rename.new_name })
    }
  }

  // No route is split, or joined to another whose buses could hide its cuts.
  claim if succeeds {
    every i, one in kept.trips {
      every j, other in kept.trips {
        (new_timetable.trips[i].line.route == new_timetable.trips[j].line.route)
          == (one.line.route == other.line.route)
      }
    }
  }

  // Rule 2. On a day when both versions list the same buses, they still do.
  claim every day in days {
    if list_the_same(day, old_timetable, given) { list_the_same(day, old_timetable, new_timetable) }
  }

  if renames.is_empty() { return }

  check_fit(renames, days, old_timetable, new_timetable)
  drop_leftovers(renames, days, edit new_timetable)
  restore_old_names(renames, edit new_timetable)
  prove every day in days {
    if list_the_same(day, old_timetable, given) { list_the_same(day, old_timetable, new_timetable) }
  } by {
    leftovers_change_no_day(day, renames, days, old_timetable, given)
    stay_the_same(day, old_timetable, kept, new_timetable)
  }
}

// A feed may still hold last season's 5 beside its 5A. Those trips would otherwise join the renamed
// route.
fn drop_leftovers(renames: [Rename], days: [DayPair], edit new_timetable: Timetable) {
  spec given = old new_timetable
  claim identical(new_timetable, without_leftovers(renames, days, given))

  freed = freed_names(renames)
  prove every trip: Trip {
    is_leftover(trip, renames, days, given)
      == (freed.has(trip.line.route) and not runs_on_a_new_date(trip, days, given.calendar))
  }

  new_timetable.trips.retain(trip => {
    not freed.has(trip.line.route) or runs_on_a_new_date(trip, days, new_timetable.calendar)
  })
}

// All the routes get their names at once, so two can trade them.
fn restore_old_names(renames: [Rename], edit new_timetable: Timetable) {
  proved require are_distinct(renames)

  claim differs_only_in_names(new_timetable, old new_timetable)
  claim every at, trip in (old new_timetable).trips {
    (was, now) = (trip.line.route, new_timetable.trips[at].line.route)
    (every rename in renames {
      if was == rename.new_name { now == rename.old_name }
    }) and (now == was or any rename in renames { was == rename.new_name })
  }

  old_names = Map.of(renames, rename => (rename.new_name, rename.old_name))
  for edit trip in new_timetable.trips {
    if old_names.get(trip.line.route) is some(name) { trip.line.route = name }
  }
}

// The old names that no rename has as its new one.
fn freed_names(renames: [Rename]) -> Set<Text> {
  claim every route: Text { result.has(route) == is_freed(route, renames) }

  Set.of(renames.map(rename => rename.old_name))
    .difference(Set.of(renames.map(rename => rename.new_name)))
}

fn runs_on_a_new_date(trip: Trip, days: [DayPair], calendar: Calendar) -> Bool {
  days.any(day => calendar.runs_on(trip.service, day.new_date))
}

fn check_fit(renames: [Rename], days: [DayPair], was: Timetable, now: Timetable) {
  claim succeeds == every rename in renames { rename.fits(renames, days, was, now) }

  unchanged = unchanged_routes(renames, days, was, now)
  (old_routes, new_routes) = (running_routes(was), running_routes(now))
  in_use = freed_names_in_use(renames, days, now)

  for rename in renames {
    Rename { old_name, new_name } = rename
    if unchanged.has(old_name) { fail Misfit { rename, reason: :unchanged(old_name) } }
    if unchanged.has(new_name) { fail Misfit { rename, reason: :unchanged(new_name) } }
    if not old_routes.has(old_name) { fail Misfit { rename, reason: :no_old_route } }
    if not new_routes.has(new_name) { fail Misfit { rename, reason: :no_new_route } }
    if in_use.has(old_name) { fail Misfit { rename, reason: :old_name_in_use } }
  }
}

// Those that the new timetable has a trip of, on a compared date.
fn freed_names_in_use(renames: [Rename], days: [DayPair], now: Timetable) -> Set<Text> {
  claim every route: Text {
    result.has(route)
      == (is_freed(route, renames)
        and any trip in now.trips { trip.line.route == route and not is_idle(trip, days, now) })
  }

  freed = freed_names(renames)
  var in_use = Set<Text>()
  for trip in now.trips {
    if freed.has(trip.line.route) and runs_on_a_new_date(trip, days, now.calendar) {
      in_use.add(trip.line.route)
    }
  }

  in_use
}

// Those of the renames' names, old or new, whose route is unchanged on one of the days.
fn unchanged_routes(
  renames: [Rename],
  days: [DayPair],
  was: Timetable,
  now: Timetable,
) -> Set<Text> {
  claim every route: Text {
    result.has(route)
      == (is_named(route, renames) and any day in days { is_unchanged(route, day, was, now) })
  }

  names = Set.of(renames.map(rename => rename.old_name) + renames.map(rename => rename.new_name))
  Set.of(names.keys().filter(route => days.any(day => has_same_buses(route, day, was, now))))
}

fn has_same_buses(route: Text, day: DayPair, was: Timetable, now: Timetable) -> Bool {
  claim result == is_unchanged(route, day, was, now)

  before = passings_of(was, route, day.old_date)
  not before.is_empty() and before == passings_of(now, route, day.new_date)
}

fn running_routes(source: Timetable) -> Set<Text> {
  claim every route: Text { result.has(route) == runs(source, route) }

  var routes = Set<Text>()
  for trip in source.trips {
    if not routes.has(trip.line.route) and source.calendar.ever_runs(trip.service) {
      routes.add(trip.line.route)
    }
  }

  routes
}

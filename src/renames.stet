// The routes that the user says have a new name in the new timetable. The terms that its claims use
// are in rename_rules.stet.
part rename_rules

import time { Date }
import ./calendar { DayPair }
import ./numbering { Numbering }
import ./passings { Passing, passes, passings_of }
import ./timetable { Line, Timetable, Trip, Visit }

pub data Rename { old_name: Text, new_name: Text }

pub table Mistake | message: Str {
  malformed       | "expected OLD=NEW, as in 5=5A"
  empty_name      | "a route's name can't be empty"
  same_name       | "its old and new names are the same"
  repeated_old    | "an earlier rename has the same old name"
  repeated_new    | "an earlier rename has the same new name"
}

pub data BadRename { text: Text, mistake: Mistake }

// Reads each OLD=NEW, and keeps their order.
pub fn parse(texts: [Text]) -> List<Rename> {
  claim if succeeds { are_distinct(result) }

  var renames = List<Rename>()
  for text in texts {
    renames.push(parse_one(text, renames) catch mistake { fail BadRename { text, mistake } })
  }

  renames
}

fn parse_one(text: Str, earlier: [Rename]) -> Rename {
  (old_name, some(new_name)) = text.cut_last('=') else fail Mistake.malformed
  if old_name.is_empty() or new_name.is_empty() { fail Mistake.empty_name }
  if old_name == new_name { fail Mistake.same_name }
  if earlier.any(other => other.old_name == old_name) { fail Mistake.repeated_old }
  if earlier.any(other => other.new_name == new_name) { fail Mistake.repeated_new }
  Rename { old_name, new_name }
}

pub type Reason = unchanged(route: Text) | no_old_route | no_new_route | old_name_in_use

// A rename that doesn't fit the timetables.
pub data Misfit { rename: Rename, reason: Reason }

pub fn Misfit.message(self) -> Text {
  Rename { old_name, new_name } = @rename
  match @reason {
    :unchanged(route) => "route {route} is unchanged, "
      + "with the same arrivals and departures in both timetables on a compared day"
    :no_old_route => "the old timetable has no trip of route {old_name} on any date"
    :no_new_route => "the new timetable has no trip of route {new_name} on any date"
    :old_name_in_use => "the new timetable has a route {old_name} too, "
      + "whose buses would be mixed up with route {new_name}'s"
  }
}

fn has_same_buses(route: Text, day: DayPair, was: Timetable, now: Timetable) -> Bool {
  claim result == is_unchanged(route, day, was, now)

  before = passings_of(was, route, day.old_date)
  not before.is_empty() and before == passings_of(now, route, day.new_date)
}

fn running_routes(source: Timetable) -> Set<Text> {
  claim every route: Text { result.has(route) == runs(source, route) }

  var routes = Set<Text>()
  for trip in source.trips {
    if not routes.has(trip.line.route) and source.calendar.ever_runs(trip.service) {
      routes.add(trip.line.route)
    }
  }

  routes
}

// Those of the renames' names, old or new, whose route is unchanged on one of the days.
fn unchanged_routes(
  renames: [Rename],
  days: [DayPair],
  was: Timetable,
  now: Timetable,
) -> Set<Text> {
  claim every route: Text {
    result.has(route)
      == (is_named(route, renames) and any day in days { is_unchanged(route, day, was, now) })
  }

  names = Set.of(renames.map(rename => rename.old_name) + renames.map(rename => rename.new_name))
  Set.of(names.keys().filter(route => days.any(day => has_same_buses(route, day, was, now))))
}

// A feed may still hold last season's 5 beside its 5A. Those trips go before `undo`, which would
// otherwise have to refuse the rename, or join the two routes.
pub fn drop_leftovers(renames: [Rename], days: [DayPair], edit new_timetable: Timetable) {
  spec given = old new_timetable
  claim differs_only_in_trips(new_timetable, given)
  claim new_timetable.trips
    == given.trips.filter(trip => not is_leftover(trip, renames, days, given))

  freed = Set.of(renames.map(rename => rename.old_name))
    .difference(Set.of(renames.map(rename => rename.new_name)))
  new_timetable.trips.retain(trip => {
    not freed.has(trip.line.route)
      or days.any(day => new_timetable.calendar.runs_on(trip.service, day.new_date))
  })
}

// Gives each renamed route its old name back, so nothing that's compared can tell it had another.
pub fn undo(
  renames: [Rename],
  days: [DayPair],
  old_timetable: Timetable,
  edit new_timetable: Timetable,
) {
  proved require are_distinct(renames)

  spec given = old new_timetable
  claim succeeds == every rename in renames { rename.fits(renames, days, old_timetable, given) }
  claim differs_only_in_names(new_timetable, given)

  // Rule 10. An old name has just the trips of its new one, and other routes keep their names.
  claim if succeeds {
    every at, trip in given.trips {
      (was, now) = (trip.line.route, new_timetable.trips[at].line.route)
      (every rename in renames { (now == rename.old_name) == (was == rename.new_name) })
        and (now == was or any rename in renames { was == rename.new_name })
    }
  }

  // No route is split, or joined to another whose buses could hide its cuts.
  claim every i, one in given.trips {
    every j, other in given.trips {
      (new_timetable.trips[i].line.route == new_timetable.trips[j].line.route)
        == (one.line.route == other.line.route)
    }
  }

  // Rule 2. On a day when both versions list the same buses, they still do.
  claim every day in days {
    if list_the_same(day, old_timetable, given) { list_the_same(day, old_timetable, new_timetable) }
  }

  claim if renames.is_empty() { succeeds and identical(new_timetable, given) }

  if renames.is_empty() { return }

  old_names = Map.of(renames, rename => (rename.new_name, rename.old_name))
  (old_routes, new_routes) = (running_routes(old_timetable), running_routes(new_timetable))
  new_names = Set.of(new_timetable.trips.map(trip => trip.line.route))
  unchanged = unchanged_routes(renames, days, old_timetable, new_timetable)

  for rename in renames {
    if unchanged.has(rename.old_name) {
      fail Misfit { rename, reason: :unchanged(rename.old_name) }
    }

    if unchanged.has(rename.new_name) {
      fail Misfit { rename, reason: :unchanged(rename.new_name) }
    }

    if not old_routes.has(rename.old_name) { fail Misfit { rename, reason: :no_old_route } }
    if not new_routes.has(rename.new_name) { fail Misfit { rename, reason: :no_new_route } }
    if new_names.has(rename.old_name) and not old_names.has(rename.old_name) {
      fail Misfit { rename, reason: :old_name_in_use }
    }
  }

  for edit trip in new_timetable.trips {
    if old_names.get(trip.line.route) is some(name) { trip.line.route = name }
  }

  prove every day in days {
    if list_the_same(day, old_timetable, given) { list_the_same(day, old_timetable, new_timetable) }
  } by {
    stay_the_same(day, old_timetable, given, new_timetable)
  }
}

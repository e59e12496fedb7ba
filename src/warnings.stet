// The ways in which a day's feeds may mislead. They change nothing that's compared.
import ./service_day { ServiceDay }
import ./timetable { Line }

pub fn find(old_day: ServiceDay, new_day: ServiceDay) -> List<Text> {
  [
    empty_trips("old", old_day),
    empty_trips("new", new_day),
    missing_directions(old_day, new_day),
  ].filter_map(warning => warning)
}

// A stop_times.txt that's cut short would otherwise read as real cuts.
fn empty_trips(version: Str, day: ServiceDay) -> Text? {
  if day.empty_trip_count == 0 { return none }
  "the {version} timetable has {day.empty_trip_count.with_noun("trip")} with no stop times"
}

// Where any of a route's departures has no direction, its buses are compared as one, whichever way
// they go. So a homeward bus can hide a lost outward one.
fn missing_directions(old_day: ServiceDay, new_day: ServiceDay) -> Text? {
  merged = (old_day.forks + new_day.forks).filter(fork => {
    unnumbered = Line { route: fork.route, direction: none }
    old_day.lines_leaving(fork.stop_id).has(unnumbered)
      or new_day.lines_leaving(fork.stop_id).has(unnumbered)
  })

  routes = Set.of(merged.map(fork => fork.route)).keys().sorted()
  if routes.is_empty() { return none }
  noun = if routes.size == 1 { "route" } else { "routes" }
  "a missing direction_id can hide cuts on {noun} {routes.join(", ")}"
}

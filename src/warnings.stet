// The ways in which a day's feeds may mislead. They change nothing that's compared.
import ./service_day { ServiceDay }

pub fn find(old_day: ServiceDay, new_day: ServiceDay) -> List<Text> {
  [empty_trips("old", old_day), empty_trips("new", new_day)].filter_map(warning => warning)
}

// A stop_times.txt that's cut short would otherwise read as real cuts.
fn empty_trips(version: Str, day: ServiceDay) -> Text? {
  if day.empty_trip_count == 0 { return none }
  "the {version} timetable has {day.empty_trip_count.with_noun("trip")} with no stop times"
}

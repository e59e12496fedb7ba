// A slow, plain version of the rule that an unchanged route wasn't renamed, written from README.md.
// It shares no code with the program.
import ./plain_stops { Choice, minutes_of }
import ./samples { Journey, Pair }

// In `pair`, every route has kept its name.
pub fn has_unchanged_route(pair: Pair, new_names: Map<Text, Text>) -> Bool {
  new_names.any((was, now) => [was, now].any(name => is_unchanged(name, pair, new_names)))
}

// Whether the route that has this name has the same buses in both versions.
fn is_unchanged(name: Text, pair: Pair, new_names: Map<Text, Text>) -> Bool {
  listed = pair.new_journeys.map(journey => Journey {
    ..journey,
    route: new_names.get(journey.route) else journey.route,
  })

  choices = samples.stops.flat_map(stop => {
    [false, true].map(is_arrival => Choice { stop, route: name, is_arrival })
  })

  was = choices.map(choice => minutes_of(pair.old_journeys, choice))
  was.any(minutes => not minutes.is_empty())
    and was == choices.map(choice => minutes_of(listed, choice))
}

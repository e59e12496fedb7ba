// The parts of a service day that the user names, such as the morning peak.
import ./clock { Time }

// It includes `from` and excludes `to`.
pub data Part { name: Text, from: Time, to: Time } where from < to

// What one report is about.
pub type Period = whole_day | part(Part)

pub fn Period.holds(self, moment: Int) -> Bool {
  :part(part) = self else return true
  part.from <= moment < part.to
}

// Whether it shares more than an end point with the time from `start` to `end`.
pub fn Period.overlaps(self, start: Int, end: Int) -> Bool {
  :part(part) = self else return true
  start < part.to and part.from < end
}

pub table Mistake | message: Str {
  malformed       | "expected NAME=FROM-TO, as in Peak=07:00-09:00, with times up to 999:59"
  end_too_early   | "its end has to be after its start, and 2 in the morning is written 26:00"
  empty_name      | "its name is empty"
  repeated_name   | "an earlier part has the same name"
}

pub data BadPart { text: Text, mistake: Mistake }

// Reads each NAME=FROM-TO, and keeps their order.
pub fn parse(texts: [Text]) -> List<Part> {
  var parts = List<Part>()
  for text in texts {
    parts.push(parse_one(text, parts) catch mistake { fail BadPart { text, mistake } })
  }

  parts
}

fn parse_one(text: Str, earlier: [Part]) -> Part {
  (name, some(hours)) = text.cut_last('=') else fail Mistake.malformed
  (start, some(end)) = hours.cut('-') else fail Mistake.malformed
  from = clock.parse_time("{start}:00") else fail Mistake.malformed
  to = clock.parse_time("{end}:00") else fail Mistake.malformed

  if to <= from { fail Mistake.end_too_early }
  if name.is_empty() { fail Mistake.empty_name }
  if earlier.any(other => other.name == name) { fail Mistake.repeated_name }
  Part { name, from, to }
}

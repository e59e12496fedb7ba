// The routes that the user says have a new name in the new timetable.

pub data Rename { old_name: Text, new_name: Text }

pub table Mistake | message: Str {
  malformed       | "expected OLD=NEW, as in 5=5A"
  empty_name      | "a route's name can't be empty"
  same_name       | "its old and new names are the same"
  repeated_old    | "an earlier rename has the same old name"
  repeated_new    | "an earlier rename has the same new name"
}

pub data BadRename { text: Text, mistake: Mistake }

// Reads each OLD=NEW, and keeps their order.
pub fn parse(texts: [Text]) -> List<Rename> {
  var renames = List<Rename>()
  for text in texts {
    renames.push(parse_one(text, renames) catch mistake { fail BadRename { text, mistake } })
  }

  renames
}

fn parse_one(text: Str, earlier: [Rename]) -> Rename {
  (old_name, some(new_name)) = text.cut_last('=') else fail Mistake.malformed
  if old_name.is_empty() or new_name.is_empty() { fail Mistake.empty_name }
  if old_name == new_name { fail Mistake.same_name }
  if earlier.any(other => other.old_name == old_name) { fail Mistake.repeated_old }
  if earlier.any(other => other.new_name == new_name) { fail Mistake.repeated_new }
  Rename { old_name, new_name }
}

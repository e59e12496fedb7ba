// Dates, and times within a service day. glibc reads both, but knows no hour past 23.
import time { Date }
import ./glibc { Glibc }

const seconds_per_day = 24 * 3600

// Seconds since the service day began. A time past 24:00 is still part of that day. The hours have
// at most three digits.
pub type Time = Int where 0 <= it < 1000 * 3600

// Reads H:MM:SS, as in 7:05:00 or 25:10:00.
pub fn parse_time(text: Str) -> Time? {
  if not ["9:99:99", "99:99:99", "999:99:99"].any(shape => has_shape(text, shape)) { return none }

  (digits, rest) = text.cut(':')
  time_at(try digits.to_int(), try rest)
}

// Whole days are set aside before glibc reads the time, and added back after.
fn time_at(hours: Int, minutes_and_seconds: Str) -> Time? {
  // A time never wraps around to an earlier day, or spills into a later one.
  claim if result is some(read) { read / seconds_per_day == hours / 24 }

  if not (0 <= hours < 1000) { return none }
  seconds = try Glibc.seconds_since_epoch("{hours % 24}:{minutes_and_seconds}", "%H:%M:%S")
  if not (0 <= seconds < seconds_per_day) { panic("glibc keeps a time of day within one day") }
  Time.of(hours / 24 * seconds_per_day + seconds)
}

// Reads YYYYMMDD or YYYY-MM-DD. Returns none for a date that doesn't exist, such as February 30.
pub fn parse_date(text: Str) -> Date? {
  format = if has_shape(text, "99999999") {
    "%Y%m%d"
  } else if has_shape(text, "9999-99-99") {
    "%Y-%m-%d"
  } else {
    return none
  }

  seconds = try Glibc.seconds_since_epoch(text, format)
  Date.from_day_number(seconds.floor_div(seconds_per_day))
}

// A 9 in `shape` stands for any digit. Left to itself, strptime skips spaces and takes short
// fields, so it would guess at 2027111.
fn has_shape(text: Str, shape: Str) -> Bool {
  if text.size != shape.size { return false }
  for at, wanted in shape.bytes {
    if not (if wanted == '9' { text[at].is_digit() } else { text[at] == wanted }) { return false }
  }

  true
}

// Writes 07:05 or 25:10, with seconds only if there are any.
pub fn time_text(moment: Time) -> Text {
  minutes = "{(moment / 3600).zero_pad(2)}:{(moment / 60 % 60).zero_pad(2)}"
  if moment % 60 == 0 { minutes } else { "{minutes}:{(moment % 60).zero_pad(2)}" }
}

// Writes 45 s, 20 min or 1 h 5 min 30 s.
pub fn duration_text(seconds: Int) -> Text {
  require seconds >= 0

  if seconds == 0 { return "0 min" }
  parts = [(seconds / 3600, "h"), (seconds / 60 % 60, "min"), (seconds % 60, "s")]
  parts.filter(part => part.0 > 0).map(part => "{part.0} {part.1}").join(" ")
}

// Reads dates and times with glibc's strptime and timegm. glibc.c answers the port.

pub port Glibc {
  // Returns the seconds since 1970-01-01 00:00:00 UTC, which also supplies any field that `format`
  // leaves out. Returns none unless all of `text` matches, and names a moment that exists.
  seconds_since_epoch(text: Str, format: Str) readonly -> Int?
}

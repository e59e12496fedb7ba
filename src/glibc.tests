// These tests call the real C code, in its sandbox.

test "fields that the format leaves out come from the epoch" {
  expect Glibc.seconds_since_epoch("01:02:03", "%H:%M:%S") == 3723
  expect Glibc.seconds_since_epoch("1970-01-02", "%Y-%m-%d") == 86_400
}

test "the moment that timegm gives as -1 isn't taken for an error" {
  expect Glibc.seconds_since_epoch("1969-12-31 23:59:59", "%Y-%m-%d %H:%M:%S") == -1
}

test "text that's left over is refused, even behind a zero byte" {
  expect Glibc.seconds_since_epoch(each("01:02:03x", "01:02:03\0x"), "%H:%M:%S") is none
  expect Glibc.seconds_since_epoch("01", "%H\0:%M") is none
}

test "a time past 24:00 runs on, and doesn't wrap around" {
  expect parse_time("7:05:00") == 25_500 and parse_time("07:05:00") == 25_500
  expect parse_time("23:59:59") == 86_399 and parse_time("24:00:00") == 86_400
  expect parse_time("25:10:00") == 90_600 and parse_time("999:59:59") == 3_599_999
}

test "every time reads back as it's written" (moment: Time) {
  written = "{moment / 3600}:{(moment / 60 % 60).zero_pad(2)}:{(moment % 60).zero_pad(2)}"
  expect parse_time(written) == moment
}

test "what isn't a time is refused" {
  expect parse_time(each("", "7:05", "7:5:0", "-1:00:00", "+7:05:00", "7: 5:00", "7:05:00x"))
    is none
}

test "a time that doesn't exist is refused" {
  expect parse_time(each("7:60:00", "7:05:60", "23:59:60", "24:00:61", "1000:00:00")) is none
}

// std's calendar shares no code with glibc's.
test "glibc and std agree on which dates exist" {
  for year in [0, 1900, 1969, 2000, 2027, 2028, 2038, 2100, 9999] {
    for month in 0..=13 {
      for day in [0, 1, 9, 28, 29, 30, 31, 32, 40, 99] {
        fields = [year.zero_pad(4), month.zero_pad(2), day.zero_pad(2)]
        expect parse_date(fields.join("")) == Date.of(year, month, day)
        expect parse_date(fields.join("-")) == Date.of(year, month, day)
      }
    }
  }
}

test "what isn't a whole date is refused" {
  expect parse_date(each("", "2027111", "2027-1-11", " 2027011", "202701110", "2027/01/11")) is none
}

expect time_text(90_600) == "25:10" and time_text(25_505) == "07:05:05"
expect duration_text(0) == "0 min" and duration_text(45) == "45 s"
expect duration_text(7200) == "2 h" and duration_text(3930) == "1 h 5 min 30 s"

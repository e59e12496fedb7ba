test "parts keep their order, may overlap, and may run past 24:00" {
  expect parse(["Night=22:00-26:00", "Morning peak=7:00-09:30", "All=0:00-999:59"]) == [
    Part { name: "Night", from: 79_200, to: 93_600 },
    Part { name: "Morning peak", from: 25_200, to: 34_200 },
    Part { name: "All", from: 0, to: 3_599_940 },
  ]
}

test "the name is everything before the last =" {
  name = each("Walk=wait", "=", "7:00-8:00", " Peak ", "Früh")
  expect parse(["{name}=0:00-0:01"]) == [Part { name, from: 0, to: 60 }]
}

fn mistake_in(text: Text) -> Mistake? {
  _ = parse(["Peak=7:00-9:00", text]) catch e {
    expect e.text == text
    return e.mistake
  }

  none
}

test "a part needs a name and two times" {
  expect mistake_in(each("", "A", "7:00-9:00", "A=", "A=7:00", "A=7:00-8:00-9:00", "A=7:00-9:00="))
    == :malformed
}

test "a time is hours and minutes, and nothing else" {
  bad = each("", "7", "7:0", "7:60", "7:00:00", "1000:00", "+7:00", "-7:00", " 7:00", "7:00 ")
  expect mistake_in("A={bad}-999:00") == :malformed and mistake_in("A=0:00-{bad}") == :malformed
}

test "a part has to end after it starts" {
  expect mistake_in("{each("A", "", "Peak")}=22:00-{each("02:00", "22:00")}") == :end_too_early
}

test "a part needs a name of its own" {
  expect mistake_in("=16:00-18:00") == :empty_name
  expect mistake_in("Peak=16:00-18:00") == :repeated_name
  expect mistake_in("peak=7:00-9:00") is none
}

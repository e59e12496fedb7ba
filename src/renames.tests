test "renames keep their order, and one's old name may be another's new name" {
  expect parse(["9=5", "5=9", "6=Blue Line"]) == [
    Rename { old_name: "9", new_name: "5" },
    Rename { old_name: "5", new_name: "9" },
    Rename { old_name: "6", new_name: "Blue Line" },
  ]
}

test "the old name is everything before the last =, and both are taken as written" {
  (old_name, new_name) = (each("A=B", "=", " 5a", "5A", "Früh"), each("5a", "5a ", " "))
  expect parse(["{old_name}={new_name}"]) == [Rename { old_name, new_name }]
}

fn mistake_in(text: Text) -> Mistake? {
  _ = parse(["5=5A", "9=90", text]) catch e {
    expect e.text == text
    return e.mistake
  }

  none
}

test "a rename needs two different names" {
  expect mistake_in(each("", "6", "6:6A")) == :malformed
  expect mistake_in(each("=", "6=", "=6A", "6=6A=")) == :empty_name
  expect mistake_in("6=6") == :same_name
}

test "a name can't be on the same side of two renames" {
  expect mistake_in(each("5=5B", "5=5A")) == :repeated_old
  expect mistake_in("6=5A") == :repeated_new
  expect mistake_in(each("6=5a", "5A=5")) is none
}

test "columns are found by name, despite a byte-order mark, spaces and quotes" {
  var sheet = Sheet("stops.txt", "\u{feff}name, id\r\n\"Elm, north\", 7 \r\n")
  expect sheet.next_row()
  expect sheet.cell(sheet.column("name")) == "Elm, north"
  expect sheet.number(sheet.column("id"), 0, 7) == 7
  expect sheet.number_or_blank(sheet.optional_column("zone"), 0, 7) is none
  expect not sheet.next_row()
}

test "an empty optional file has no rows, and lacks no column" {
  var sheet = Sheet.optional("frequencies.txt", "")
  _ = sheet.column("trip_id")
  expect not sheet.next_row()
}

test "a mistake is reported with its line" {
  var sheet = Sheet("stops.txt", "id,name\n8,\n9\n")
  expect sheet.column("zone") fails Problem {
    line_number: 1,
    message: "there's no column named zone",
    ..,
  }

  expect sheet.next_row()
  expect sheet.filled_cell(sheet.column("name")) fails Problem { message: "name is blank", .. }
  expect sheet.number(sheet.column("id"), 0, 7) fails Problem {
    file: "stops.txt",
    line_number: 2,
    message: `id "8" isn't a whole number from 0 to 7`,
  }

  expect sheet.next_row() fails Problem { line_number: 3, .. }
}

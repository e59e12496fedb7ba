// Reads a CSV file a row at a time, and says where anything is wrong with it.
import csv
import time { Date }
import ./clock

// A mistake in an input file.
pub data Problem { file: Text, line_number: Int, message: Text }

Problem is Shown {
  fn text(self) -> Text { "{@file}:{@line_number}: {@message}" }
}

// A column that the file doesn't have has no index, and its cells read as blank.
pub type Column { name: Text, index: Size? }

pub type Sheet { file: Text, reader: csv.Reader }

pub fn Sheet.new(file: Str, text: Str) -> Sheet {
  sheet = Sheet.optional(file, text)
  if sheet.reader.names.is_empty() {
    fail Problem { file, line_number: 1, message: "the file is empty" }
  }

  sheet
}

// Here empty text is a sheet with no rows, which is how a missing optional file is read.
pub fn Sheet.optional(file: Str, text: Str) -> Sheet {
  var reader = csv.named_reader(text, ',') catch e { fail malformed(file, e) }
  reader.rename_columns(name => name.trim()) catch e { fail malformed(file, e) }
  Sheet { file, reader }
}

fn malformed(file: Str, error: csv.ParseError) -> Problem {
  Problem { file, line_number: error.line, message: "{error.kind.message()}" }
}

pub fn Sheet.optional_column(self, name: Str) -> Column {
  Column { name, index: @reader.names.find_where(each_name => each_name == name) }
}

pub fn Sheet.column(self, name: Str) -> Column {
  column = @optional_column(name)
  if column.index is none and not @reader.names.is_empty() {
    fail Problem { file: @file, line_number: 1, message: "there's no column named {name}" }
  }

  column
}

// Moves to the next row, or returns false if there's none.
pub fn Sheet.next_row(edit self) -> Bool {
  @reader.next() catch e { fail malformed(@file, e) }
}

pub fn Sheet.line_number(self) -> Int { @reader.line }

pub fn Sheet.problem(self, message: Str) -> Problem {
  Problem { file: @file, line_number: @line_number(), message }
}

// Quotes the current row's cell, and says what's wrong with it, as in "isn't a date".
pub fn Sheet.bad_cell(self, column: Column, complaint: Str) -> Problem {
  @problem("{column.name} \"{@cell(column)}\" {complaint}")
}

pub fn Sheet.cell(self, column: Column) -> Str {
  index = column.index else return ""
  @reader.row[index].trim()
}

pub fn Sheet.filled_cell(self, column: Column) -> Str {
  cell = @cell(column)
  if cell.is_empty() { fail @problem("{column.name} is blank") }
  cell
}

pub fn Sheet.number(self, column: Column, low: Int, high: Int) -> Int {
  claim if succeeds { low <= result <= high }

  if @cell(column).to_int() is some(number) and low <= number <= high { return number }
  fail @bad_cell(column, "isn't a whole number from {low} to {high}")
}

pub fn Sheet.number_or_blank(self, column: Column, low: Int, high: Int) -> Int? {
  if @cell(column).is_empty() { none } else { @number(column, low, high) }
}

pub fn Sheet.date(self, column: Column) -> Date {
  clock.parse_date(@cell(column)) else fail @bad_cell(column, "isn't a date that exists")
}

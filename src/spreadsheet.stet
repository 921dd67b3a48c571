// Reads an export or a review's sheet, either of which a spreadsheet may have saved.
import csv
import system
import ./edits
import ./problem { Problem }

// `line` is where the row starts. It has a cell for each column that was asked for, in that order.
pub data Row { line: Size, cells: List<Text> }

pub fn Row.check_key(self, key: Str) {
  if edits.key_fault(key) is some(fault) { fail Problem.bad_line(@line, "the key {fault}") }
}

// An empty cell passes, since it means no row.
pub fn Row.check_value(self, column: Str, value: Str) {
  if edits.value_fault(value) is some(fault) {
    fail Problem.bad_line(@line, "the `{column}` value {fault}")
  }
}

// Visits each row under the header. No line is read until the rows above it have been visited, so
// the first bad line is the one that's reported, whoever finds it.
pub fn each_row(input: [u8], columns: [Str], visit: fn(Row) fails Problem) {
  var header: Header? = none
  each_filled_row(input, separator_of(input, columns), (line, cells) => {
    match header {
      some(known) => visit(known.pick(line, cells))
      none => header = Header(line, cells, columns)
    }

    true
  })

  if header is none {
    fail Problem.bad_line(1, "there's no header, so no `{columns[0]}` column")
  }
}

// How many cells a row has, and where the needed ones are.
type Header { width: Size, positions: List<Int> }

fn Header.new(line: Size, names: [Text], columns: [Str]) -> Header {
  positions = columns.map(column => {
    if names.count(name => text_of(name) == column) > 1 {
      fail Problem.bad_line(line, "the `{column}` column is repeated")
    }

    names.find_where(name => text_of(name) == column)
      else fail Problem.bad_line(line, "the `{column}` column is missing")
  })

  Header { width: names.size, positions }
}

fn Header.pick(self, line: Size, cells: [Text]) -> Row {
  if cells.size != @width {
    fail broken(line, "the row has {cells.size.with_noun("cell")}, and the header has {@width}")
  }

  Row { line, cells: @positions.map(at => text_of(cells[at])) }
}

// Drops the spaces around a cell, and undoes its ' marks.
fn text_of(cell: Str) -> Text {
  text = csv.unescape_formula(cell.trim_chars(" "))

  // No key or value starts with a space, so a ' before one wasn't a mark.
  if text.starts_with(" ") { "'{text}" } else { text }
}

// Only the header decides, and the name of another column may have either character in it.
fn separator_of(input: [u8], columns: [Str]) -> csv.Separator {
  if count_found(input, ';', columns) > count_found(input, ',', columns) { ';' } else { ',' }
}

// Returns how many of the columns the header has, if it's read with this separator.
fn count_found(input: [u8], separator: csv.Separator, columns: [Str]) -> Int {
  var count = 0
  each_filled_row(input, separator, (_, names) => {
    count = columns.count(column => names.any(name => text_of(name) == column))
    false
  }) catch Problem(_) {
    return 0
  }

  count
}

// Visits the line and cells of each row that isn't wholly empty, for as long as that returns true.
fn each_filled_row(
  input: [u8],
  separator: csv.Separator,
  visit: fn(Size, [Text]) -> Bool fails Problem,
) {
  leniency = csv.Leniency { trim_around_quotes: true }
  var reader =
    csv.line_reader_with(csv.Options { separator, leniency, max_row_bytes: system.no_limit })
  for bytes in input.split_inclusive('\n') {
    match reader.add_line(bytes) {
      :row => {
        is_empty = reader.row.all(cell => cell.trim_chars(" ").is_empty())
        if not is_empty and not visit(reader.line, reader.row) { return }
      }
      :need_input => {}
      :invalid(:invalid_utf8) => fail Problem.bad_line(reader.line, "it isn't UTF-8")
      :invalid(kind) => fail broken(reader.line, "{kind.message()}")
    }
  }

  if reader.end() is :invalid(kind) { fail broken(reader.line, "{kind.message()}") }
}

fn broken(line: Size, reason: Str) -> Problem { :bad_line(line, "broken CSV: {reason}") }

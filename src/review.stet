// Sets an export's changes against what a copy holds now, in a sheet for someone to decide on.
import csv
import ./database { Database }
import ./export { byte_order_mark }
import ./problem { Problem }
import ./spreadsheet

// What an export's changes to one row add up to. As in a cell, an empty value means no row.
pub data NetChange { first_record: Int, was: Text, last_record: Int, wanted: Text }

// Takes in another change to the row, which may be older or newer than those so far.
fn NetChange.add(edit self, record: Int, before: Str, after: Str) {
  if record < @first_record { (@first_record, @was) = (record, before) }
  if record > @last_record { (@last_record, @wanted) = (record, after) }
}

// Returns the net change to each of an export's keys.
pub fn parse(input: [u8]) -> Map<Text, NetChange> {
  var changes = Map<Text, NetChange>(), records = Set<Int>()
  spreadsheet.each_row(input, ["record", "key", "before", "after"], row => {
    [number, key, before, after] = row.cells else panic("a row has a cell for each column")
    record = parse_record(row.line, number)
    if not records.add(record) {
      fail Problem.bad_line(row.line, "record {record} is repeated")
    }

    row.check_key(key)
    row.check_value("before", before)
    row.check_value("after", after)

    if edit changes.get(key) is some(change) {
      change.add(record, before, after)
    } else {
      changes[key] = NetChange {
        first_record: record,
        was: before,
        last_record: record,
        wanted: after,
      }
    }
  })

  changes
}

fn parse_record(line: Size, cell: Str) -> Int {
  if cell.is_empty() or not cell.bytes.all(byte => byte.is_digit()) {
    fail Problem.bad_line(line, "the record isn't a whole number")
  }

  cell.parse_digits(10) else fail Problem.bad_line(line, "the record is too large for any log")
}

// The sheet lists its rows in this order.
table Status | decision: Str {
  conflict   | ""
  clean      | "take"
  done       | "skip"
}

fn status_of(was: Str, wanted: Str, now: Str) -> Status {
  if now == wanted { :done } else if now == was { :clean } else { :conflict }
}

data Finding { status: Status, key: Str, was: Str, wanted: Str, now: Str }

// Returns what's found for each key, in the sheet's order. `held` has the copy's rows.
fn findings(changes: Map<Text, NetChange>, held: Map<Text, Text>) -> List<Finding> {
  claim result.size == changes.size
  claim every finding in result { is_true_to(finding, changes, held) }

  // Nobody's work is overwritten, and no change is dropped, unless the reviewer decides so.
  claim every finding in result {
    (finding.status.decision == "take")
        == (finding.now == finding.was and finding.now != finding.wanted)
      and (finding.status.decision == "skip") == (finding.now == finding.wanted)
  }

  var found = List<Finding>()
  for key, change in changes {
    now: Str = held.get(key) else ""
    status = status_of(change.was, change.wanted, now)
    found.push(Finding { status, key, was: change.was, wanted: change.wanted, now })
  }

  found.sort_by(finding => (Int(finding.status), finding.key))
  found
}

spec fn is_true_to(finding: Finding, changes: Map<Text, NetChange>, held: Map<Text, Text>) -> Bool {
  changes.get(finding.key) is some(change)
    and finding.was == change.was
    and finding.wanted == change.wanted
    and finding.now == (held.get(finding.key) else "")
}

// Reads all of the copy before it adds anything, so a damaged one never gives part of a sheet.
pub fn write_sheet<E>(opened: Database, changes: Map<Text, NetChange>, add: fn([u8]) fails E) {
  var held = Map<Text, Text>()
  opened.each_row((key, value) => {
    if key.utf8() is some(name) and changes.has(name) { held[name] = value.utf8_lossy() }
  })

  var sheet = csv.Writer.for_people(',', [:words, :general, :words, :words, :words, :general])
  sheet.write_row(["key", "status", "was", "wanted", "now", "decision"])
  add(concat([byte_order_mark, sheet.take_text()]))
  for Finding { status, key, was, wanted, now } in findings(changes, held) {
    for cell in [key, status.name, was, wanted, now, status.decision] { sheet.write_cell(cell) }
    add(sheet.take_text())
  }
}

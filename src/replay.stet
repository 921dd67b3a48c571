// Makes the changes that a reviewer has taken.
import ./database { Database }
import ./edits { Edit }
import ./log { Stamp }
import ./problem { Problem }
import ./spreadsheet

// A row that's marked `take`. As in a cell, an empty value means no row.
pub data Taken { line: Size, key: Text, wanted: Text, now: Text }

pub type Sheet { taken: List<Taken> = [], skipped: Size = 0, keys: Set<Text> = Set() }

pub data Tally { made: Int, skipped: Int, already_made: Int }

pub fn parse(input: [u8]) -> Sheet {
  var sheet = Sheet {}
  spreadsheet.each_row(input, ["key", "wanted", "now", "decision"], row => sheet.add(row))
  sheet
}

fn Sheet.add(edit self, row: spreadsheet.Row) {
  [key, wanted, now, decision] = row.cells else panic("a row has a cell for each column")
  row.check_key(key)
  if not @keys.add(key) { fail Problem.bad_line(row.line, "the key {key} is repeated") }

  if decision.equals_no_case_ascii("take") {
    row.check_value("wanted", wanted)
    row.check_value("now", now)
    @taken.push(Taken { line: row.line, key, wanted, now })
  } else if decision.equals_no_case_ascii("skip") {
    @skipped += 1
  } else {
    found = if decision.is_empty() { "empty" } else { "`{decision}`" }
    fail Problem.bad_line(row.line, "the decision is {found}, and has to be `take` or `skip`")
  }
}

// The copy stays locked from when its rows are read until they're changed.
pub fn run(edit opened: Database, sheet: Sheet, stamp: Stamp) -> Tally {
  held = opened.values_of(sheet.taken.map(row => row.key[..]))
  changes = edits_for(sheet.taken, held)
  made = opened.apply(changes, stamp)
  Tally { made, skipped: sheet.skipped, already_made: sheet.taken.size - changes.size }
}

// `held` has what the copy holds for each taken row.
fn edits_for(taken: [Taken], held: [Text]) -> List<Edit> {
  var changes = List<Edit>(), stale = List<(Text, Text)>()
  for at, row in taken {
    if held[at] == row.wanted { continue }
    if held[at] == row.now {
      changes.push(Edit(row.line, row.key, row.wanted))
    } else {
      stale.push((row.key, held[at]))
    }
  }

  if not stale.is_empty() { fail Problem.stale_sheet(stale) }
  changes
}

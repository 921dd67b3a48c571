// Makes the changes that a reviewer has taken.
import ./database { Database }
import ./edits { Edit }
import ./log { Stamp }
import ./problem { Problem }
import ./spreadsheet

// A row that's marked `take`. As in a cell, an empty value means no row.
pub data Taken { line: Size, key: Text, wanted: Text, now: Text }

pub type Sheet { taken: List<Taken> = [], skipped: Size = 0, keys: Set<Text> = Set() }
  // No key is taken twice, so one of a replay's edits can't spoil the check of another.
  claim every row in @taken { @keys.has(row.key) }
  claim every i, row in @taken {
    every j in 0..i { @taken[j].key != row.key }
  }

pub data Tally { made: Int, skipped: Int, already_made: Int }

pub fn parse(input: [u8]) -> Sheet {
  var sheet = Sheet {}
  spreadsheet.each_row(input, ["key", "wanted", "now", "decision"], row => sheet.add(row))
  sheet
}

fn Sheet.add(edit self, row: spreadsheet.Row) {
  // A row is taken, with its own cells, just when its decision says so.
  claim if succeeds {
    if row.cells[3].equals_no_case_ascii("take") {
      added = Taken { line: row.line, key: row.cells[0], wanted: row.cells[1], now: row.cells[2] }
      @taken == old @taken + [added]
    } else {
      row.cells[3].equals_no_case_ascii("skip") and @taken == old @taken
    }
  }

  [key, wanted, now, decision] = row.cells else panic("a row has a cell for each column")
  row.check_key(key)
  if not @keys.add(key) { fail Problem.bad_line(row.line, "the key {key} is repeated") }

  if decision.equals_no_case_ascii("take") {
    row.check_value("wanted", wanted)
    row.check_value("now", now)
    @taken.push(Taken { line: row.line, key, wanted, now })
  } else if decision.equals_no_case_ascii("skip") {
    @skipped += 1
  } else {
    found = if decision.is_empty() { "empty" } else { "`{decision}`" }
    fail Problem.bad_line(row.line, "the decision is {found}, and has to be `take` or `skip`")
  }
}

// The copy stays locked from when its rows are read until they're changed.
pub fn run(edit opened: Database, sheet: Sheet, stamp: Stamp) -> Tally {
  // It writes nothing but one edit, which is all or nothing.
  claim never uses files except [files.read, Database.apply]
  claim Database.apply.calls.size <= 1
  claim if succeeds { Database.apply returned result.made }

  claim before Database.values_of(_, keys) {
    keys.size == sheet.taken.size and every at, row in sheet.taken { keys[at] == row.key }
  }

  claim before Database.apply(_, changes, _) {
    last Database.values_of returned held
      and changes_only_approved(changes, sheet.taken, held)
      and leaves_none_out(changes, sheet.taken, held)
  }

  held = opened.values_of(sheet.taken.map(row => row.key[..]))
  changes = edits_for(sheet.taken, held)
  made = opened.apply(changes, stamp)
  Tally { made, skipped: sheet.skipped, already_made: sheet.taken.size - changes.size }
}

// Whether each edit is that of a taken row, which holds the sheet's `now` and not yet its `wanted`.
spec fn changes_only_approved(changes: [Edit], taken: [Taken], held: [Text]) -> Bool {
  every change in changes {
    any at, row in taken {
      is_edit_of(change, row) and held.get(at) == row.now and row.now != row.wanted
    }
  }
}

// Whether each taken row has its edit, or already holds what's wanted.
spec fn leaves_none_out(changes: [Edit], taken: [Taken], held: [Text]) -> Bool {
  every at, row in taken {
    held.get(at) == row.wanted or any change in changes { is_edit_of(change, row) }
  }
}

spec fn is_edit_of(change: Edit, row: Taken) -> Bool {
  change.key == row.key
    and if row.wanted == "" { change.value is none } else { change.value == row.wanted }
}

// `held` has what the copy holds for each taken row.
fn edits_for(taken: [Taken], held: [Text]) -> List<Edit> {
  require held.size == taken.size
  claim succeeds == every at, row in taken { held[at] == row.wanted or held[at] == row.now }
  claim if succeeds { changes_only_approved(result, taken, held) }
  claim if succeeds { leaves_none_out(result, taken, held) }

  var changes = List<Edit>(), stale = List<(Text, Text)>()
  for at, row in taken {
    if held[at] == row.wanted { continue }
    if held[at] == row.now {
      changes.push(Edit(row.line, row.key, row.wanted))
    } else {
      stale.push((row.key, held[at]))
    }
  }

  if not stale.is_empty() { fail Problem.stale_sheet(stale) }
  changes
}

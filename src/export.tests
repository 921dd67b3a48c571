import system { FakeDisk }
import ./database
import ./edits

with Fs, system.Disk, FileInfo, FileControl = FakeDisk.new()

// Exports what the edits change in a database that has one row.
fn export_of(lines: Str) -> Text {
  stamp = log.Stamp { time: Moment.from_ms(1_800_000_000_000), edit_id: 0 }
  database.create("office", "office", 1, copy_id: 2)
  var office = database.open("office", "office", :to_write)
  _ = office.apply(edits.parse("set tents 12"), stamp)
  fork = copy office.replica.control.head
  _ = office.apply(edits.parse(lines), stamp)
  changes_in(office.replica, [Stretch { from: fork, to: office.replica.control.head }]).utf8_lossy()
}

test "each change has its row, with the values before and after" {
  expect export_of("set tents 7, \"large\"\nset خيام 3\ndelete tents").split_text("\r\n") == [
    "\u{feff}record,time,change,key,before,after",
    `2,2027-01-15T08:00:00.000Z,update,tents,12,"7, ""large"""`,
    "3,2027-01-15T08:00:00.000Z,insert,خيام,,3",
    `4,2027-01-15T08:00:00.000Z,delete,tents,"7, ""large""",`,
    "",
  ]
}

test "a spreadsheet won't run or convert a value, and it can still be recovered" {
  value = each("=1+1", "007", "'quoted", "@x,=y", "3-4")
  cell = csv.rows(export_of("set note {value}"), ',')[1][5]
  expect cell.starts_with("'") and csv.unescape_formula(cell) == value
}

test "an export can be saved again, but never replaces anything else" {
  save("out.csv", "out.csv", "abc")
  save("out.csv", "out.csv", "abc")
  expect save("out.csv", "out.csv", each("abd", "ab", "abcd")) fails Problem.export_exists(
    "out.csv"
  )
  Fs.restart(0)
  expect Fs.files["out.csv"] == "abc".bytes
}

test "a device isn't an export" {
  expect save("/dev/null", "/dev/null", "abc") fails Problem.export_exists("/dev/null")
}

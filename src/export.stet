// Exports the stranded changes as a spreadsheet, for someone to review.
import csv
import io
import ./log { Mark, Record }
import ./problem { Problem }
import ./replica { Replica }

// Without this, Excel misreads any letter that isn't ASCII.
const byte_order_mark = "\u{feff}"

// Returns a row for each record after the mark, oldest first.
pub fn changes_since(target: Replica, from: Mark) -> List<u8> {
  var sheet = csv.Writer.for_people(',', [:general, :general, :general, :words, :words, :words])
  sheet.write_row(["record", "time", "change", "key", "before", "after"])
  var contents = concat([byte_order_mark, sheet.take_text()])
  target.scan_log(from, (mark, record) => {
    sheet.write_cell("{mark.number}")
    sheet.write_cell("{record.stamp.time}")
    sheet.write_cell(kind_of(record))
    sheet.write_cell(record.key)
    sheet.write_cell(record.before else "")
    sheet.write_cell(record.after else "")
    contents.extend(sheet.take_text())
  })

  contents
}

fn kind_of(record: Record) -> Str {
  if record.before is none { "insert" } else if record.after is none { "delete" } else { "update" }
}

// Never replaces a file, which may be all that's left of an earlier rewind's changes. One that
// already has these contents was left by a run that was interrupted, and only has to be synced.
pub fn save(path: Path, name: Str, contents: [u8]) {
  claim never uses files except [files.read, io.save_new, io.sync, io.sync_parent]
  claim if succeeds {
    io.save_new(path, contents) returned _
      or (holds(path, contents) returned true
        and io.sync(path) returned _
        and io.sync_parent(path) returned _)
  }

  io.save_new(path, contents) catch io.Error { reason: :exists, .. } {
    if not holds(path, contents) { fail Problem.export_exists(name) }
    io.sync(path)
    io.sync_parent(path)
  }
}

fn holds(path: Path, contents: [u8]) -> Bool {
  found = io.stat(path) else return false
  found.kind is :file and found.size == contents.size and io.read(path) == contents
}

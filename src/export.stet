// Exports the stranded changes as a spreadsheet, for someone to review.
import csv
import io
import ./log { Mark, Record }
import ./problem { Problem }
import ./replica { Replica, Scan }

// Without this, Excel misreads any letter that isn't ASCII.
pub const byte_order_mark = "\u{feff}"

// Returns a row for each record after the mark, oldest first.
pub fn changes_since(target: Replica, from: Mark) -> List<u8> {
  // The records are read in an unbroken chain, from the mark to the log's head.
  claim before log.read_record(_, previous) { log.is_read_up_to(from, previous) }
  claim if succeeds { log.is_read_up_to(from, target.control.head) }

  // Each of them gets the next row, and no row is left out of the result.
  claim before add_row(_, _, mark, record) {
    mark.number == from.number + add_row.calls.size + 1
      and last log.read_record returned found
      and found.0 == mark
      and found.1 == record
  }

  claim if succeeds {
    add_row.calls.size == target.control.head.number - from.number
  }

  claim if succeeds {
    every add_row(so_far, _, _, _) returned _ { result.starts_with(so_far) }
  }

  var sheet = csv.Writer.for_people(',', [:general, :general, :general, :words, :words, :words])
  sheet.write_row(["record", "time", "change", "key", "before", "after"])
  var contents = concat([byte_order_mark, sheet.take_text()])
  var scan = Scan(from)
  while target.visit_next(
    edit scan,
    (mark, record) => add_row(edit contents, edit sheet, mark, record),
  ) {
    decreases target.control.head.end - scan.mark.end
    invariant log.is_read_up_to(from, scan.mark)
    invariant add_row.calls.size == scan.mark.number - from.number
  }

  contents
}

fn add_row(edit contents: List<u8>, edit sheet: csv.Writer, mark: Mark, record: Record) {
  claim any csv.Writer.take_text returned row { contents == old contents + row.bytes }
  claim csv.Writer.write_cell.calls.size == 6
  claim before csv.Writer.write_cell(_, cell) {
    match csv.Writer.write_cell.calls.size {
      0 => cell == "{mark.number}"
      1 => cell == "{record.stamp.time}"
      2 => cell == kind_of(record)
      3 => cell == record.key
      4 => cell == (record.before else "")
      else => cell == (record.after else "")
    }
  }

  sheet.write_cell("{mark.number}")
  sheet.write_cell("{record.stamp.time}")
  sheet.write_cell(kind_of(record))
  sheet.write_cell(record.key)
  sheet.write_cell(record.before else "")
  sheet.write_cell(record.after else "")
  contents.extend(sheet.take_text())
}

fn kind_of(record: Record) -> Str {
  if record.before is none { "insert" } else if record.after is none { "delete" } else { "update" }
}

// Never replaces a file, which may be all that's left of an earlier rewind's changes. One that
// already has these contents was left by a run that was interrupted, and only has to be synced.
pub fn save(path: Path, name: Str, contents: [u8]) {
  claim never uses files except [files.read, io.save_new, io.sync, io.sync_parent]
  claim if succeeds {
    io.save_new(path, contents) returned _
      or (holds(path, contents) returned true
        and io.sync(path) returned _
        and io.sync_parent(path) returned _)
  }

  io.save_new(path, contents) catch io.Error { reason: :exists, .. } {
    if not holds(path, contents) { fail Problem.export_exists(name) }
    io.sync(path)
    io.sync_parent(path)
  }
}

fn holds(path: Path, contents: [u8]) -> Bool {
  claim if succeeds and result { io.read(path) returned contents }

  found = io.stat(path) else return false
  found.kind is :file and found.size == contents.size and io.read(path) == contents
}

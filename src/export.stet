// Exports the stranded changes as a spreadsheet, for someone to review.
import csv
import io
import ./log { Mark, Record, Stretch }
import ./problem { Problem }
import ./replica { Replica, Scan }

// Without this, Excel misreads any letter that isn't ASCII.
pub const byte_order_mark = "\u{feff}"

// Returns a row for each record in these stretches of the log, in order.
pub fn changes_in(target: Replica, stretches: [Stretch]) -> List<u8> {
  // Each stretch gets its rows in turn, and no row is left out of the result.
  claim before add_rows(_, _, _, stretch) { stretches.get(add_rows.calls.size) == stretch }
  claim if succeeds { add_rows.calls.size == stretches.size }
  claim if succeeds {
    every add_row(so_far, _, _, _) returned _ { result.starts_with(so_far) }
  }

  var sheet = csv.Writer.for_people(',', [:general, :general, :general, :words, :words, :words])
  sheet.write_row(["record", "time", "change", "key", "before", "after"])
  var contents = concat([byte_order_mark, sheet.take_text()])
  for stretch in stretches {
    invariant every add_row(so_far, _, _, _) returned _ { contents.starts_with(so_far) }

    add_rows(edit contents, edit sheet, target, stretch)
  }

  contents
}

fn add_rows(edit contents: List<u8>, edit sheet: csv.Writer, target: Replica, stretch: Stretch) {
  // The records are read in an unbroken chain, from one end of the stretch to the other.
  claim before log.read_record(_, previous) { log.is_read_up_to(stretch.from, previous) }
  claim if succeeds { log.is_read_up_to(stretch.from, stretch.to) }

  // Each of them gets the next row.
  claim before add_row(_, _, mark, record) {
    mark.number == stretch.from.number + add_row.calls.size + 1
      and last log.read_record returned found
      and found.0 == mark
      and found.1 == record
  }

  claim if succeeds {
    add_row.calls.size == stretch.to.number - stretch.from.number
  }

  claim contents.starts_with(old contents)
  claim every add_row(so_far, _, _, _) returned _ { contents.starts_with(so_far) }

  var scan = Scan(stretch.from)
  while target.visit_next(
    edit scan,
    stretch.to,
    (mark, record) => add_row(edit contents, edit sheet, mark, record),
  ) {
    decreases stretch.to.end - scan.mark.end
    invariant log.is_read_up_to(stretch.from, scan.mark)
    invariant add_row.calls.size == scan.mark.number - stretch.from.number
  }
}

fn add_row(edit contents: List<u8>, edit sheet: csv.Writer, mark: Mark, record: Record) {
  claim any csv.Writer.take_text returned row { contents == old contents + row.bytes }
  claim csv.Writer.write_cell.calls.size == 6
  claim before csv.Writer.write_cell(_, cell) {
    match csv.Writer.write_cell.calls.size {
      0 => cell == "{mark.number}"
      1 => cell == "{record.stamp.time}"
      2 => cell == kind_of(record)
      3 => cell == record.key
      4 => cell == (record.before else "")
      else => cell == (record.after else "")
    }
  }

  sheet.write_cell("{mark.number}")
  sheet.write_cell("{record.stamp.time}")
  sheet.write_cell(kind_of(record))
  sheet.write_cell(record.key)
  sheet.write_cell(record.before else "")
  sheet.write_cell(record.after else "")
  contents.extend(sheet.take_text())
}

fn kind_of(record: Record) -> Str {
  if record.before is none { "insert" } else if record.after is none { "delete" } else { "update" }
}

// Never replaces a file, which may be all that's left of an earlier rewind's changes. One that
// already has these contents was left by a run that was interrupted, and only has to be synced.
pub fn save(path: Path, name: Str, contents: [u8]) {
  claim never uses files except [files.read, io.save_new, io.sync, io.sync_parent]
  claim if succeeds {
    io.save_new(path, contents) returned _
      or (holds(path, contents) returned true
        and io.sync(path) returned _
        and io.sync_parent(path) returned _)
  }

  io.save_new(path, contents) catch io.Error { reason: :exists, .. } {
    if not holds(path, contents) { fail Problem.export_exists(name) }
    io.sync(path)
    io.sync_parent(path)
  }
}

fn holds(path: Path, contents: [u8]) -> Bool {
  claim if succeeds and result { io.read(path) returned contents }

  found = io.stat(path) else return false
  found.kind is :file and found.size == contents.size and io.read(path) == contents
}

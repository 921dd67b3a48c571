// One copy of a database, in whatever state it's in: a disk, and what its control file says.
import ./control { Control }
import ./disk { Access, Disk, PageBatch }
import ./page { PageNumber, page_size }
import ./problem { Problem }

pub type Replica { pub disk: Disk, pub readonly control: Control }

pub fn open(folder: Path, name: Str, access: Access) -> Replica {
  opened = disk.open(folder, name, access)
  saved = control.decode(opened.read_control()) else fail Problem.damaged_control(name)
  Replica { disk: opened, control: saved }
}

pub fn Replica.name(self) -> Str { @disk.name }

pub fn Replica.save(edit self, take changed: Control) {
  @disk.write_control(control.encode(changed))
  @control = changed
}

// Puts the pages of the last edit in place, if they aren't yet.
pub fn Replica.settle(edit self) {
  :committed(pages, old_page_count) = @control.state else return
  @disk.cut_pages(old_page_count)
  @disk.write_pages(pages)
  @save(Control { ..@control, state: :settled })
}

// Reads pages as of the last edit, even if it hasn't settled. They may be damaged.
pub fn Replica.read_pages(self, numbers: [PageNumber]) -> PageBatch {
  var images = List.filled(numbers.size * page_size, u8(0))
  disk.each_run(numbers, (start, end) => {
    @disk.read_pages(numbers[start], edit images[start * page_size..end * page_size])
  })

  if @control.state is :committed(newer, _) {
    for i, number in numbers {
      found = newer.numbers.partition_point(other => other < number)
      if newer.numbers.get(found) == number {
        images[i * page_size..(i + 1) * page_size].copy_from(newer.image(found))
      }
    }
  }

  PageBatch { numbers: copy numbers, images }
}

// Writes records after the head. They don't count until a control file with a new head is saved.
pub fn Replica.write_records(edit self, records: [u8]) {
  if @control.base == @control.head { @disk.start_log(@control.head.end) }
  @disk.write_log(@control.head.end, records)
}

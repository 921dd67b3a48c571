// One copy of a database, in whatever state it's in: a disk, and what its control file says.
import bitset { BitSet }
import io
import ./control { Control, PageCount }
import ./disk { Access, Disk, PageBatch }
import ./log { DamagedRecord, Mark, Record, Stretch }
import ./page { PageNumber, page_size }
import ./problem { Problem }

// How much of the pages or the log is read at a time.
const chunk_size = 256 * 1024

pub type Replica { pub disk: Disk, pub readonly control: Control }

pub fn open(folder: Path, name: Str, access: Access) -> Replica {
  claim never uses files except [files.read, io.Folder.open_to_edit, io.Folder.lock, io.Folder.sync]

  opened = disk.open(folder, name, access)
  saved = control.decode(opened.read_control()) else fail Problem.damaged_control(name)
  Replica { disk: opened, control: saved }
}

pub fn Replica.name(self) -> Str { @disk.name }

pub fn Replica.save(edit self, take changed: Control) {
  // What's in memory never gets ahead of what's on the disk.
  claim if succeeds { Disk.write_control returned _ } else { identical(@control, old @control) }
  claim before Disk.write_control(_, bytes) { bytes == control.encode(changed) }

  @disk.write_control(control.encode(changed))
  @control = changed
}

// Puts the pages of the last edit in place, if they aren't yet. No page may be lost.
pub fn Replica.settle(edit self) {
  claim @control.copy_id == old @control.copy_id

  :committed(pages, old_page_count) = @control.state else return
  @disk.cut_pages(old_page_count)
  @disk.write_pages(pages)
  @save(Control { ..@control, state: :settled })
}

// Reads pages as of the last edit, even if it hasn't settled. They may be damaged.
pub fn Replica.read_pages(self, numbers: [PageNumber]) -> PageBatch {
  var images = List.filled(numbers.size * page_size, u8(0))
  disk.each_run(numbers, (start, end) => {
    @disk.read_pages(numbers[start], edit images[start * page_size..end * page_size])
  })

  if @control.state is :committed(newer, _) {
    for i, number in numbers {
      found = newer.numbers.partition_point(other => other < number)
      if newer.numbers.get(found) == number {
        images[i * page_size..(i + 1) * page_size].copy_from(newer.image(found))
      }
    }
  }

  PageBatch { numbers: copy numbers, images }
}

// Visits the first `count` pages, a batch at a time.
pub fn Replica.each_batch<E>(self, count: PageCount, visit: fn(PageBatch) fails E) {
  batch_size = chunk_size / page_size
  for first in 0..count by batch_size {
    visit(@read_pages(List.filled_by(min(batch_size, count - first), i => u32(first + i))))
  }
}

// Returns the checksum of each of the first `count` pages, or none for one that's damaged.
pub fn Replica.checksums(self, count: PageCount) -> List<u64?> {
  var checksums = List<u64?>()
  @each_batch(
    count,
    batch => for i, number in batch.numbers {
      checksums.push(page.verified_checksum(number, batch.image(i)))
    },
  )

  checksums
}

// Fails if any page is damaged.
pub fn Replica.intact_checksums(self) -> List<u64> {
  checksums = @checksums(@control.page_count)
  List.filled_by(checksums.size, number => {
    checksums[number] else fail Problem.damaged_page(@name(), number)
  })
}

// Returns the first page that the file should reach and doesn't.
pub fn Replica.first_lost_page(self) -> Size? {
  in_place = if @control.state is :committed(_, count) { count } else { @control.page_count }
  in_file = @disk.page_count()
  if in_file < in_place { in_file } else { none }
}

// Returns the pages that can't be trusted although the log may not say so: those that a rewind has
// yet to fetch, those that are lost, and those of an edit that the loss keeps from settling.
pub fn Replica.stale_pages(self) -> BitSet {
  claim if succeeds and @control.half_rewound() is some(unfinished) {
    every page: Size { result.has(page) or not unfinished.stale.has(page) }
  }

  var pages = @control.half_rewound()?.stale else BitSet.new()
  first_lost = @first_lost_page() else return pages
  _ = pages.add_range(first_lost, @control.page_count)
  if @control.state is :committed(unsettled, _) { add_pages(edit pages, unsettled.numbers) }
  pages
}

pub fn Replica.has_whole_log(self) -> Bool {
  Control { base, head, .. } = @control
  base == head or [base.end, head.end].all(at => @disk.read_log(at, at) is not none)
}

pub fn Replica.read_log(self, from: Size, to: Size) -> List<u8> {
  @disk.read_log(from, to) else fail Problem.log_cut_short(@name())
}

// A mark in the log, and the bytes that have been read to get to later ones. It's `at` in those.
pub type Scan { pub readonly mark: Mark, bytes: List<u8> = [], at: Size = 0 }

// `mark` has to be one of the log's.
pub fn Scan.new(mark: Mark) -> Scan { Scan { mark } }

// Visits the next record and moves the scan past it, or returns false at `to`. A scan only
// ends at that very mark, so its hashes tie every record to it.
pub fn Replica.visit_next(self, edit scan: Scan, to: Mark, visit: fn(Mark, Record)) -> Bool {
  from = scan.mark
  if from == to { return false }
  if from.end >= to.end { fail Problem.damaged_record(@name(), to.number) }
  if scan.bytes.size - scan.at < min(log.max_record_size, to.end - from.end) {
    scan.bytes = @read_log(from.end, min(from.end + chunk_size, to.end))
    scan.at = 0
  }

  (mark, record) = log.read_record(scan.bytes[scan.at..], from) catch DamagedRecord { number } {
    fail Problem.damaged_record(@name(), number)
  }

  visit(mark, record)
  scan.at += mark.end - from.end
  scan.mark = mark
  true
}

// Fails at a damaged record, and leaves the scan just before it.
pub fn Replica.scan_to_head(self, edit scan: Scan) {
  claim if succeeds { scan.mark == @control.head }

  while @visit_next(edit scan, @control.head, (_, _) => {}) {
    decreases @control.head.end - scan.mark.end
  }
}

pub fn Replica.pages_touched_since(self, from: Mark) -> BitSet {
  // It reads every record up to the head, and returns just the pages that they name.
  claim if succeeds {
    log.read_record.calls.size == @control.head.number - from.number
  }

  claim if succeeds { is_every_page_read(result) }

  var touched = BitSet.new(), scan = Scan(from)
  while @visit_next(
    edit scan,
    @control.head,
    (_, record) => add_pages(edit touched, record.pages),
  ) {
    decreases @control.head.end - scan.mark.end
    invariant log.read_record.calls.size == scan.mark.number - from.number
  }

  touched
}

fn add_pages(edit pages: BitSet, numbers: [PageNumber]) {
  claim every page: PageNumber {
    pages.has(page) == ((old pages).has(page) or numbers.has(page))
  }

  for number in numbers { pages.add(number) }
}

spec fn is_every_page_read(pages: BitSet) -> Bool {
  every page: PageNumber {
    pages.has(page) == any log.read_record returned found { found.1.pages.has(page) }
  }
}

// A record ends with its hash, so this needs no search.
pub fn Replica.has_mark(self, mark: Mark) -> Bool {
  if mark.end < @control.base.end + log.hash_size { return mark == @control.base }
  if mark.end > @control.head.end { return false }
  @read_log(mark.end - log.hash_size, mark.end).le64(0) == mark.hash
}

// A mark in the log, and the bytes from `start` that have been read to get to the ones before it.
pub type Walk { pub readonly mark: Mark, start: Size, bytes: List<u8> }

// `mark` has to be one of the log's.
pub fn Walk.new(mark: Mark) -> Walk { Walk { mark, start: mark.end, bytes: [] } }

// Moves a walk to the mark before the one that it's at, and reads nothing before `base`.
pub fn Replica.walk_back(self, edit walk: Walk, base: Mark) {
  require walk.mark.end > base.end
  claim if succeeds { log.is_stepped(old walk.mark, walk.mark) }
  claim if succeeds { walk.mark.end < old walk.mark.end }

  end = walk.mark.end
  if walk.start > base.end and end - walk.start < log.max_record_size + log.hash_size {
    walk.start = max(base.end, end - chunk_size)
    walk.bytes = @read_log(walk.start, end)
  }

  bytes = walk.bytes[..end - walk.start]
  walk.mark = log.step_back(bytes, walk.mark, base) catch DamagedRecord { number } {
    fail Problem.damaged_record(@name(), number)
  }
}

// Returns the oldest mark from which the log is intact as far as this one.
pub fn Replica.start_of_intact_log(self, up_to: Mark) -> Mark {
  var walk = Walk(up_to)
  while walk.mark.end > @control.base.end {
    decreases walk.mark.end

    @walk_back(edit walk, @control.base) catch Problem(_) { break }
  }

  walk.mark
}

// Returns the intact log on either side of each of these marks, which rise.
pub fn Replica.intact_log_around(self, marks: [Mark]) -> List<Stretch> {
  var stretches = List<Stretch>()
  for mark in marks {
    if stretches.last() is some(last) and (last.to == mark or last.to.end > mark.end) { continue }

    var scan = Scan(mark)
    @scan_to_head(edit scan) catch Problem(_) {}
    stretches.push(Stretch { from: @start_of_intact_log(up_to: mark), to: scan.mark })
  }

  stretches
}

// Writes records after the head. They don't count until a control file with a new head is saved.
pub fn Replica.write_records(edit self, records: [u8]) {
  if @control.base == @control.head { @disk.start_log(@control.head.end) }
  @disk.write_log(@control.head.end, records)
}

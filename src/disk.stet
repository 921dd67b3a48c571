// A simulated disk is a folder with three files:
//
//   control   says how much of the other two counts. It's replaced whole, or not at all
//   pages     the pages, in order. They're written in place, so a power cut can tear one
//   log       the offset in the log of its first record, in 8 bytes, and then the records
//
// Each write here is durable by the time that it returns.
import io
import ./page { PageNumber, page_size }
import ./problem { Problem }

const log_header_size = 8
const copy_size = 1 << 20

pub type Access = to_read | to_write

// Holds the folder's lock, which readers share and a writer doesn't.
pub type Disk {
  pub readonly name: Text,
  pub writes_until_power_cut: Size? = none,
  folder: Path,
  lock: io.Lock,
  pages: io.File?,  // none if the file has been lost, which is like losing every page in it
}

// The images of some pages, one after another. The numbers rise.
pub data PageBatch { numbers: List<PageNumber>, images: List<u8> }
  where images.size == numbers.size * page_size

pub fn PageBatch.image(self, index: Int) -> [u8] {
  @images[index * page_size..(index + 1) * page_size]
}

// Splits rising page numbers into runs with no gaps, so that each can be read or written at once,
// and calls visit with the index at which each starts and ends.
pub fn each_run<E>(numbers: [PageNumber], visit: fn(Int, Int) fails E) {
  var start = 0
  for end in 1..=numbers.size {
    if end == numbers.size or numbers[end] - 1 != numbers[end - 1] {
      visit(start, end)
      start = end
    }
  }
}

pub fn open(folder: Path, name: Str, access: Access) -> Disk {
  if not io.exists("{folder}/control") { fail Problem.not_a_database(name) }
  lock = take_lock(folder, name, access)

  // The last writer may have been killed before its control file's name was durable. Nobody may
  // build on that file, or be shown it, while a power cut could still undo it.
  io.sync(folder)
  Disk { name, folder, lock, pages: open_unless_missing("{folder}/pages") }
}

fn open_unless_missing(path: Path) -> io.File? {
  io.open(path) catch io.Error { reason: :missing, .. } { none }
}

// Makes a blank disk, which isn't a database until it has a control file.
pub fn create(folder: Path, name: Str) -> Disk {
  io.make_folders(folder)
  lock = take_lock(folder, name, :to_write)
  if not io.list_names(folder).is_empty() { fail Problem.not_empty(name) }
  Disk { name, folder, lock, pages: io.open_to_write("{folder}/pages") }
}

fn take_lock(folder: Path, name: Str, access: Access) -> io.Lock {
  io.lock("{folder}/", wait: 0s, shared: access is :to_read) catch io.Error { reason: :busy, .. } {
    fail Problem.in_use(name)
  }
}

pub fn Disk.read_control(self) -> List<u8> { io.read("{@folder}/control") }

pub fn Disk.write_control(edit self, bytes: [u8]) {
  if not @use_power() { fail Problem.power_cut(@name) }
  io.save("{@folder}/control", bytes)
}

// Counts a write, and returns false if it's the one that the simulated power cut interrupts.
fn Disk.use_power(edit self) -> Bool {
  left = @writes_until_power_cut else return true
  if left > 0 { @writes_until_power_cut = left - 1 }
  left > 0
}

fn Disk.write_in_place(edit self, file: io.File, at: Int, bytes: [u8]) {
  if not @use_power() {
    file.write_at(at, bytes[..bytes.size / 3])  // The write is torn.
    fail Problem.power_cut(@name)
  }

  file.write_at(at, bytes)
}

// Returns how many whole pages the file holds.
pub fn Disk.page_count(self) -> Size {
  if @pages is some(file) { file.size() / page_size } else { 0 }
}

// Fills `images` with the pages from `first` on. What's past the end of the file reads as zeros.
pub fn Disk.read_pages(self, first: PageNumber, edit images: [u8]) {
  size = if @pages is some(file) { file.read_at(Int(first) * page_size, edit images) } else { 0 }
  images[size..].fill(0)
}

// Refuses to leave a hole where pages have been lost. If a sync failed while that was being filled,
// `cut_pages` wouldn't drop the spoiled block.
pub fn Disk.write_pages(edit self, batch: PageBatch) {
  file = io.open_to_write("{@folder}/pages", create: false)
  each_run(batch.numbers, (start, end) => {
    at = Int(batch.numbers[start]) * page_size
    if at > file.size() { fail Problem.damaged_page(@name, @page_count()) }
    @write_in_place(file, at, batch.images[start * page_size..end * page_size])
  })

  file.sync()
}

// Drops any pages from `count` on. Do that before adding pages again after a failure: a block that
// was new when a sync failed may never reach the disk, however often it's written.
pub fn Disk.cut_pages(edit self, count: Size) {
  if @pages is none { @pages = io.open_to_write("{@folder}/pages") }
  file = io.open_to_write("{@folder}/pages", create: false)
  if file.size() > count * page_size { file.resize(count * page_size) }
  file.sync()
}

// Returns the log between two offsets, or none if the file doesn't hold all of that.
pub fn Disk.read_log(self, from: Size, to: Size) -> List<u8>? {
  file = try open_unless_missing("{@folder}/log")
  file.read_exact(try position_in_log(file, from), to - from)
}

// Writes the bytes at an offset that the log reaches, in place of anything that's after it.
pub fn Disk.write_log(edit self, at: Size, bytes: [u8]) {
  file = io.open_to_write("{@folder}/log", create: false)
  position = position_in_log(file, at) else fail Problem.log_cut_short(@name)
  file.resize(position)
  @write_in_place(file, position, bytes)
  file.sync()
}

// Replaces the log with an empty one that starts at this offset.
pub fn Disk.start_log(edit self, at: Size) { io.save("{@folder}/log", u64(at).le_bytes()) }

// Replaces the log with the part of the other disk's log that's between two offsets.
pub fn Disk.copy_log(self, other: Disk, from: Size, to: Size) {
  io.save_with("{@folder}/log", add => {
    add(u64(from).le_bytes())
    for at in from..to by copy_size {
      add(other.read_log(at, min(at + copy_size, to)) else fail Problem.log_cut_short(other.name))
    }
  })
}

// Returns where an offset in the log is in its file, or none if the file doesn't reach it.
fn position_in_log(file: io.File, offset: Size) -> Size? {
  header = try file.read_exact(0, log_header_size)
  first = try Size.of(header.load_le64(0))
  position = log_header_size + offset - first
  if first <= offset and position <= file.size() { position } else { none }
}

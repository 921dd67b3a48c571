// A simulated disk is a folder with three files:
//
//   control   says how much of the other two counts. It's replaced whole, or not at all
//   pages     the pages, in order. They're written in place, so a power cut can tear one
//   log       the offset in the log of its first record, in 8 bytes, and then the records
//
// Each write here is durable by the time that it returns.
import io
import ./page { PageNumber, page_size }
import ./problem { Problem }

const log_header_size = 8
const copy_size = 1 << 20

pub type Access = to_read | to_write

// A copy was taken away while it was in use. It isn't a Problem, so that nothing that works around
// damage can catch it by mistake.
pub data Replaced { name: Text }

// Holds the folder's lock, which readers share and a writer doesn't. It holds the folder itself
// too, and not its path, since another copy may be put there.
pub type Disk {
  pub readonly name: Text,
  pub writes_until_power_cut: Size? = none,
  folder: io.Folder,
  lock: io.Lock,
  control: io.Stat? = none,  // as it was opened or last saved, or none on a blank disk
  pages: io.File? = none,    // none if the file is lost, which is like losing every page in it
}

// The images of some pages, one after another. The numbers rise.
pub data PageBatch { numbers: List<PageNumber>, images: List<u8> }
  where images.size == numbers.size * page_size

pub fn PageBatch.image(self, index: Int) -> [u8] {
  @images[index * page_size..(index + 1) * page_size]
}

// Splits rising page numbers into runs with no gaps, so that each can be read or written at once,
// and calls visit with the index at which each starts and ends.
pub fn each_run<E>(numbers: [PageNumber], visit: fn(Int, Int) fails E) {
  var start = 0
  for end in 1..=numbers.size {
    if end == numbers.size or numbers[end] - 1 != numbers[end - 1] {
      visit(start, end)
      start = end
    }
  }
}

pub fn open(path: Path, name: Str, access: Access) -> Disk {
  if not io.exists("{path}/control") { fail Problem.not_a_database(name) }
  var disk = lock_folder(path, name, access)

  // The last writer may have been killed before its control file's name was durable. Nobody may
  // build on that file, or be shown it, while a power cut could still undo it.
  disk.folder.sync()
  disk.control = disk.folder.stat("control") else fail Replaced { name }
  disk.pages = disk.open_unless_missing("pages")
  disk
}

// Makes a blank disk, which isn't a database until it has a control file.
pub fn create(path: Path, name: Str) -> Disk {
  io.make_folders(path)
  var disk = lock_folder(path, name, :to_write)
  names = disk.folder.list_names() catch io.Error { reason: :missing, .. } {
    fail Replaced { name }
  }

  if not names.is_empty() { fail Problem.not_empty(name) }
  disk.pages = disk.unless_replaced(() => disk.folder.open_to_write("pages"))
  disk
}

fn lock_folder(path: Path, name: Str, access: Access) -> Disk {
  {
    folder = match access {
      :to_read => io.Folder.open_to_read(path)
      :to_write => io.Folder.open_to_edit(path)
    }

    lock = folder.lock(wait: 0s, shared: access is :to_read)
    Disk { name, folder, lock }
  } catch error {
    match error.reason {
      :busy => fail Problem.in_use(name)
      :missing => fail Replaced { name }
      else => fail error
    }
  }
}

// Uses a file, unless the copy has been deleted, or another's files have been put in its folder.
fn Disk.unless_replaced<T: Owned, E>(self, use_file: fn() -> T fails E | io.Error) -> T {
  @check_not_replaced()
  use_file() catch io.Error(error) {
    // A save whose draft has been deleted says that it's busy.
    if error.reason is :missing | :busy {
      if @control is none { fail Replaced { name: @name } }  // It has only just been made.
      @check_not_replaced()
    }

    fail error
  }
}

fn Disk.check_not_replaced(self) {
  if @folder.stat("control") != @control { fail Replaced { name: @name } }
}

fn Disk.open_unless_missing(self, file: Str) -> io.File? {
  opened = @folder.open(file) catch io.Error { reason: :missing, .. } { none }
  @check_not_replaced()
  opened
}

fn Disk.open_to_write(self, file: Str) -> io.File {
  @unless_replaced(() => @folder.open_to_write(file, create: false))
}

// Resolves the path at which the disk was opened, which still has to lead to it.
pub fn Disk.real_path(self, path: Path) -> Text {
  moved = Replaced { name: @name }
  resolved = io.real_path(path) catch io.Error { reason: :missing, .. } { fail moved }
  (some(found), some(opened)) = (io.stat(path), @folder.stat()) else fail moved
  if not found.is_same_file(opened) { fail moved }
  resolved
}

pub fn Disk.read_control(self) -> List<u8> { @unless_replaced(() => @folder.read("control")) }

pub fn Disk.write_control(edit self, bytes: [u8]) {
  if not @use_power() { fail Problem.power_cut(@name) }
  @unless_replaced(() => @folder.save("control", bytes))
  @control = @folder.stat("control") else fail Replaced { name: @name }
}

// Counts a write, and returns false if it's the one that the simulated power cut interrupts.
fn Disk.use_power(edit self) -> Bool {
  left = @writes_until_power_cut else return true
  if left > 0 { @writes_until_power_cut = left - 1 }
  left > 0
}

fn Disk.write_in_place(edit self, file: io.File, at: Int, bytes: [u8]) {
  if not @use_power() {
    file.write_at(at, bytes[..bytes.size / 3])  // The write is torn.
    fail Problem.power_cut(@name)
  }

  file.write_at(at, bytes)
}

// Returns how many whole pages the file holds.
pub fn Disk.page_count(self) -> Size {
  if @pages is some(file) { file.size() / page_size } else { 0 }
}

// Fills `images` with the pages from `first` on. What's past the end of the file reads as zeros.
pub fn Disk.read_pages(self, first: PageNumber, edit images: [u8]) {
  size = if @pages is some(file) { file.read_at(Int(first) * page_size, edit images) } else { 0 }
  images[size..].fill(0)
}

// Refuses to leave a hole where pages have been lost. If a sync failed while that was being filled,
// `cut_pages` wouldn't drop the spoiled block.
pub fn Disk.write_pages(edit self, batch: PageBatch) {
  file = @open_to_write("pages")
  each_run(batch.numbers, (start, end) => {
    at = Int(batch.numbers[start]) * page_size
    if at > file.size() { fail Problem.damaged_page(@name, @page_count()) }
    @write_in_place(file, at, batch.images[start * page_size..end * page_size])
  })

  @unless_replaced(() => file.sync())
}

// Drops any pages from `count` on. Do that before adding pages again after a failure: a block that
// was new when a sync failed may never reach the disk, however often it's written.
pub fn Disk.cut_pages(edit self, count: Size) {
  if @pages is none {
    @pages = @unless_replaced(() => @folder.open_to_write("pages"))
  }

  file = @open_to_write("pages")
  if file.size() > count * page_size { file.resize(count * page_size) }
  @unless_replaced(() => file.sync())
}

// Returns the log between two offsets, or none if the file doesn't hold all of that.
pub fn Disk.read_log(self, from: Size, to: Size) -> List<u8>? {
  file = try @open_unless_missing("log")
  file.read_exact(try position_in_log(file, from), to - from)
}

// Writes the bytes at an offset that the log reaches, in place of anything that's after it.
pub fn Disk.write_log(edit self, at: Size, bytes: [u8]) {
  file = @open_to_write("log")
  position = position_in_log(file, at) else fail Problem.log_cut_short(@name)
  file.resize(position)
  @write_in_place(file, position, bytes)
  @unless_replaced(() => file.sync())
}

// Replaces the log with an empty one that starts at this offset.
pub fn Disk.start_log(edit self, at: Size) {
  @unless_replaced(() => @folder.save("log", u64(at).le_bytes()))
}

// Replaces the log with the part of the other disk's log that's between two offsets.
pub fn Disk.copy_log(self, other: Disk, from: Size, to: Size) {
  @unless_replaced(() => @folder.save_with("log", add => {
    add(u64(from).le_bytes())
    for at in from..to by copy_size {
      add(other.read_log(at, min(at + copy_size, to)) else fail Problem.log_cut_short(other.name))
    }
  }))
}

// Returns where an offset in the log is in its file, or none if the file doesn't reach it.
fn position_in_log(file: io.File, offset: Size) -> Size? {
  header = try file.read_exact(0, log_header_size)
  first = try Size.of(header.load_le64(0))
  position = log_header_size + offset - first
  if first <= offset and position <= file.size() { position } else { none }
}

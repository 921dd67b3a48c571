// A copy that's open for use.
import bitset { BitSet }
import ./control { Control }
import ./disk { Access, PageBatch }
import ./edits { Edit }
import ./log { Mark, Record, Stamp }
import ./page { Page, PageNumber, page_size }
import ./page_check
import ./problem { Problem }
import ./replica { Replica, Scan, Walk }
import ./tree { DamagedPage, Tree }

pub type Database { pub readonly replica: Replica }
  // A half-rewound copy is never open.
  claim @replica.control.state is :settled | :committed(_, _)

pub fn open(folder: Path, name: Str, access: Access) -> Database {
  opened = replica.open(folder, name, access)
  if opened.control.state is not :settled | :committed(_, _) { fail Problem.half_rewound(name) }
  Database { replica: opened }
}

// Opens a copy for a command that builds on its rows.
pub fn open_checked(folder: Path, name: Str, access: Access) -> Database {
  opened = open(folder, name, access)
  page_check.require_not_restored(opened.replica, () => opened.has_whole_tree())
  opened
}

pub fn create(folder: Path, name: Str, id: u64, copy_id: u64) {
  root = PageBatch { numbers: [0], images: tree.empty_root_image() }
  var blank = disk.create(folder, name)
  blank.write_pages(root)
  blank.start_log(0)

  origin = Mark { number: 0, end: 0, hash: id }
  digest = digest_of(root)
  first = Control {
    id,
    base: origin,
    head: origin,
    page_count: 1,
    digest,
    state: :settled,
    copy_id,
  }

  blank.write_control(control.encode(first))
}

fn digest_of(batch: PageBatch) -> u64 {
  page_check.digest_of(batch.images.chunks(page_size).map(image => page.stated_checksum(image)))
}

fn Database.read_page(self, number: PageNumber) -> Page {
  if number >= @replica.control.page_count { fail DamagedPage { number } }
  Page.from_image(number, @replica.read_pages([number]).images) else fail DamagedPage { number }
}

// The tree only knows a damaged page's number, so this adds the copy's name.
fn Database.naming_damage<T: Owned, E>(self, use_tree: fn() -> T fails E | DamagedPage) -> T {
  use_tree() catch DamagedPage { number } { fail Problem.damaged_page(@replica.name(), number) }
}

pub fn Database.each_row<E>(self, visit: fn([u8], [u8]) fails E) {
  @naming_damage(() => tree.each_row(number => @read_page(number), visit))
}

fn Database.has_whole_tree(self) -> Bool {
  tree.each_row(number => @read_page(number), (_, _) => {}) catch DamagedPage(_) { return false }
  true
}

// Returns the value of each key's row, or "" if it has none. It finds the same damage that an edit
// of those rows would.
pub fn Database.values_of(self, keys: [Str]) -> List<Text> {
  @check_none_lost()
  var rows = Tree(@replica.control.page_count), values = List<Text>()
  for key in keys {
    value = @naming_damage(() => rows.get(key, number => @read_page(number)))
    values.push(value?.utf8_lossy() else "")
  }

  values
}

fn Database.check_none_lost(self) {
  if @replica.first_lost_page() is some(lost) { fail Problem.damaged_page(@replica.name(), lost) }
}

// Makes all of the edits or none, and returns how many of them changed a row.
pub fn Database.apply(edit self, edits: [Edit], stamp: Stamp) -> Int {
  @check_none_lost()
  @replica.settle()
  (records, committed) = @naming_damage(() => @prepare(edits, stamp))
  count = committed.head.number - @replica.control.head.number
  if count > 0 {
    @replica.write_records(records)
    @replica.save(committed)
    @replica.settle()
  }

  count
}

// Works out the edits' records, and the control file that would commit them.
fn Database.prepare(self, edits: [Edit], stamp: Stamp) -> (List<u8>, Control) {
  old_page_count = @replica.control.page_count
  var rows = Tree(old_page_count), touched = BitSet.new()
  var records = List<u8>(), head = @replica.control.head
  for Edit { line, key, value } in edits {
    effect = rows.change(key, value?.bytes, number => @read_page(number))
    if value is none and effect.before is none {
      fail Problem.bad_edit(line, "there's no such row")
    }

    if effect.touched.is_empty() { continue }

    for number in effect.touched { touched.add(number) }
    before = effect.before?.utf8()
    record = Record { stamp, pages: effect.touched, key, before, after: value }
    head = log.append(edit records, head, record)
  }

  numbers = touched.list().map(number => u32(number))
  replaced = @replica.read_pages(numbers.filter(number => number < old_page_count))
  pages = PageBatch { numbers, images: numbers.flat_map(number => rows.image(number)) }
  digest = @replica.control.digest -% digest_of(replaced) +% digest_of(pages)
  state = control.State.committed(pages, old_page_count)
  (records, Control { ..@replica.control, head, page_count: rows.page_count, digest, state })
}

// Makes an identical copy in a new folder, unless this one is damaged.
pub fn Database.clone(self, folder: Path, name: Str, copy_id: u64) {
  Control { base, head, page_count, .. } = @replica.control
  page_check.require_sound(@replica)
  var scan = Scan(base)
  @replica.scan_to_head(edit scan)

  var blank = disk.create(folder, name)
  @replica.each_batch(page_count, batch => blank.write_pages(batch))
  blank.copy_log(@replica.disk, base.end, head.end)
  blank.write_control(control.encode(Control { ..@replica.control, state: :settled, copy_id }))
}

// Drops all but the newest records from the log, and returns how many it dropped.
pub fn Database.trim(edit self, keep: Size) -> Int {
  (old_base, head) = (@replica.control.base, @replica.control.head)
  var walk = Walk(head)
  while walk.mark.end > old_base.end and head.number - walk.mark.number < keep {
    @replica.walk_back(edit walk, old_base)
  }

  base = walk.mark

  // The file may start before the base but never after it, so the base moves first.
  @replica.save(Control { ..@replica.control, base })
  @replica.disk.copy_log(@replica.disk, base.end, head.end)
  base.number - old_base.number
}

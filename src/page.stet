// A page of the database: a run of cells, each a key and a value, in the order of their keys.
//
//   8 bytes   a checksum of the rest, seeded by the page's number, so a misplaced page is caught
//   1 byte    the level: 0 for a leaf, whose cells are rows, and more for a branch
//   2 bytes   how many bytes the cells take
//   the rest  the cells, and then zeros
//
// A cell is its key's size in 1 byte, its value's size in 2, the key and the value. Numbers are
// little-endian, here and in the log.
import xxh

pub const page_size = 4096
const checksum_size = 8
const header_size = 11
const cell_header_size = 3
const capacity = page_size - header_size

// A cell of the largest size takes under a third of a page, so both halves of a split always fit.
pub const max_key_size = 255
pub const max_value_size = 1000

pub type PageNumber = u32
pub type Page { pub readonly level: u8, cells: List<u8> }

// `end` is where the next cell starts.
data Cell { key: [u8], value: [u8], end: Int }

pub fn Page.new(level: u8) -> Page { Page { level, cells: [] } }

pub fn stated_checksum(image: [u8]) -> u64 { image.load_le64(0) }

// Returns the checksum of a page's image, or none if the image doesn't match it.
pub fn verified_checksum(number: PageNumber, image: [u8]) -> u64? {
  claim never panics

  if image.size != page_size { return none }
  checksum = stated_checksum(image)
  if checksum == xxh.xxh64(image[checksum_size..], number) { checksum } else { none }
}

// Returns none if the image is damaged.
pub fn Page.from_image(number: PageNumber, image: [u8]) -> Page? {
  claim never panics

  _ = try verified_checksum(number, image)
  cells = try image.slice(header_size, header_size + Int(image.load_le16(checksum_size + 1)))
  var at = 0
  while at < cells.size {
    value_size = Int(try cells.le16(at + 1))
    if value_size > max_value_size { return none }
    at += cell_header_size + Int(cells[at]) + value_size
  }

  if at == cells.size { Page { level: image[checksum_size], cells: copy cells } } else { none }
}

pub fn Page.image(self, number: PageNumber) -> List<u8> {
  require not @is_overfull()

  var image = List.filled(page_size, u8(0))
  image[checksum_size] = @level
  image.store_le16(checksum_size + 1, u16(@cells.size))
  image[header_size..header_size + @cells.size].copy_from(@cells)
  image.store_le64(0, xxh.xxh64(image[checksum_size..], number))
  image
}

inline fn Page.cell_at(self, at: Int) -> Cell {
  key_start = at + cell_header_size
  value_start = key_start + Int(@cells[at])
  end = value_start + Int(@cells.load_le16(at + 1))
  Cell { key: @cells[key_start..value_start], value: @cells[value_start..end], end }
}

pub fn Page.each_cell<E>(self, visit: fn([u8], [u8]) fails E) {
  var at = 0
  while at < @cells.size {
    cell = @cell_at(at)
    visit(cell.key, cell.value)
    at = cell.end
  }
}

// Returns where the key's cell starts and ends. If there's none, both are where it would go.
fn Page.locate(self, key: [u8]) -> (Int, Int) {
  var at = 0
  while at < @cells.size {
    cell = @cell_at(at)
    if not cell.key.less(key) {
      return (at, if cell.key == key { cell.end } else { at })
    }

    at = cell.end
  }

  (at, at)
}

pub fn Page.get(self, key: [u8]) -> [u8]? {
  (start, end) = @locate(key)
  if start < end { @cell_at(start).value } else { none }
}

// Returns the value of the last cell whose key isn't above this one.
pub fn Page.get_at_or_below(self, key: [u8]) -> [u8]? {
  var at = 0, found: Int? = none
  while at < @cells.size {
    cell = @cell_at(at)
    if key.less(cell.key) { break }
    (found, at) = (at, cell.end)
  }

  @cell_at(try found).value
}

// This may leave the page overfull, and then it has to be split before it's saved.
pub fn Page.put(edit self, key: [u8], value: [u8]) {
  require key.size <= max_key_size, value.size <= max_value_size

  (start, end) = @locate(key)
  sizes = u16(value.size).le_bytes()
  @cells.replace_range(start, end, concat([[u8(key.size), sizes[0], sizes[1]], key, value]))
}

pub fn Page.remove(edit self, key: [u8]) {
  (start, end) = @locate(key)
  @cells.remove_range(start, end)
}

pub fn Page.is_overfull(self) -> Bool { @cells.size > capacity }

// Moves the upper half of the cells to a new page, and returns its first key and that page. The
// cell in the middle moves too, or a split could leave this page as it was before the last put.
pub fn Page.split(edit self) -> (List<u8>, Page) {
  require @is_overfull()

  var at = 0
  while @cell_at(at).end <= @cells.size / 2 { at = @cell_at(at).end }
  first_key = copy @cell_at(at).key
  (first_key, Page { level: @level, cells: @cells.split_off(at) })
}

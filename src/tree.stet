// The database's rows, as a B+tree of pages. Page 0 is always the root. In a branch, each cell has
// the lowest key that belongs under a child, and that child's number. Pages split when they fill
// up, so one change can touch several, and they're never merged or freed.
import ./page { Page, PageNumber }

const root: PageNumber = 0

pub data DamagedPage { number: PageNumber }

// What a change to one row did. `touched` is empty if the row already was as it was asked to be.
pub data Effect { before: List<u8>?, touched: List<PageNumber> }

// An edit in progress. It holds each page that it has visited, and saves nothing.
pub type Tree { pub readonly page_count: Size, pages: Map<PageNumber, Page> }

pub fn Tree.new(page_count: Size) -> Tree { Tree { page_count, pages: Map() } }

pub fn empty_root_image() -> List<u8> { Page(0).image(root) }

// Returns the new image of a page that a change has touched.
pub fn Tree.image(self, number: PageNumber) -> List<u8> { @pages[number].image(number) }

// Returns a row's value, or none if there's no such row.
pub fn Tree.get<E>(
  edit self,
  key: [u8],
  read: fn(PageNumber) -> Page fails E | DamagedPage,
) -> List<u8>? {
  leaf = @path_to(key, read).last() else panic("a path has at least the root")
  @pages[leaf].get(key).map(found => copy found)
}

// Sets a row's value, or removes the row if the value is none.
pub fn Tree.change<E>(
  edit self,
  key: [u8],
  value: [u8]?,
  read: fn(PageNumber) -> Page fails E | DamagedPage,
) -> Effect {
  var path = @path_to(key, read)
  var number = path.pop() else panic("a path has at least the root")
  before = @pages[number].get(key).map(found => copy found)
  if before == value { return Effect { before, touched: [] } }

  if value is some(bytes) { @pages[number].put(key, bytes) } else { @pages[number].remove(key) }
  var touched: List<PageNumber> = [number]
  while @pages[number].is_overfull() {
    decreases path.size

    (first_key, upper) = @pages[number].split()
    upper_number = @add_page(upper)
    touched.push(upper_number)

    parent = path.pop()
    touched.push(parent else @lower_the_root())
    number = parent else root
    @pages[number].put(first_key, upper_number.le_bytes())
    if parent is none { break }  // A new root has only two children.
  }

  Effect { before, touched }
}

// Loads the pages from the root down to the key's leaf, and returns their numbers.
fn Tree.path_to<E>(
  edit self,
  key: [u8],
  read: fn(PageNumber) -> Page fails E | DamagedPage,
) -> List<PageNumber> {
  var path = List<PageNumber>(), number = root, expected_level: Int? = none
  loop {
    node = @pages.get_or_insert_by(number, () => read(number))
    check_level(number, node, expected_level)
    path.push(number)
    if node.level == 0 { return path }

    expected_level = Int(node.level) - 1
    number = node.get_at_or_below(key)?.le32(0) else fail DamagedPage { number }
  }
}

fn Tree.add_page(edit self, take node: Page) -> PageNumber {
  number = u32(@page_count)
  @page_count += 1
  @pages[number] = node
  number
}

// Moves the root's cells to a new page, which becomes its only child, and returns that page's
// number.
fn Tree.lower_the_root(edit self) -> PageNumber {
  new_root = Page(@pages[root].level + 1)
  child = @add_page(replace(edit @pages[root], new_root))
  @pages[root].put([], child.le_bytes())
  child
}

// Levels have to fall on the way down, so no walk can go round in a circle.
fn check_level(number: PageNumber, node: Page, expected: Int?) {
  if expected is some(level) and node.level != level { fail DamagedPage { number } }
}

// Calls visit with each row's key and value, in the order of the keys.
pub fn each_row<E>(
  read: fn(PageNumber) -> Page fails E | DamagedPage,
  visit: fn([u8], [u8]) fails E | DamagedPage,
) {
  var waiting: List<(PageNumber, Int?)> = [(root, none)]
  while waiting.pop() is some((number, expected_level)) {
    node = read(number)
    check_level(number, node, expected_level)
    if node.level == 0 {
      node.each_cell(visit)
      continue
    }

    first_child = waiting.size
    node.each_cell((_, value) => {
      child = value.le32(0) else fail DamagedPage { number }
      waiting.push((child, Int(node.level) - 1))
    })

    waiting[first_child..].reverse()
  }
}

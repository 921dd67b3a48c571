// The source, as the copy that's being rewound sees it. Its database is private to this module, and
// all that's asked or answered is encoded and sent over the link, so no byte goes uncounted.
import bitset { BitSet }
import bytes { Bytes }
import ./control { Control, Identity, PageCount }
import ./database { Database }
import ./disk { PageBatch }
import ./link { Link }
import ./log { Mark }
import ./page { PageNumber }
import ./page_check
import ./replica { Replica }

type Request =
  | describe
  | count_unshared(List<Mark>)
  | pages_touched_since(Mark)
  | read_log(from: Size, to: Size)
  | read_pages(List<PageNumber>)
  | checksums
  | digest_of(page_bits: List<u64>)  // A BitSet itself isn't proved to read back as it was sent.

type Reply =
  | description(Description)
  | count(Size)
  | page_numbers(List<PageNumber>)
  | contents(List<u8>)
  | checksums(List<u64>)
  | digest(u64)

// A control file, less its state.
data Description {
  id: u64,
  base: Mark,
  head: Mark,
  page_count: PageCount,
  digest: u64,
  copy_id: u64?,
}

Request is Bytes
Reply is Bytes

pub type Remote { pub readonly link: Link, pub readonly path: Text, source: Database }

// A damaged source is refused now, before anything has been overwritten with its pages.
pub fn connect(folder: Path, name: Str, take link: Link) -> Remote {
  source = database.open(folder, name, :to_read)
  path = source.replica.disk.real_path(folder)
  page_check.require_sound(source.replica)
  Remote { link, path, source }
}

pub fn Remote.name(self) -> Str { @source.replica.name() }

// Returns the source's control file, as it is once its last edit has settled.
pub fn Remote.describe(edit self) -> Control {
  claim never uses files except [Remote.ask]
  claim if succeeds {
    identical(result, Control { ..@source.replica.control, state: :settled })
  }

  :description(Description { id, base, head, page_count, digest, copy_id }) = @ask(:describe) else {
    wrong_reply()
  }

  Control { id, base, head, page_count, digest, state: :settled, copy_id }
}

// Says which copy the source is, given what `describe` returned.
pub fn Remote.identity(self, described: Control) -> Identity {
  Identity { copy_id: described.copy_id, path: @path }
}

// Whether the source has looked for this mark in its log, and found it or not.
pub spec fn is_shared(mark: Mark) -> Bool { Replica.has_mark(_, mark) returned true }
pub spec fn is_unshared(mark: Mark) -> Bool { Replica.has_mark(_, mark) returned false }

pub spec fn is_counted(marks: [Mark], count: Int) -> Bool {
  0 <= count <= marks.size
    and (count == 0 or is_unshared(marks[count - 1]))
    and (count == marks.size or is_shared(marks[count]))
}

// Returns how many of the marks come before the first one that the source's log has.
pub fn Remote.count_unshared(edit self, marks: [Mark]) -> Size {
  claim never uses files except [Remote.ask]
  claim if succeeds { is_counted(marks, result) }

  :count(count) = @ask(:count_unshared(copy marks)) else wrong_reply()
  count
}

// Fails if any of the source's log after the mark is missing or damaged.
pub fn Remote.pages_touched_since(edit self, mark: Mark) -> BitSet {
  claim never uses files except [Remote.ask]

  :page_numbers(numbers) = @ask(:pages_touched_since(mark)) else wrong_reply()
  BitSet.of(numbers.map(number => Size(number)))
}

pub fn Remote.read_log(edit self, from: Size, to: Size) -> List<u8> {
  claim never uses files except [Remote.ask]

  :contents(records) = @ask(:read_log(from, to)) else wrong_reply()
  records
}

pub fn Remote.read_pages(edit self, numbers: [PageNumber]) -> PageBatch {
  claim never uses files except [Remote.ask]

  :contents(images) = @ask(:read_pages(copy numbers)) else wrong_reply()
  PageBatch { numbers: copy numbers, images }
}

pub fn Remote.checksums(edit self) -> List<u64> {
  claim never uses files except [Remote.ask]

  :checksums(checksums) = @ask(:checksums) else wrong_reply()
  checksums
}

// Returns the sum of these pages' checksums. A page that the source doesn't have adds nothing.
pub fn Remote.digest_of(edit self, pages: BitSet) -> u64 {
  claim never uses files except [Remote.ask]

  :digest(digest) = @ask(:digest_of(copy pages.key())) else wrong_reply()
  digest
}

fn wrong_reply() -> never { panic("each request has its own kind of reply") }

fn Remote.ask(edit self, request: Request) -> Reply {
  claim never uses files except [answer]
  claim if succeeds { answer(@source.replica, request) returned result }
  claim if succeeds {
    @link.traffic.bytes
      == old @link.traffic.bytes + 8 + bytes.encode(request).size + bytes.encode(result).size
  }

  reply = @link.exchange(bytes.encode(request), received => {
    decoded = bytes.try_decode<Request>(received) else panic("the link doesn't change a message")
    bytes.encode(answer(@source.replica, decoded))
  })

  bytes.try_decode<Reply>(reply) else panic("the link doesn't change a message")
}

// This is the part that runs at the source.
fn answer(source: Replica, request: Request) -> Reply {
  claim never uses files except [files.read]
  claim if succeeds and request is :count_unshared(marks) {
    result is :count(count) and is_counted(marks, count)
  }

  match request {
    :describe => {
      Control { id, base, head, page_count, digest, copy_id, .. } = source.control
      :description(Description { id, base, head, page_count, digest, copy_id })
    }
    :count_unshared(marks) =>
      :count(marks.find_where(mark => source.has_mark(mark)) else marks.size)
    :pages_touched_since(mark) => {
      :page_numbers(source.pages_touched_since(mark).list().map(number => u32(number)))
    }
    :read_log(from, to) => :contents(source.read_log(from, to))
    :read_pages(numbers) => :contents(source.read_pages(numbers).images)
    :checksums => :checksums(source.intact_checksums())
    :digest_of(page_bits) => {
      (numbers, checksums) = (BitSet.of_words(page_bits).list(), source.intact_checksums())
      :digest(page_check.digest_of(numbers.filter_map(number => checksums.get(number))))
    }
  }
}

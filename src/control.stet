// The control file says what a copy holds. Saving it is the one step that makes any change count.
import bitset { BitSet }
import bytes { Bytes }
import xxh
import ./disk { PageBatch }
import ./log { Mark }

const magic = "rewind\0\0"
const checksum_size = 8

pub data Control {
  id: u64,     // chosen at random when the database is created, and shared by all its copies
  base: Mark,  // where the log starts
  head: Mark,  // where the log ends
  page_count: PageCount,
  digest: u64,  // the sum of the pages' checksums
  state: State,
  // Chosen at random by each `create` and `clone`, and never changed. Older builds chose none.
  copy_id: u64? = none,
} where base.end <= head.end, base.number <= head.number

pub type PageCount = Int where 1 <= it <= 1 << 32

pub type State =
  | settled
  // An edit has been made, but these pages of it may not be in place yet.
  | committed(pages: PageBatch, old_page_count: Size)
  // A rewind hasn't finished. The page count and the digest are already the source's, and the log
  // after `fetched_after` came over the link. `source` is a copy that had all of the log. It and
  // `marks` are none if an older build didn't save them.
  | mid_rewind(source: Identity?, stale: BitSet, fetched_after: Mark, marks: PageMarks?)
  // These are how older builds saved that state. `decode` converts them.
  | rewinding(stale: BitSet)
  | half_rewound(stale: BitSet, fetched_after: Mark)
  | half_rewound_from(source: Identity?, stale: BitSet, fetched_after: Mark)

Control is Bytes { is_saved = true }

// Where a half-rewound copy's pages stand. Its log can't say, since it goes back if it's spoiled.
pub data PageMarks {
  goal: Mark,        // the source's head. Each page that isn't stale is as the source had it then
  unexported: Mark,  // the pages' changes up to here were left out of the export
}

// Which copy a source is, and the real path at which it was found.
pub data Identity { copy_id: u64?, path: Text }

// An older build saved just the path.
pub Identity is Bytes {
  version = 2
  fn upgrade(take path: Text) -> Identity { Identity { copy_id: none, path } }
}

// Only a copy that an older build made has no id, and is known by its path. Such a build can't open
// a copy that has one, so that copy was never its source.
pub fn Identity.matches(self, remembered: Identity?) -> Bool {
  first = remembered else return @copy_id is none
  @copy_id == first.copy_id and (@copy_id is not none or @path == first.path)
}

pub fn Control.with_stale(self, take stale: BitSet) -> Control {
  :mid_rewind(source, _, fetched_after, marks) =
    @state else panic("only a half-rewound copy has stale pages")
  Control { ..self, state: :mid_rewind(source, stale, fetched_after, marks) }
}

// Returns the marks if the pages may hold a change that's in no export, and that the log has yet to
// fetch again. If the source has dropped such a change since, it was the one to export it.
pub fn Control.marks_past_log(self) -> PageMarks? {
  :mid_rewind(_, _, _, some(marks)) = @state else return none
  if @head.end < min(marks.unexported.end, marks.goal.end) { marks } else { none }
}

pub fn encode(control: Control) -> List<u8> {
  var output = copy magic.bytes
  bytes.encode_to(control, edit output)
  output.put_le64(xxh.xxh64(output))
  output
}

// Returns none if the file is damaged.
pub fn decode(saved: [u8]) -> Control? {
  checked = try saved.slice(0, saved.size - checksum_size)
  if saved.le64(checked.size) != xxh.xxh64(checked) { return none }
  found = try bytes.try_decode<Control>(try checked.strip_prefix(magic))
  state: State = match found.state {
    :rewinding(stale) => :mid_rewind(none, stale, found.base, none)
    :half_rewound(stale, mark) => :mid_rewind(none, stale, mark, none)
    :half_rewound_from(source, stale, mark) => :mid_rewind(source, stale, mark, none)
    else => return found
  }

  Control { ..found, state }
}

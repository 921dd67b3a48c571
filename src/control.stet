// The control file says what a copy holds. Saving it is the one step that makes any change count.
import bitset { BitSet }
import bytes { Bytes }
import xxh
import ./disk { PageBatch }
import ./log { Mark }

const magic = "rewind\0\0"
const checksum_size = 8

pub data Control {
  id: u64,     // chosen at random when the database is created, and shared by all its copies
  base: Mark,  // where the log starts
  head: Mark,  // where the log ends
  page_count: PageCount,
  digest: u64,  // the sum of the pages' checksums
  state: State,
  // Chosen at random by each `create` and `clone`, and never changed. Older builds chose none.
  copy_id: u64? = none,
} where base.end <= head.end, base.number <= head.number

pub type PageCount = Int where 1 <= it <= 1 << 32

pub type State =
  | settled
  // An edit has been made, but these pages of it may not be in place yet.
  | committed(pages: PageBatch, old_page_count: Size)
  // A rewind hasn't finished. These are HalfRewound's fields, as today's build saves them. Other
  // modules ask for them by `Control.half_rewound`.
  | half_rewound_v4(source: Identity?, stale: BitSet, fetched_after: Mark, reach: PageReach?)
  // These are how older builds saved that state. `decode` converts them, so nothing else meets one.
  | half_rewound_v1(stale: BitSet)
  | half_rewound_v2(stale: BitSet, fetched_after: Mark)
  | half_rewound_v3(source: Identity?, stale: BitSet, fetched_after: Mark)

// The state of a copy whose rewind hasn't finished. Its page count and its digest are already the
// source's. Its log is one that the source once had too, and each page that isn't stale is as the
// source had it. Each step of a rewind keeps that true and then saves it, so resuming takes only a
// new plan.
pub data HalfRewound {
  source: Identity?,    // its own source, which had all of its log
  stale: BitSet,        // the pages that are still to be fetched
  fetched_after: Mark,  // the log after this came over the link
  reach: PageReach?,    // This and the source are none if an older build didn't save them.
}

// How far through its history a half-rewound copy's pages go. The log can't always say: if it's
// spoiled, it goes back and is fetched again, while the pages keep their changes.
pub data PageReach {
  // The source's head when the last plan was made. Each page that isn't stale is as it was then.
  as_of: Mark,
  // The changes up to here were left out of the export, because the source had them too. Another
  // source may lack them, and they can only be exported from the log.
  unexported_up_to: Mark,
}

Control is Bytes { is_saved = true }

// The file has the names that these had when they were first saved.
PageReach is Bytes {
  as_of as "goal"
  unexported_up_to as "unexported"
}

State is Bytes {
  half_rewound_v1 as "rewinding"
  half_rewound_v2 as "half_rewound"
  half_rewound_v3 as "half_rewound_from"
  half_rewound_v4 as "mid_rewind"
}

// Which copy a source is, and the real path at which it was found.
pub data Identity { copy_id: u64?, path: Text }

// An older build saved just the path.
pub Identity is Bytes {
  version = 2
  fn upgrade(take path: Text) -> Identity { Identity { copy_id: none, path } }
}

// Only a copy that an older build made has no id, and is known by its path. Such a build can't open
// a copy that has one, so that copy was never its source.
pub fn Identity.matches(self, remembered: Identity?) -> Bool {
  first = remembered else return @copy_id is none
  @copy_id == first.copy_id and (@copy_id is not none or @path == first.path)
}

pub fn HalfRewound.state(take self) -> State {
  :half_rewound_v4(@source, @stale, @fetched_after, @reach)
}

// Claims ask these two questions as well as the code does, so each has its own claim.
pub fn Control.is_half_rewound(self) -> Bool {
  claim result == (@half_rewound() is not none)

  @state is :half_rewound_v4(_, _, _, _)
}

pub fn Control.half_rewound(self) -> HalfRewound? {
  claim match result {
    some(found) =>
      @state == :half_rewound_v4(found.source, found.stale, found.fetched_after, found.reach)
    none => @state is not :half_rewound_v4(_, _, _, _)
  }

  :half_rewound_v4(source, stale, fetched_after, reach) = @state else return none
  HalfRewound { source, stale, fetched_after, reach }
}

pub fn Control.with_stale(self, take stale: BitSet) -> Control {
  claim identical(result, Control { ..self, state: result.state })
  claim result.half_rewound() is some(changed) and identical(changed.stale, stale)

  unfinished = @half_rewound() else panic("only a half-rewound copy has stale pages")
  Control { ..self, state: HalfRewound { ..unfinished, stale }.state() }
}

// Returns the pages' reach if they may hold a change that's in no export, and that the log has yet
// to fetch again. A change after `as_of` doesn't count: the source had dropped it by then, and so
// was the one to export it.
pub fn Control.pages_ahead_of_log(self) -> PageReach? {
  reach = try (try @half_rewound()).reach
  if @head.end < min(reach.unexported_up_to.end, reach.as_of.end) { reach } else { none }
}

// Returns the pages' reach under a new plan, which exports the log after `stranded_after`. That
// says nothing about changes that the log doesn't have yet, so those are still remembered as
// unexported.
pub fn Control.next_reach(self, source_head: Mark, stranded_after: Mark) -> PageReach {
  unexported_up_to = @pages_ahead_of_log()?.unexported_up_to else stranded_after
  PageReach { as_of: source_head, unexported_up_to }
}

pub fn encode(control: Control) -> List<u8> {
  var output = copy magic.bytes
  bytes.encode_to(control, edit output)
  output.put_le64(xxh.xxh64(output))
  output
}

// Returns none if the file is damaged.
pub fn decode(saved: [u8]) -> Control? {
  checked = try saved.slice(0, saved.size - checksum_size)
  if saved.le64(checked.size) != xxh.xxh64(checked) { return none }
  found = try bytes.try_decode<Control>(try checked.strip_prefix(magic))
  state: State = match found.state {
    :half_rewound_v1(stale) => :half_rewound_v4(none, stale, found.base, none)
    :half_rewound_v2(stale, mark) => :half_rewound_v4(none, stale, mark, none)
    :half_rewound_v3(source, stale, mark) => :half_rewound_v4(source, stale, mark, none)
    else => return found
  }

  Control { ..found, state }
}

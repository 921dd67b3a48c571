// The log has a record for each change to a row:
//
//   2 bytes   the size of the whole record
//   8 bytes   when the edit was made, in milliseconds since 1970
//   4 bytes   a random number for the edit, so that two copies never write the same record
//   1 byte    how many pages the change touched, and then each one's number in 4 bytes
//   1 byte    the size of the row's key, and then the key
//   2 bytes   the size of the row's old value, or 0 if it had none, and then that value
//   2 bytes   the same for its new value
//   2 bytes   the size of the whole record again, so that the log can be read backward
//   8 bytes   a hash of all of the above, seeded by the hash of the record before
//
// The hashes form a chain that starts at the database's random id. So two logs that have the same
// hash at the same offset have the same history up to there.
import cursor
import xxh
import ./page { PageNumber }

pub const hash_size = 8
const trailer_size = 2 + hash_size
const min_record_size = 30

// No record is larger, so this many bytes of a log always hold a whole one.
pub const max_record_size = 4096

// A point in a history: how many records lead up to it, the offset at which they end, and the last
// one's hash. Trimming a log doesn't change its marks.
pub data Mark { number: Size, end: Size, hash: u64 }

// The records between two marks of one history.
pub data Stretch { from: Mark, to: Mark } where from.number <= to.number

pub data Stamp { time: Moment, edit_id: u32 }

// A row's value is never empty.
pub data Record { stamp: Stamp, pages: List<PageNumber>, key: Str, before: Str?, after: Str? }

// The record with this number doesn't match its hash, or is cut short.
pub data DamagedRecord { number: Size }

// Whether these bytes are the one record that takes a history from one mark to the next.
pub spec fn leads(frame: [u8], from: Mark, to: Mark) -> Bool {
  frame.size >= min_record_size
    and to.number == from.number + 1
    and to.end == from.end + frame.size
    and to.hash == xxh.xxh64_spec(frame[..frame.size - hash_size], from.hash)
    and to.hash == frame.le64(frame.size - hash_size)
}

// Whether the bytes have this record's fields, where the table above puts them.
spec fn spells(frame: [u8], record: Record) -> Bool {
  (before, after) = (record.before else "", record.after else "")
  key_at = 15 + 4 * record.pages.size
  before_at = key_at + 1 + record.key.size
  after_at = before_at + 2 + before.size
  frame.size == after_at + 2 + after.size + trailer_size
    and Int.wrap(frame.load_le64(2)) == record.stamp.time.ms()
    and frame.load_le32(10) == record.stamp.edit_id
    and frame[14] == record.pages.size
    and (every i, number in record.pages { frame.load_le32(15 + 4 * i) == number })
    and frame[key_at] == record.key.size
    and frame[key_at + 1..before_at] == record.key.bytes
    and frame.load_le16(before_at) == before.size
    and frame[before_at + 2..after_at] == before.bytes
    and frame.load_le16(after_at) == after.size
    and frame[after_at + 2..frame.size - trailer_size] == after.bytes
}

// Adds the record that follows `previous` to the output, and returns its mark.
pub fn append(edit output: List<u8>, previous: Mark, record: Record) -> Mark {
  claim output.starts_with(old output) and leads(output[old output.size..], previous, result)
  claim spells(output[old output.size..], record)

  start = output.size
  output.put_le16(0)
  output.put_le_i64(record.stamp.time.ms())
  output.put_le32(record.stamp.edit_id)
  put_pages(edit output, record.pages)
  output.push(u8(record.key.size))
  output.extend(record.key)
  put_value(edit output, record.before)
  put_value(edit output, record.after)

  size = output.size - start + trailer_size
  output.store_le16(start, u16(size))
  output.put_le16(u16(size))
  hash = xxh.xxh64(output[start..], previous.hash)
  output.put_le64(hash)
  Mark { number: previous.number + 1, end: previous.end + size, hash }
}

fn put_pages(edit output: List<u8>, pages: [PageNumber]) {
  claim output.starts_with(old output) and output.size == old output.size + 1 + 4 * pages.size
  claim output[old output.size] == pages.size
  claim every i, number in pages { output.load_le32(old output.size + 1 + 4 * i) == number }

  output.push(u8(pages.size))
  for number in pages { output.put_le32(number) }
}

fn put_value(edit output: List<u8>, value: Str?) {
  text = value else ""
  output.put_le16(u16(text.size))
  output.extend(text)
}

// Checks each whole record in bytes that start at `from`, and returns the last one's mark. The
// bytes may stop partway through a record, but not through the first.
pub fn scan(bytes: [u8], from: Mark) -> Mark {
  claim if succeeds { result.end > from.end }

  var mark = read_record(bytes, from).0
  while first_frame(bytes[mark.end - from.end..]) is not none {
    mark = read_record(bytes[mark.end - from.end..], mark).0
  }

  mark
}

// Returns the mark and the contents of the record that follows `previous`, and starts the bytes.
pub fn read_record(bytes: [u8], previous: Mark) -> (Mark, Record) {
  claim if succeeds {
    size = result.0.end - previous.end
    0 < size <= bytes.size
      and leads(bytes[..size], previous, result.0)
      and decode(bytes[..size]) == result.1
  }

  number = previous.number + 1
  frame = first_frame(bytes) else fail DamagedRecord { number }
  hash = verified_hash(frame, previous.hash) else fail DamagedRecord { number }
  record = decode(frame) else fail DamagedRecord { number }
  (Mark { number, end: previous.end + frame.size, hash }, record)
}

// Whether the records that have been read since `from` end at this mark.
pub spec fn is_read_up_to(from: Mark, mark: Mark) -> Bool {
  if read_record called {
    last read_record returned found and found.0 == mark
  } else {
    mark == from
  }
}

fn first_frame(bytes: [u8]) -> [u8]? { bytes.slice(0, try bytes.le16(0)) }

// Returns the mark before `mark`, in a log that starts at `base`. The bytes end at `mark`, and
// reach back either to the base or past a record of the largest size and the hash before it.
pub fn step_back(bytes: [u8], mark: Mark, base: Mark) -> Mark {
  claim if succeeds {
    size = mark.end - result.end
    0 < size <= bytes.size and leads(bytes[bytes.size - size..], result, mark)
  }

  damaged = DamagedRecord { number: mark.number }
  size = bytes.le16(bytes.size - trailer_size) else fail damaged
  start = bytes.size - size
  frame = bytes.slice(start, bytes.size) else fail damaged
  end = Size.of(mark.end - size) else fail damaged
  hash = if end == base.end { base.hash } else { bytes.le64(start - hash_size) else fail damaged }
  if verified_hash(frame, hash) != mark.hash { fail damaged }
  Mark { number: Size.of(mark.number - 1) else fail damaged, end, hash }
}

// Whether a log has been read back from one mark to the one before it.
pub spec fn is_stepped(from: Mark, to: Mark) -> Bool { step_back(_, from, _) returned to }

fn verified_hash(frame: [u8], previous_hash: u64) -> u64? {
  claim never panics

  if frame.size < min_record_size { return none }
  hashed_size = frame.size - hash_size
  hash = frame.load_le64(hashed_size)
  if hash == xxh.xxh64(frame[..hashed_size], previous_hash) { hash } else { none }
}

fn decode(frame: [u8]) -> Record? {
  // What `append` wrote reads back, with its time to the millisecond.
  claim every record: Record {
    if spells(frame, record) and record.before != "" and record.after != "" {
      result is some(found)
        and found.stamp.time.ms() == record.stamp.time.ms()
        and found.pages == record.pages
        and (found.key, found.before, found.after) == (record.key, record.before, record.after)
    }
  }

  var input = cursor.new(frame)
  {
    _size = input.le16()
    time = try Moment.checked_from_ms(Int.wrap(input.le64()))
    stamp = Stamp { time, edit_id: input.le32() }
    pages = input.bytes(4 * Int(input.u8())).load_le32s(number => number)
    key = try input.bytes(input.u8()).utf8()
    before = try input.bytes(input.le16()).utf8()
    after = try input.bytes(input.le16()).utf8()
    if input.remaining() != trailer_size { return none }
    Record { stamp, pages, key, before: unless_empty(before), after: unless_empty(after) }
  } catch _ {
    none
  }
}

fn unless_empty(text: Str) -> Str? {
  if text.is_empty() { none } else { text }
}

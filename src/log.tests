const origin = Mark { number: 0, end: 0, hash: 77 }
const stamp = Stamp { time: Moment.from_ms(258), edit_id: 9 }

fn sample_records() -> List<Record> {
  [
    Record { stamp, pages: [5], key: "k", before: none, after: "40" },
    Record { stamp, pages: [1, 2, 0], key: "خيام", before: "40", after: "12 in Azraq" },
    Record { stamp, pages: [2], key: "k", before: "40", after: none },
  ]
}

// Returns the log's bytes, and all its marks from the origin on.
fn sample_log() -> (List<u8>, List<Mark>) {
  var bytes = List<u8>(), marks: List<Mark> = [origin]
  for i, record in sample_records() { marks.push(append(edit bytes, marks[i], record)) }
  (bytes, marks)
}

test "the format, worked by hand" {
  (bytes, marks) = sample_log()
  expect bytes[..14] == [37, 0, 2, 1, 0, 0, 0, 0, 0, 0, 9, 0, 0, 0]
  expect bytes[14..29] == [1, 5, 0, 0, 0, 1, 'k', 0, 0, 2, 0, '4', '0', 37, 0]
  expect marks[1] == Mark { number: 1, end: 37, hash: xxh.xxh64(bytes[..29], 77) }
  expect bytes.le64(29) == marks[1].hash
}

test "a log reads back, forward and backward" {
  (bytes, marks) = sample_log()
  expect scan(bytes, origin) == marks[3]
  for i in 1..=3 {
    expect read_record(bytes[marks[i - 1].end..], marks[i - 1])
      == (marks[i], sample_records()[i - 1])
    expect step_back(bytes[..marks[i].end], marks[i], origin) == marks[i - 1]
  }
}

test "a scan stops before a record that's cut short" {
  (bytes, marks) = sample_log()
  for size in 0..bytes.size {
    if size < marks[1].end {
      expect scan(bytes[..size], origin) fails DamagedRecord { number: 1 }
    } else {
      expect scan(bytes[..size], origin) == marks.last_where(m => m.end <= size)
    }
  }
}

test "a record with a changed byte is refused in both directions" {
  (intact, marks) = sample_log()
  flip: u8 = each(1, 0x80)
  for at in marks[1].end..marks[2].end {
    var bytes = copy intact
    bytes[at] ^= flip
    expect scan(bytes[marks[1].end..], marks[1]) fails DamagedRecord { number: 2 }
    expect step_back(bytes[..marks[2].end], marks[2], origin) fails DamagedRecord { number: 2 }
  }
}

test "a record doesn't follow on from another history" {
  (bytes, _) = sample_log()
  expect scan(bytes, Mark { ..origin, hash: 78 }) fails DamagedRecord { number: 1 }
}

test "the largest record is within the limit" {
  value = "v".repeat(page.max_value_size)
  key = "k".repeat(page.max_key_size)
  record = Record { stamp, pages: List.filled(255, u32(0)), key, before: value, after: value }
  var bytes = List<u8>()
  expect append(edit bytes, origin, record).end <= max_record_size
}

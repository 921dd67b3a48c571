import system { FakeDisk }
import ./edits
import ./link { Conditions }
import ./problem { Problem }

with Fs, system.Disk, FileInfo, FileControl = FakeDisk.new()

// Makes hq with five large rows, which split its root, and a change to one more. Returns the marks.
fn make_source() -> List<Mark> {
  database.create("hq", "hq", 5, copy_id: 2)
  var hq = database.open("hq", "hq", :to_write)
  var marks: List<Mark> = [hq.replica.control.head]
  for key in ["a", "b", "c", "d", "e", "f"] {
    line = "set {key} {"v".repeat(1000)}"
    _ = hq.apply(edits.parse(line), log.Stamp { time: Moment.epoch(), edit_id: 0 })
    marks.push(hq.replica.control.head)
  }

  _ = hq.trim(keep: 4)
  marks
}

fn connect_to_source() -> Remote {
  connect("hq", "hq", Link(Conditions { kilobits_per_second: 1, round_trip: 0s }))
}

test "the source has just the marks that are in its log" {
  marks = make_source()
  var remote = connect_to_source()
  for mark in marks {
    expect remote.count_unshared([mark]) == Int(mark.number < 2)
    expect remote.count_unshared([Mark { ..mark, hash: mark.hash ^ 1 }]) == 1
    expect remote.count_unshared([Mark { ..mark, end: mark.end + 1 }]) == 1
  }

  expect remote.count_unshared([marks[0], marks[1], marks[4], marks[0]]) == 2
}

test "the source says where it is, and which pages it has touched" {
  marks = make_source()
  var remote = connect_to_source()
  described = remote.describe()
  expect (described.base, described.head, described.page_count) == (marks[2], marks[6], 3)
  expect remote.pages_touched_since(marks[4]).list() == [0, 1, 2]
  expect remote.pages_touched_since(marks[5]).list() == [1]
  expect remote.pages_touched_since(marks[6]).list() == []
  expect remote.link.traffic.round_trips == 4
}

test "a source with a damaged page is refused" {
  _ = make_source()
  Fs.files["hq/pages"][9000] ^= 1
  expect connect_to_source() fails Problem.damaged_page("hq", 2)
}

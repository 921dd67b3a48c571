import system { FakeDisk }

with Fs, system.Disk, FileInfo, FileControl = FakeDisk.new()

fn batch_of(numbers: [PageNumber], fill: u8) -> PageBatch {
  PageBatch { numbers: copy numbers, images: List.filled(numbers.size * page_size, fill) }
}

// Returns the last byte of each of the first six pages.
fn Disk.last_bytes(self) -> List<u8> {
  var images = List.filled(6 * page_size, u8(9))
  @read_pages(0, edit images)
  List.filled_by(6, i => images[(i + 1) * page_size - 1])
}

test "pages are written in place, and can be cut off" {
  var disk = create("d", "d")
  disk.write_pages(batch_of([0, 1, 2, 3], 1))
  disk.write_pages(batch_of([1, 3, 4], 2))
  expect disk.last_bytes() == [1, 2, 1, 2, 2, 0]
  disk.cut_pages(2)
  disk.cut_pages(5)
  expect disk.last_bytes() == [1, 2, 0, 0, 0, 0] and Fs.files["d/pages"].size == 2 * page_size
}

test "the log is addressed by offset, wherever its file starts" {
  var disk = create("d", "d")
  expect disk.read_log(0, 0) is none
  disk.start_log(100)
  disk.write_log(100, "abcdef")
  disk.write_log(103, "X")
  expect disk.read_log(101, 104) == "bcX".bytes
  expect disk.read_log(99, 101) is none and disk.read_log(101, 105) is none
  expect disk.write_log(105, "Y") fails Problem.log_cut_short("d")
}

fn make_database() {
  var disk = create("d", "d")
  disk.write_control("c")
}

test "readers share a disk, and keep a writer out" {
  expect open("d", "d", :to_read) fails Problem.not_a_database("d")
  make_database()
  expect make_database() fails Problem.not_empty("d")

  reader = open("d", "d", :to_read)
  expect open("d", "d", :to_read).read_control() == "c".bytes
  expect open("d", "d", :to_write) fails Problem.in_use("d")
  expect reader.name == "d"
}

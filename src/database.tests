import system { FakeDisk }

with Fs, system.Disk, FileInfo, FileControl = FakeDisk.new()

fn apply(lines: Str) -> Int {
  var opened = open("d", "d", :to_write)
  opened.apply(edits.parse(lines), Stamp { time: Moment.epoch(), edit_id: 0 })
}

fn rows() -> Text {
  var text = ""
  open("d", "d", :to_read)
    .each_row((key, value) => { text.add("{key.utf8_lossy()}={value.size} ") })

  text
}

fn values_of(keys: [Str]) -> List<Text> { open("d", "d", :to_read).values_of(keys) }

// Five rows of this size don't fit in a page.
fn large_rows() -> Text {
  "abcde".char_list().map(c => "set {c} {"v".repeat(1000)}\n").join("")
}

test "edits are kept, and only those that change a row are logged" {
  create("d", "d", 1, copy_id: 2)
  expect apply("set b 22\nset a 1\nset a 1\nset c 1") == 3
  expect apply("delete c\nset a 333") == 2
  expect rows() == "a=3 b=2 "
  expect values_of(["b", "c", "a"]) == ["22", "", "333"]
  expect open("d", "d", :to_read).replica.control.head.number == 5
}

test "deleting a row that isn't there refuses the whole edit" {
  create("d", "d", 1, copy_id: 2)
  expect apply("set a 1\ndelete b") fails Problem.bad_edit(2, _)
  expect rows() == ""
}

test "an edit is all or nothing, wherever the power fails" {
  create("d", "d", 1, copy_id: 2)
  _ = apply("set a 1")
  Fs.power_loss_after = each(0..24)
  is_done = (apply(large_rows()) catch _ { 0 }) == 5
  Fs.restart(each(0..4))

  after = "a=1000 b=1000 c=1000 d=1000 e=1000 "
  expect rows() == after or (rows() == "a=1 " and not is_done)
  expect values_of(["a", "e"]).sum(value => value.size) == if rows() == after { 2000 } else { 1 }
  _ = apply(large_rows())
  expect rows() == after

  database = open("d", "d", :to_read)
  saved = database.replica.control
  expect saved.head.number == 6
  expect saved.digest == digest_of(PageBatch { numbers: [0, 1, 2], images: Fs.files["d/pages"] })
}

test "a copy that has lost pages can't be edited, even in those that are left" {
  create("d", "d", 1, copy_id: 2)
  _ = apply(large_rows())
  Fs.files["d/pages"].truncate(2 * page_size)
  expect apply("set e 1") fails Problem.damaged_page("d", 2)
  expect values_of(["e"]) fails Problem.damaged_page("d", 2)
}

test "a damaged page is reported" {
  create("d", "d", 1, copy_id: 2)
  _ = apply(large_rows())
  Fs.files["d/pages"][page_size + 99] ^= 1
  expect rows() fails Problem.damaged_page("d", 1)
  expect apply("set e 1") fails Problem.damaged_page("d", 1)
  expect values_of(["e"]) fails Problem.damaged_page("d", 1)
}

fn page_of(keys: [Str]) -> Page {
  var page = Page(0)
  for key in keys { page.put(key, "value of {key}") }
  page
}

fn Page.keys(self) -> List<Text> {
  var keys = List<Text>()
  @each_cell((key, _) => keys.push(key.utf8_lossy()))
  keys
}

test "the format, worked by hand" {
  var page = Page(2)
  page.put("b", "xy")
  page.put("a", "")
  image = page.image(7)
  expect image[8..22] == [2, 10, 0, 1, 0, 0, 'a', 1, 2, 0, 'b', 'x', 'y', 0]
  expect image.size == 4096 and Page.from_image(7, image) == page
}

test "cells stay in order as they're put and removed" {
  var page = page_of(["tents", "blankets", "rice"])
  page.put("rice", "40")
  page.remove("tents")
  page.remove("soap")
  expect page.keys() == ["blankets", "rice"]
  expect page.get("rice") == "40".bytes and page.get("ric") is none
  expect page.get_at_or_below("rice") == "40".bytes
  expect page.get_at_or_below("ric") == "value of blankets".bytes
  expect page.get_at_or_below("a") is none
}

test "a page with a changed byte is refused" (at: u16, flip: u8) {
  var image = page_of(["a", "b"]).image(3)
  image[Int(at) % page_size] ^= flip
  expect (Page.from_image(3, image) is none) == (flip != 0)
}

test "a page that's misplaced, cut short or blank is refused" {
  image = page_of(["a"]).image(3)
  expect Page.from_image(4, image) is none
  expect Page.from_image(3, image[..page_size - 1]) is none
  expect Page.from_image(0, List.filled(page_size, u8(0))) is none
}

test "both halves of a split fit, wherever the largest row lands" {
  var page = Page(0)
  for i in 0..capacity / 95 { page.put((2 * i).zero_pad(2), "v".repeat(90)) }
  expect page.cells.size == capacity

  page.put(each(0..88).zero_pad(2).pad_end(max_key_size, 'k'), "v".repeat(max_value_size))
  keys = page.keys()
  (first_key, upper) = page.split()
  expect not page.is_overfull() and not upper.is_overfull()
  expect page.keys() + upper.keys() == keys and first_key == upper.keys()[0].bytes
}

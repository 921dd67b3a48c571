// Reads a list of edits. Each line is `set KEY VALUE` or `delete KEY`, or is blank.
import ./page { max_key_size, max_value_size }
import ./problem { Problem }

pub type Edit { pub readonly line: Size, pub readonly key: Str, pub readonly value: Str? }

pub fn parse(input: [u8]) -> List<Edit> {
  var edits = List<Edit>()
  for index, bytes in (input.strip_prefix("\u{feff}") else input).lines() {
    text = bytes.utf8() else fail Problem.bad_edit(index + 1, "it isn't UTF-8")
    if not text.is_blank() { edits.push(parse_line(index + 1, text)) }
  }

  edits
}

fn parse_line(line: Size, text: Str) -> Edit {
  if text.bytes.any(byte => byte < ' ' or byte == 0x7f) {
    fail Problem.bad_edit(line, "it has a control character")
  }

  (verb, rest) = text.trim().cut(' ')
  (key, spaced_value) = (rest else "").trim().cut(' ')
  value = spaced_value?.trim()
  is_complete = if value is none { verb == "delete" and not key.is_empty() } else { verb == "set" }
  if not is_complete {
    fail Problem.bad_edit(line, "expected `set KEY VALUE` or `delete KEY`")
  }

  if key.size > max_key_size {
    fail Problem.bad_edit(line, "the key is over {max_key_size} bytes")
  }

  if value is some(given) and given.size > max_value_size {
    fail Problem.bad_edit(line, "the value is over {max_value_size} bytes")
  }

  Edit { line, key, value }
}

expect parse("\u{feff}set rice  40 sacks \r\n\ndelete خيام")
  == [Edit { line: 1, key: "rice", value: "40 sacks" }, Edit { line: 3, key: "خيام", value: none }]

test "a malformed line is refused" {
  line = each("set", "set a", "set a  ", "delete", "delete a b", "put a b", "set a \u{1b}[2J")
  expect parse("delete a\n{line}") fails Problem.bad_edit(2, _)
  expect parse(concat(["set a ", [0xff]])) fails Problem.bad_edit(1, _)
}

test "the largest key and value are accepted, and no larger" {
  (key, value) = ("k".repeat(255), "v".repeat(1000))
  expect parse("set {key} {value}").size == 1
  expect parse("set {key}k {value}") fails Problem.bad_edit(1, _)
  expect parse("set {key} {value}v") fails Problem.bad_edit(1, _)
}

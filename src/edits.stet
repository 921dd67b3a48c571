// Reads a list of edits. Each line is `set KEY VALUE` or `delete KEY`, or is blank.
import ./page { max_key_size, max_value_size }
import ./problem { Problem }

pub type Edit { pub readonly line: Size, pub readonly key: Str, pub readonly value: Str? }

// An empty value deletes the row. The caller checks the key and the value.
pub fn Edit.new(line: Size, key: Str, value: Str) -> Edit {
  Edit { line, key, value: if value.is_empty() { none } else { value } }
}

pub fn parse(input: [u8]) -> List<Edit> {
  var edits = List<Edit>()
  for index, bytes in (input.strip_prefix("\u{feff}") else input).lines() {
    text = bytes.utf8() else fail Problem.bad_edit(index + 1, "it isn't UTF-8")
    if not text.is_blank() { edits.push(parse_line(index + 1, text)) }
  }

  edits
}

fn parse_line(line: Size, text: Str) -> Edit {
  if has_control_character(text) { fail Problem.bad_edit(line, "it has a control character") }

  (verb, rest) = text.trim().cut(' ')
  (key, spaced_value) = (rest else "").trim().cut(' ')
  value = spaced_value?.trim()
  is_complete = if value is none { verb == "delete" and not key.is_empty() } else { verb == "set" }
  if not is_complete {
    fail Problem.bad_edit(line, "expected `set KEY VALUE` or `delete KEY`")
  }

  if key_fault(key) is some(fault) { fail Problem.bad_edit(line, "the key {fault}") }
  if value is some(given) and value_fault(given) is some(fault) {
    fail Problem.bad_edit(line, "the value {fault}")
  }

  Edit { line, key, value }
}

// Says why no row can have this key, if none can.
pub fn key_fault(key: Str) -> Text? {
  if key.is_empty() { return "is empty" }
  if key.has(' ') { return "has a space" }
  text_fault(key, max_key_size)
}

pub fn value_fault(value: Str) -> Text? { text_fault(value, max_value_size) }

fn text_fault(text: Str, max_size: Int) -> Text? {
  if has_control_character(text) { return "has a control character" }
  if text.size > max_size { "is over {max_size} bytes" } else { none }
}

fn has_control_character(text: Str) -> Bool { text.bytes.any(byte => byte < ' ' or byte == 0x7f) }

expect parse("\u{feff}set rice  40 sacks \r\n\ndelete خيام")
  == [Edit { line: 1, key: "rice", value: "40 sacks" }, Edit { line: 3, key: "خيام", value: none }]

test "a malformed line is refused" {
  line = each("set", "set a", "set a  ", "delete", "delete a b", "put a b", "set a \u{1b}[2J")
  expect parse("delete a\n{line}") fails Problem.bad_edit(2, _)
  expect parse(concat(["set a ", [0xff]])) fails Problem.bad_edit(1, _)
}

test "the largest key and value are accepted, and no larger" {
  (key, value) = ("k".repeat(255), "v".repeat(1000))
  expect parse("set {key} {value}").size == 1
  expect parse("set {key}k {value}") fails Problem.bad_edit(1, _)
  expect parse("set {key} {value}v") fails Problem.bad_edit(1, _)
}

// Returns each row's line, key and value.
fn read(input: [u8]) -> List<Text> {
  var rows = List<Text>()
  each_row(input, ["key", "now"], row => { rows.push("{row.line}|{row.cells.join("|")}") })
  rows
}

fn refusal(input: [u8]) -> Text {
  _ = read(input) catch Problem(problem) { return problem.explain().1 }
  "accepted"
}

test "a file reads the same however a spreadsheet saved it" {
  lines: List<Text> = [
    ` "now" |"a,b;c"| key ||`,
    `"1,5; or ""2"""|| rice ||`,
    "",
    " | |",
    `|"two`,
    `lines"| " خيام " ||`,
  ]

  ending = each("\n", "\r\n")
  text = each("", "\u{feff}") + lines.join(ending).replace("|", each(",", ";")) + each("", ending)
  expect read(text) == [`2|rice|1,5; or "2"`, "5|خيام|"]
}

test "only the header says which the separator is" {
  expect read("a, b, c, d;key;now\n1,2,3,4;rice;1,5") == ["2|rice|1,5"]
  expect read("a; b; key; d,key,now\n1;2;3;4,rice,1;5") == ["2|rice|1;5"]
  expect read("\u{feff}\r\n;;\r\nkey;now\r\nrice;1") == ["4|rice|1"]
}

test "a header alone is fine, and other columns may be repeated or of any length" {
  expect read(each("key,now", "now;key\r\n")) == []
  expect read("note,key,note,now\n\"{"x".repeat(1 << 21)}\",rice,,1") == ["2|rice|1"]
}

test "marks are undone, and any other ' stays" {
  (cell, text) = each(
    (" '007 ", "007"),
    ("''=1", "'=1"),
    (`"'@x,'=y"`, "@x,=y"),
    ("'90s stock", "90s stock"),
    ("''90s stock", "'90s stock"),
    ("'1.5 kg", "1.5 kg"),
    ("'tis", "'tis"),
    ("'12", "'12"),
    ("' 007", "' 007"),
    ("Ma'an", "Ma'an"),
    ("'", "'"),
  )

  expect read("key,now\nrice,{cell}") == ["2|rice|{text}"]
}

test "a needed column has to be there once" {
  expect refusal(each("", "\u{feff}", ",,\n")) == "line 1: there's no header, so no `key` column"
  expect refusal(each("key,was", `"key";"was"`, "key,Now")) == "line 1: the `now` column is missing"
  expect refusal("\nkey,now, key") == "line 2: the `key` column is repeated"
}

test "broken CSV is refused at the first bad line" {
  row = each(`a,"1`, `a,5" pipe`, `a,"1"2`, "a,1\r2", "a", "a,1,2", "a,1,")
  later = each("\nb,\"2\"\n", "\nb\n", "\n")
  expect refusal(concat(["key,now\n\n", row, later, [0xff]])).starts_with("line 3: ")
  expect refusal("key,now\n{row}").starts_with("line 2: broken CSV: ")
  expect refusal(`key,"now`) == "line 1: broken CSV: a quote isn't closed"
  expect refusal(concat(["key,now\na,1\nb,", [0xe9], "\nc"])) == "line 3: it isn't UTF-8"
}

test "no input causes a panic" (noise: List<u8>, picks: List<u8>) {
  pieces = ["key", "now", ",", ";", "\"", "'", " ", "\n", "\r", "=1", "\u{feff}"]
  text = picks.map(pick => pieces[Int(pick) % pieces.size]).join("")
  _ = refusal(concat([each("", "key,now\n"), text, noise]))
}

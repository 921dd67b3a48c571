import random
import server/scenarios { CommandResult, check_concurrent, run_command, write_file }
import ./scene { diverge, failure, files, flip_bit, interrupt, large_rows, play, run }

with scenarios

const header = "\u{feff}key,status,was,wanted,now,decision\r\n"

// Reviews these lines of an export on hq.
fn review_of(lines: Str) -> CommandResult {
  write_file("out.csv", "record,key,before,after\n{lines}")
  run_command("review hq out.csv")
}

test "the sheet has a row for each key, with conflicts first, and the copy is left alone" {
  play(() => {
    _ = run("create hq")
    _ = run("edit hq", "set blankets 250\nset rice 40\nset soap 9\nset tents 12\nset water 500\n")
    changes = """
      \u{feff}record,time,change,key,before,after
      10,2027-01-05T09:30:00.000Z,update,rice,30,25
      7,2027-01-05T09:30:00.000Z,update,blankets,100,60
      8,2027-01-05T09:30:00.000Z,delete,soap,9,
      9,2027-01-05T09:30:00.000Z,update,rice,40,30
      11,2027-01-05T09:30:00.000Z,insert,tents,,12
      12,2027-01-05T09:30:00.000Z,insert,خيام,,"large, in Azraq"
      13,2027-01-05T09:30:00.000Z,update,fuel,80,70
      14,2027-01-05T09:30:00.000Z,update,water,400,300
      15,2027-01-05T09:30:00.000Z,update,water,300,400
      16,2027-01-05T09:30:00.000Z,insert,nets,,5
      17,2027-01-05T09:30:00.000Z,delete,nets,5,
      """
    write_file("stranded.csv", "{changes}\n".replace("\n", "\r\n"))

    before = files("hq")
    expect run("review hq stranded.csv").split_text("\r\n") == [
      "\u{feff}key,status,was,wanted,now,decision",
      "blankets,conflict,100,60,250,",
      "fuel,conflict,80,70,,",
      "water,conflict,400,400,500,",
      "rice,clean,40,25,40,take",
      "soap,clean,9,,9,take",
      `خيام,clean,,"large, in Azraq",,take`,
      "nets,done,,,,skip",
      "tents,done,,12,12,skip",
      "",
    ]

    expect files("hq") == before
  })
}

test "the sheet is marked as the export is, and sorted by the keys without their marks" {
  play(() => {
    _ = run("create hq")
    _ = run("edit hq", "set 007 =1")
    expect review_of("").stdout == header
    expect review_of("1,'007,'=1,''=1\n2,(a),,'tis").stdout.split_text("\r\n")[1..]
      == [`"(a)","clean","","'tis","","take"`, `"'007","clean","'=1","''=1","'=1","take"`, ""]
  })
}

test "any export, in any order, gives the sheet that a plain model does" {
  play(() => {
    var rng = random.new(each(0..60))
    (keys, values) = (["B", "a", "a-10", "a-9", "é", "خيام"], ["", "1", "2"])
    holds = keys.map(_ => values[rng.below(3)])
    _ = run("create hq")
    for at, now in holds {
      if now != "" { _ = run("edit hq", "set {keys[at]} {now}") }
    }

    // Each change is a key, a before and an after, and the oldest comes first.
    history = List.filled_by(rng.below(16), _ => {
      (keys[rng.below(6)], values[rng.below(3)], values[rng.below(3)])
    })

    var conflicts = "", clean = "", done = ""
    for at, key in keys {
      own = history.filter(change => change.0 == key)
      if own.is_empty() { continue }
      (was, wanted, now) = (own[0].1, own[own.size - 1].2, holds[at])
      if now == wanted {
        done.add("{key},done,{was},{wanted},{now},skip\r\n")
      } else if now == was {
        clean.add("{key},clean,{was},{wanted},{now},take\r\n")
      } else {
        conflicts.add("{key},conflict,{was},{wanted},{now},\r\n")
      }
    }

    var lines = List<Text>()
    for record, (key, before, after) in history { lines.push("{record},{key},{before},{after}") }
    rng.shuffle(edit lines)
    expect review_of(lines.join("\n")).stdout == header + conflicts + clean + done
  })
}

test "a bad export is refused at its first bad line" {
  play(() => {
    (key, value) = ("k".repeat(255), "v".repeat(1000))
    (line, reason) = each(
      ("07,b,1,2", "record 7 is repeated"),
      ("{each("", "x", "-1", "+1", "1.0", "1e3")},b,1,2", "the record isn't a whole number"),
      ("9223372036854775808,b,1,2", "the record is too large for any log"),
      ("8,,1,2", "the key is empty"),
      ("8,b c,1,2", "the key has a space"),
      ("8,b\t,1,2", "the key has a control character"),
      ("8,{key}k,1,2", "the key is over 255 bytes"),
      ("8,b,\"1\n2\",2", "the `before` value has a control character"),
      ("8,b,1,\u{7f}", "the `after` value has a control character"),
      ("8,b,1,{value}v", "the `after` value is over 1000 bytes"),
      ("8,b,1", "broken CSV: the row has 3 cells, and the header has 4"),
    )

    _ = run("create hq")
    expect review_of("7,{key},{value},'={value[1..]}\n{line}\n9,\"")
      == failure(1, "line 3: {reason}")
  })
}

test "an unreadable export, and a missing, half-rewound or damaged copy, are refused" {
  play(() => {
    diverge()
    interrupt(:after_one_page)
    expect run_command("review hq nothing") == failure(4, "nothing: no such file or folder")
    for disk in ["depot", "office"] {
      refusal = run_command("review {disk} out.csv")
      expect refusal.exit_code == 1 and refusal == run_command("show {disk}")
    }

    page = each(0..5)
    flip_bit("hq/pages", page * 4096 + 60)
    expect run_command("review hq out.csv") == failure(4, "page {page} of hq is damaged")
  })
}

test "a review sees all of an edit or none of it" {
  play(() => {
    _ = run("create hq")
    _ = review_of("1,item-000,,1\n2,item-008,,1")
    check_concurrent(
      "review hq out.csv",
      "edit hq",
      reads: ["show hq"],
      busy: ["in use"],
      second_input: large_rows(0, 9, "a"),
    )
  })
}

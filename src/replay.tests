import random
import server/scenarios {
  CommandResult, check_all_or_nothing, check_concurrent, run_command, write_file,
}
import ./scene {
  cut_short, diverge, exported, failure, files, flip_bit, interrupt, play, replicated,
  rewind_office,
}

with scenarios

fn stock_hq() {
  _ = scene.run("create hq")
  _ = scene.run("edit hq", "set blankets 250\nset rice 40\nset soap 9\nset tents 12\nset water 500")
}

fn write_sheet(lines: Str) { write_file("sheet.csv", "key,wanted,now,decision\n{lines}") }

// Replays these lines of a sheet on hq.
fn replay_of(lines: Str) -> CommandResult {
  write_sheet(lines)
  run_command("replay hq sheet.csv")
}

test "taken rows are changed, skipped ones aren't, and a second replay changes nothing" {
  play(() => {
    stock_hq()
    write_file(
      "decided.csv",
      """
        decision;key;note;now;wanted
         Take ;blankets;250 less the 40 sent;250;210
        skip;fuel;;;70
        SKIP;water;;450;400
        ;;;;
        take;rice;;40;25
        take;soap;;9;
        take;خيام;;;large, in Azraq
        take;tents;;;12
        take;'007;;;''=1

        """,
    )

    expect scene.run("replay hq decided.csv")
      == "Made 5 changes, skipped 2 and found 1 already made.\n"
    after = files("hq")
    expect scene.run("replay hq decided.csv")
      == "Made 0 changes, skipped 2 and found 6 already made.\n"
    expect files("hq") == after
    expect scene.run("show hq")
      == "007 '=1\nblankets 210\nrice 25\ntents 12\nwater 500\nخيام large, in Azraq\n"
  })
}

test "the counts are written as an edit's are" {
  play(() => {
    stock_hq()
    expect replay_of("").stdout == "Made 0 changes, skipped 0 and found 0 already made.\n"
    expect replay_of("rice,25,40,take").stdout
      == "Made 1 change, skipped 0 and found 0 already made.\n"
    lines = List.filled_by(1000, i => "a{i},1,,take\nb{i},1,,skip\nc{i},,1,take\n")
    expect replay_of(lines.join("")).stdout
      == "Made 1,000 changes, skipped 1,000 and found 1,000 already made.\n"
  })
}

test "if any taken row has moved on, nothing is changed, and each such row is named" {
  play(() => {
    stock_hq()
    before = files("hq")
    start = "no change was made, since the sheet's `now` is out of date for"
    expect replay_of("rice,25,40,take\nblankets,60,100,take")
      == failure(1, "{start} 1 row: blankets holds `250`")
    expect replay_of(
      "soap,,8,take\nrice,25,40,take\nfuel,70,80,take\ntents,1,,take\nwater,1,2,skip"
    ) == failure(1, "{start} 3 rows: soap holds `9`; fuel has no row; tents holds `12`")
    expect files("hq") == before
  })
}

test "a refusal names every row, however many there are" {
  play(() => {
    stock_hq()
    refusal = replay_of(List.filled_by(5000, i => "item-{i},1,2,take\n").join(""))
    expect refusal.exit_code == 1 and refusal.stderr.count("has no row") == 5000
  })
}

test "a bad sheet is refused at its first bad line" {
  play(() => {
    value = "v".repeat(1001)
    (line, reason) = each(
      ("blankets,60,250,", "the decision is empty, and has to be `take` or `skip`"),
      ("blankets,60,250,taken", "the decision is `taken`, and has to be `take` or `skip`"),
      ("{each("007", "'007")},1,,{each("take", "skip")}", "the key 007 is repeated"),
      ("soap,1,9,take", "the key soap is repeated"),
      (",1,,{each("take", "skip")}", "the key is empty"),
      ("a b,1,,skip", "the key has a space"),
      ("a,{value},,take", "the `wanted` value is over 1000 bytes"),
      ("a,\"1\nset b 2\",,take", "the `wanted` value has a control character"),
      ("a,1,\t,take", "the `now` value has a control character"),
    )

    stock_hq()
    before = files("hq")
    expect replay_of("'007,1,,take\nsoap,{value},\t,skip\n{line}\nb,\"")
      == failure(1, "line 4: {reason}")
    expect files("hq") == before
  })
}

test "an unreadable sheet, and a missing, half-rewound or damaged copy, are refused as by edit" {
  play(() => {
    diverge()
    interrupt(:after_one_page)
    expect run_command("replay hq nothing") == failure(4, "nothing: no such file or folder")

    // Damage is reported even if the sheet is out of date too.
    write_sheet("a,1,{each("", "2")},take")
    if each(false, true) {
      flip_bit("hq/pages", 2 * 4096 + 60)
    } else {
      cut_short("hq/pages", 4 * 4096)
    }

    for (disk, exit_code) in [("depot", 1), ("office", 1), ("hq", 4)] {
      refusal = run_command("replay {disk} sheet.csv")
      expect refusal.exit_code == exit_code
      expect refusal == run_command("edit {disk}", input: "set a 1")
    }
  })
}

test "whatever fails, a replay is made completely or not at all" {
  play(() => {
    stock_hq()
    inserts = List.filled_by(5, i => "item-{i},{"v".repeat(1000)},,take\n")  // These split a page.
    write_sheet("{inserts.join("")}rice,25,40,take\nsoap,,9,take")
    check_all_or_nothing(
      "replay hq sheet.csv",
      reads: ["show hq"],
      ignored_files: ["hq/control", "hq/log"],  // They have the time of the replay in them.
    )
  })
}

test "no command gets between a replay's check and its changes" {
  play(() => {
    stock_hq()
    write_sheet("rice,25,40,take\nsoap,,9,take")
    write_file("other.csv", "key,wanted,now,decision\nrice,30,40,take\ntents,1,12,take")
    write_file("out.csv", "record,key,before,after\n1,rice,40,25\n2,soap,9,")
    check_concurrent(
      "replay hq sheet.csv",
      each("edit hq", "replay hq other.csv", "replay hq sheet.csv", "review hq out.csv"),
      reads: ["show hq"],
      busy: ["in use"],
      second_input: "set rice 99",
    )
  })
}

test "a later rewind fetches or exports a replay's changes like any others" {
  play(() => {
    diverge()
    _ = scene.run(rewind_office)
    sheet = scene.run("review hq out.csv")
    write_file("sheet.csv", sheet)
    expect run_command("replay hq sheet.csv")
      == failure(1, "line 2: the decision is empty, and has to be `take` or `skip`")

    write_file("sheet.csv", sheet.replace("tents,conflict,12,,40,", "tents,conflict,12,28,40,take"))
    _ = scene.run("replay hq sheet.csv")
    if each(false, true) {
      _ = scene.run("run office --from hq --export again.csv")
      expect exported("again.csv") == [] and scene.run("show office").ends_with("tents 28\n")
    } else {
      _ = scene.run("run hq --from office --export again.csv")
      expect exported("again.csv") == ["update|tents|40|28", "insert|blankets||٣٠٠"]
    }

    expect replicated("office") == replicated("hq")
  })
}

// What a spreadsheet, its marks or CSV would treat specially.
const awkward: List<Text> = [
  "'",
  "'",
  "=",
  "-",
  "+",
  "@",
  ",",
  ";",
  "\"",
  " ",
  "0",
  "7",
  ".",
  "E",
  "true",
  "\\",
  "خ",
  "\u{feff}",
  "\u{a0}",
  "\u{85}",
  "\u{2028}",
  "＝",
]

fn awkward_value(edit rng: random.Rng) -> Text {
  text = List.filled_by(rng.between(1, 5), _ => awkward[rng.below(awkward.size)]).join("")
  if text.is_blank() { "blank" } else { text }
}

// Each delete follows a set, since deleting a missing row would refuse the edit.
fn awkward_edits(edit rng: random.Rng, keys: [Text]) -> Text {
  var lines = ""
  for _ in 0..keys.size {
    key = keys[rng.below(keys.size)]
    lines.add("set {key} {awkward_value(edit rng)}\n")
    if rng.chance(0.2) { lines.add("delete {key}\n") }
  }

  lines
}

test "if the source has changed nothing, an untouched sheet gives back my rows exactly" {
  play(() => {
    var rng = random.new(each(0..40))
    keys = List.filled_by(300, _ => awkward_value(edit rng).replace(" ", ""))
    _ = scene.run("create office")
    _ = scene.run("edit office", awkward_edits(edit rng, keys))
    _ = scene.run("clone office hq")
    for _ in 0..2 { _ = scene.run("edit office", awkward_edits(edit rng, keys)) }
    mine = scene.run("show office")

    _ = scene.run(rewind_office)
    write_file("sheet.csv", scene.run("review hq out.csv"))
    _ = scene.run("replay hq sheet.csv")
    _ = scene.run("run office --from hq --export again.csv")
    expect scene.run("show hq") == mine and scene.run("show office") == mine
  })
}

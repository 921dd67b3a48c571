import server/scenarios { CommandResult, run_command, write_file }
import ./scene { contents, diverge, failure, files, flip_bit, play }

with scenarios

fn stock_hq() {
  _ = scene.run("create hq")
  _ = scene.run("edit hq", "set blankets 250\nset rice 40\nset soap 9\nset tents 12\nset water 500")
}

fn write_sheet(lines: Str) { write_file("sheet.csv", "key,wanted,now,decision\n{lines}") }

// Replays these lines of a sheet on hq.
fn replay_of(lines: Str) -> CommandResult {
  write_sheet(lines)
  run_command("replay hq sheet.csv")
}

test "taken rows are changed, skipped ones aren't, and a second replay changes nothing" {
  play(() => {
    stock_hq()
    write_file(
      "decided.csv",
      """
        decision;key;note;now;wanted
         Take ;blankets;250 less the 40 sent;250;210
        skip;fuel;;;70
        SKIP;water;;450;400
        ;;;;
        take;rice;;40;25
        take;soap;;9;
        take;خيام;;;large, in Azraq
        take;tents;;;12
        take;'007;;;''=1

        """,
    )

    expect scene.run("replay hq decided.csv")
      == "Made 5 changes, skipped 2 and found 1 already made.\n"
    after = files("hq")
    expect scene.run("replay hq decided.csv")
      == "Made 0 changes, skipped 2 and found 6 already made.\n"
    expect files("hq") == after
    expect scene.run("show hq")
      == "007 '=1\nblankets 210\nrice 25\ntents 12\nwater 500\nخيام large, in Azraq\n"
  })
}

test "the counts are written as an edit's are" {
  play(() => {
    stock_hq()
    expect replay_of("").stdout == "Made 0 changes, skipped 0 and found 0 already made.\n"
    expect replay_of("rice,25,40,take").stdout
      == "Made 1 change, skipped 0 and found 0 already made.\n"
    lines = List.filled_by(1000, i => "a{i},1,,take\nb{i},1,,skip\nc{i},,1,take\n")
    expect replay_of(lines.join("")).stdout
      == "Made 1,000 changes, skipped 1,000 and found 1,000 already made.\n"
  })
}

test "if any taken row has moved on, nothing is changed, and each such row is named" {
  play(() => {
    stock_hq()
    before = files("hq")
    start = "no change was made, since the sheet's `now` is out of date for"
    expect replay_of("rice,25,40,take\nblankets,60,100,take")
      == failure(1, "{start} 1 row: blankets holds `250`")
    expect replay_of(
      "soap,,8,take\nrice,25,40,take\nfuel,70,80,take\ntents,1,,take\nwater,1,2,skip"
    ) == failure(1, "{start} 3 rows: soap holds `9`; fuel has no row; tents holds `12`")
    expect files("hq") == before
  })
}

test "a refusal names every row, however many there are" {
  play(() => {
    stock_hq()
    refusal = replay_of(List.filled_by(5000, i => "item-{i},1,2,take\n").join(""))
    expect refusal.exit_code == 1 and refusal.stderr.count("has no row") == 5000
  })
}

test "a bad sheet is refused at its first bad line" {
  play(() => {
    value = "v".repeat(1001)
    (line, reason) = each(
      ("blankets,60,250,", "the decision is empty, and has to be `take` or `skip`"),
      ("blankets,60,250,taken", "the decision is `taken`, and has to be `take` or `skip`"),
      ("{each("007", "'007")},1,,{each("take", "skip")}", "the key 007 is repeated"),
      ("soap,1,9,take", "the key soap is repeated"),
      (",1,,{each("take", "skip")}", "the key is empty"),
      ("a b,1,,skip", "the key has a space"),
      ("a,{value},,take", "the `wanted` value is over 1000 bytes"),
      ("a,\"1\nset b 2\",,take", "the `wanted` value has a control character"),
      ("a,1,\t,take", "the `now` value has a control character"),
    )

    stock_hq()
    before = files("hq")
    expect replay_of("'007,1,,take\nsoap,{value},\t,skip\n{line}\nb,\"")
      == failure(1, "line 4: {reason}")
    expect files("hq") == before
  })
}

test "an unreadable sheet, and a missing, half-rewound or damaged copy, are refused as by edit" {
  play(() => {
    diverge()
    expect run_command("run office --from hq --export out.csv --drop-after 12000").exit_code == 3
    expect run_command("replay hq nothing") == failure(4, "nothing: no such file or folder")

    // Damage is reported even if the sheet is out of date too.
    write_sheet("a,1,{each("", "2")},take")
    if each(false, true) {
      flip_bit("hq/pages", 2 * 4096 + 60)
    } else {
      write_file("hq/pages", contents("hq/pages")[..4 * 4096])
    }

    for (disk, exit_code) in [("depot", 1), ("office", 1), ("hq", 4)] {
      refusal = run_command("replay {disk} sheet.csv")
      expect refusal.exit_code == exit_code
      expect refusal == run_command("edit {disk}", input: "set a 1")
    }
  })
}

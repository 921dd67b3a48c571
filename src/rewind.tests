import csv
import server/scenarios { read_file, run_command, write_file }
import ./scene { contents, diverge, failure, files, large_rows, play }

with scenarios

const rewind_office = "run office --from hq --export out.csv"

// Returns the change, key and values of each row of an export.
fn exported(path: Str) -> List<Text> {
  text = read_file(path) else return []
  csv.rows(text, ',')[1..].map(row => row[2..].join("|"))
}

fn bytes_sent(report: Str) -> Int {
  (_, some(rest)) = report.cut_text("This run sent ") else panic("there's no cost in the report")
  rest.cut(' ').0.replace(",", "").to_int() else panic("the cost isn't a number")
}

const stranded: List<Text> = [
  "update|tents|12|7, sent to Azraq",
  "insert|blankets||٣٠٠",
  "delete|tents|7, sent to Azraq|",
]

test "a rewind exports the stranded changes, and ends identical to its source" {
  play(() => {
    diverge()
    source = files("hq")
    shared_log = contents("office/log").common_prefix(contents("hq/log")).size
    report = scene.run(rewind_office)

    // A hash sometimes takes a byte less to send, so the questions have no fixed size.
    sent = bytes_sent(report)
    expect 400 < sent - (5 * 4096 + contents("hq/log").size - shared_log) < 700
    percent = (100.0 * F64(sent) / 44384.0).to_fixed(2)
    expect report == """
      The last shared record is number 12. Since then:
        office has made 3 changes to 2 pages
        hq has made 4 changes to 4 pages
      office needs 5 of 7 pages.
      Exported 3 stranded changes to out.csv.
      office is now identical to hq.
      This run sent {sent.with_commas()} bytes in 6.7 s: {percent}% of a full copy.
      A full copy would send 44,384 bytes in 1.9 s: 28,672 of pages and 15,712 of log.

      """
    expect exported("out.csv") == stranded
    expect files("office") == source and files("hq") == source
  })
}

test "a copy that's only behind, or isn't even that, has nothing to export" {
  play(() => {
    _ = scene.run("create hq")
    _ = scene.run("clone hq office")
    _ = scene.run("edit hq", large_rows(0, each(0, 9), "a"))
    expect scene.run(rewind_office).contains("Nothing to export.")
    expect files("office") == files("hq") and read_file("out.csv") is none
  })
}

test "a copy that's only ahead loses its extra pages and records" {
  play(() => {
    _ = scene.run("create hq")
    _ = scene.run("edit hq", large_rows(0, each(0, 2), "a"))
    _ = scene.run("clone hq office")
    _ = scene.run("edit office", large_rows(2, 11, "a"))
    expect scene.run(rewind_office).contains("office needs 1 of 1 page.")
    expect files("office") == files("hq") and exported("out.csv").size == 9
  })
}

test "trimmed copies end with the same pages, and each keeps its own old log" {
  play(() => {
    diverge()
    (trimmed, keep, other) = each(("office", 3, "hq"), ("hq", 4, "office"))
    _ = scene.run("trim {trimmed} --keep {keep}")
    _ = scene.run(rewind_office)
    expect contents("office/pages") == contents("hq/pages") and exported("out.csv") == stranded
    _ = scene.run("trim {other} --keep 4")
    expect files("office") == files("hq")
  })
}

test "if the export can't be saved, nothing is overwritten" {
  play(() => {
    diverge()
    write_file("out.csv", "last month's changes")
    before = (files("office"), files("hq"))
    (path, exit_code, message) = each(
      ("out.csv", 1, "out.csv already holds something else. Export to a new file"),
      ("nowhere/out.csv", 4, "nowhere/out.csv: no such file or folder"),
      ("office/out.csv", 1, "the export can't go inside office"),
      ("hq/log", 1, "the export can't go inside hq"),
    )

    result = run_command("run office --from hq --export {path}")
    expect result.exit_code == exit_code and result.stderr == "rewind: {message}\n"
    expect (files("office"), files("hq")) == before
    expect read_file("out.csv") == "last month's changes"
  })
}

test "a copy isn't rewound to itself" {
  play(() => {
    diverge()
    expect run_command("run office --from ./office --export out.csv")
      == failure(1, "office and ./office are the same copy")
  })
}

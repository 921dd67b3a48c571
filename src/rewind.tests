// Tests a rewind that isn't interrupted, of copies that aren't damaged.
import server/scenarios { check_concurrent, power_loss, read_file, run_command, write_file }
import ./scene {
  bytes_sent, contents, diverge, exported, failure, files, large_rows, play, replicated,
  rewind_office, stranded_rows,
}

with scenarios

test "a rewind exports the stranded changes, and ends identical to its source" {
  play(() => {
    diverge()
    source = files("hq")
    shared_log = contents("office/log").common_prefix(contents("hq/log")).size
    report = scene.run(rewind_office)

    // A hash sometimes takes a byte less to send, so the questions have no fixed size.
    sent = bytes_sent(report)
    expect 400 < sent - (5 * 4096 + contents("hq/log").size - shared_log) < 700
    percent = (100.0 * F64(sent) / 44384.0).to_fixed(2)
    expect report == """
      The last shared record is number 12. Since then:
        office has made 3 changes to 2 pages
        hq has made 4 changes to 4 pages
      office needs 5 of 7 pages.
      Exported 3 stranded changes to out.csv.
      office is now identical to hq.
      This run sent {sent.with_commas()} bytes in 6.7 s: {percent}% of a full copy.
      A full copy would send 44,384 bytes in 1.9 s: 28,672 of pages and 15,712 of log.

      """
    expect exported("out.csv") == stranded_rows
    expect replicated("office") == replicated("hq") and files("hq") == source
  })
}

test "an undamaged copy's rewind sends at most 32 bytes more than before copies had ids" {
  play(() => {
    diverge()
    expect bytes_sent(scene.run(rewind_office)) <= 25_157 + 32
    expect bytes_sent(scene.run(rewind_office)) <= 153 + 32  // There's nothing left to fetch.
  })
}

test "a copy that's only behind, or isn't even that, has nothing to export" {
  play(() => {
    _ = scene.run("create hq")
    _ = scene.run("clone hq office")
    _ = scene.run("edit hq", large_rows(0, each(0, 9), "a"))
    expect scene.run(rewind_office).contains("Nothing to export.")
    expect replicated("office") == replicated("hq") and read_file("out.csv") is none
  })
}

test "a copy that's only ahead loses its extra pages and records" {
  play(() => {
    _ = scene.run("create hq")
    _ = scene.run("edit hq", large_rows(0, each(0, 2), "a"))
    _ = scene.run("clone hq office")
    _ = scene.run("edit office", large_rows(2, 11, "a"))
    expect scene.run(rewind_office).contains("office needs 1 of 1 page.")
    expect replicated("office") == replicated("hq") and exported("out.csv").size == 9
  })
}

test "trimmed copies end with the same pages, and each keeps its own old log" {
  play(() => {
    diverge()
    (trimmed, keep, other) = each(("office", 3, "hq"), ("hq", 4, "office"))
    _ = scene.run("trim {trimmed} --keep {keep}")
    _ = scene.run(rewind_office)
    expect contents("office/pages") == contents("hq/pages") and exported("out.csv") == stranded_rows
    _ = scene.run("trim {other} --keep 4")
    expect replicated("office") == replicated("hq")
  })
}

test "a full copy only counts the log that the source has kept" {
  play(() => {
    diverge()
    _ = scene.run("trim hq --keep 4")
    log_size = contents("hq/log").size - 8
    expect scene.run(rewind_office).contains("28,672 of pages and {log_size.with_commas()} of log.")
  })
}

test "bytes past the last page are cut off for good, even if there's nothing to fetch" {
  play(() => {
    _ = scene.run("create hq")
    _ = scene.run("clone hq office")
    write_file("office/pages", concat([contents("office/pages"), "left over"]))
    _ = simulate(() => run_command(rewind_office))
    _ = scene.run(rewind_office)
    power_loss()
    expect replicated("office") == replicated("hq")
  })
}

test "if the export can't be saved, nothing is overwritten" {
  play(() => {
    diverge()
    write_file("out.csv", "last month's changes")
    before = (files("office"), files("hq"))
    (path, exit_code, message) = each(
      ("out.csv", 1, "out.csv already holds something else. Export to a new file"),
      ("nowhere/out.csv", 4, "nowhere/out.csv: no such file or folder"),
      ("office/out.csv", 1, "the export can't go inside office"),
      ("hq/log", 1, "the export can't go inside hq"),
    )

    result = run_command("run office --from hq --export {path}")
    expect result.exit_code == exit_code and result.stderr == "rewind: {message}\n"
    expect (files("office"), files("hq")) == before
    expect read_file("out.csv") == "last month's changes"
  })
}

test "a copy isn't rewound to itself" {
  play(() => {
    diverge()
    expect run_command("run office --from ./office --export out.csv")
      == failure(1, "office and ./office are the same copy")
  })
}

test "a rewind and another command at once act as if one ran after the other" {
  play(() => {
    diverge()
    check_concurrent(
      rewind_office,
      each("show office", "trim hq --keep 0", rewind_office),
      reads: ["show office", "show hq"],
      busy: ["in use"],
    )
  })
}

// A crash can leave records that don't count, or an edit that counts but whose pages aren't in
// place.
test "either copy may have crashed during its last edit" {
  play(() => {
    diverge()
    crashed = each("office", "hq")
    _ = simulate(() => run_command("edit {crashed}", input: large_rows(20, 23, "z")))
    was_made = scene.run("show {crashed}").contains("item-020")

    // A later power cut may undo the crashed edit's unsynced writes, which its control file makes
    // up for. So the source is compared through clones, which have the edit's pages in place.
    control = contents("hq/control")
    _ = scene.run("clone hq before")
    _ = scene.run(rewind_office)
    _ = scene.run("clone hq after")
    expect contents("hq/control") == control and replicated("after") == replicated("before")
    expect replicated("office") == replicated("before")
    expect exported("out.csv").size == if was_made and crashed == "office" { 6 } else { 3 }
  })
}

test "a shared edit whose pages aren't in place yet needs nothing from the source" {
  play(() => {
    _ = scene.run("create office")
    _ = simulate(() => run_command("edit office", input: large_rows(0, 6, "a")))
    _ = scene.run("clone office hq")
    report = scene.run(rewind_office)
    expect report.contains("office needs 0 of") and not report.contains("checksum")
    expect replicated("office") == replicated("hq")
  })
}

import server/scenarios { remove_file, run_command }
import ./scene {
  contents, cut_short, diverge, edit_without_settling, expect_rewind_refused, failure, files,
  flip_bit, large_rows, lose_last_byte, play, replicated, restore, rewind_office, run,
}

with scenarios

test "compare finds the fork, and the pages that each copy has touched since" {
  play(() => {
    diverge()
    expect run("compare office --from hq") == """
      The last shared record is number 12. Since then:
        office has made 3 changes to 2 pages
        hq has made 4 changes to 4 pages
      office needs 5 of 7 pages.

      """
  })
}

test "the same change, made on both copies at the same moment, isn't shared" {
  play(() => {
    _ = run("create office")
    _ = run("clone office hq")
    for disk in ["office", "hq"] { _ = run("edit {disk}", "set tents 11") }
    expect run("compare office --from hq").starts_with("The last shared record is number 0.")
  })
}

test "the fork is found on either side of each step of the search" {
  play(() => {
    _ = run("create office")
    _ = run("edit office", large_rows(0, 3, "a"))
    _ = run("clone office hq")
    var lines = ""
    for i in 0..each(0, 1, 15, 16, 17, 255, 256, 257) { lines.add("set tents {i}\n") }
    _ = run("edit office", lines)
    _ = run("edit hq", large_rows(0, each(0, 9), "b"))
    expect run("compare office --from hq").starts_with("The last shared record is number 3.")
  })
}

test "copies with no shared history are refused, even if their rows are the same" {
  play(() => {
    for disk in ["office", "hq"] {
      _ = run("create {disk}")
      _ = run("edit {disk}", "set tents 12")
    }

    expect_rewind_refused(1, "office and hq have no shared history")
  })
}

test "a log may be trimmed up to the fork, but not past it" {
  play(() => {
    diverge()
    (disk, changes) = each(("office", 3), ("hq", 4))
    untrimmed = run("compare office --from hq")
    _ = run("trim {disk} --keep {changes}")
    expect run("compare office --from hq") == untrimmed

    _ = run("trim {disk} --keep {changes - 1}")
    expect_rewind_refused(
      1,
      "missing log: {disk} has dropped records 1 to 13, and no later one is shared",
    )
  })
}

test "a log that's damaged, cut short or gone is refused" {
  play(() => {
    diverge()
    (disk, last_record) = each(("office", 15), ("hq", 16))
    at = contents("{disk}/log").size - 20
    flip_bit("{disk}/log", at)
    expect_rewind_refused(4, "record {last_record} of {disk}'s log is damaged")
    flip_bit("{disk}/log", at)  // It's intact again.

    missing = "missing log: {disk}'s log file is gone or cut short"
    lose_last_byte("{disk}/log")
    expect_rewind_refused(1, missing)
    remove_file("{disk}/log")
    expect run_command("compare office --from hq") == failure(1, missing)
  })
}

// Each record in such a log matches its hash, so only the control file can tell. If it passed, the
// source would seem to share office's change, which would be overwritten and never exported.
test "a source with another copy's log, of the same size, is refused" {
  play(() => {
    _ = run("create office")
    _ = run("clone office hq")
    _ = run("edit office", "set tents 12")
    _ = run("edit hq", "set tents 40")
    restore("hq", files("office"), only: [:log])

    damaged = "record 1 of hq's log is damaged"
    expect_rewind_refused(4, damaged)
    expect run_command("clone hq depot") == failure(4, damaged)
  })
}

test "a log file that has lost its start is refused" {
  play(() => {
    diverge()
    backup = files("office")
    _ = run("trim office --keep 2")
    restore("office", backup, only: [:control])
    expect_rewind_refused(1, "missing log: office's log file is gone or cut short")
  })
}

test "a log that has no records isn't missed" {
  play(() => {
    _ = run("create office")
    _ = run("clone office hq")
    _ = run("edit hq", "set tents 12")
    remove_file("office/log")
    _ = run(rewind_office)
    expect replicated("office") == replicated("hq")
  })
}

test "the largest records are read both ways across the end of a chunk" {
  play(() => {
    _ = run("create office")
    _ = run("clone office hq")
    key = "k".repeat(each(100, 150, 200, 255))
    var lines = ""
    for i in 0..300 { lines.add("set {key} {i.zero_pad(1000)}\n") }
    _ = run("edit office", lines)
    expect run("compare office --from hq").contains("office has made 300 changes to 1 page")
  })
}

test "a shared edit whose pages aren't in place yet needs nothing from the source" {
  play(() => {
    _ = run("create office")
    _ = simulate(() => run_command("edit office", input: large_rows(0, 6, "a")))
    _ = run("clone office hq")
    report = run(rewind_office)
    expect report.contains("office needs 0 of") and not report.contains("checksum")
    expect replicated("office") == replicated("hq")
  })
}

test "a shared edit's pages are planned for if lost pages keep it from settling" {
  play(() => {
    _ = run("create office")
    _ = run("edit office", large_rows(0, 11, "a"))
    edit_without_settling("office", "set blankets 300")
    _ = run("clone office hq")
    cut_short("office/pages", 5 * 4096)

    report = run(rewind_office)
    expect report.contains("office needs 2 of 6 pages.") and not report.contains("checksum")
    expect replicated("office") == replicated("hq")
  })
}

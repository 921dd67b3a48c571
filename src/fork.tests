// Tests how the last shared record is found, and the refusals if there's none.
import server/scenarios
import ./scene { diverge, expect_rewind_refused, large_rows, play, run }

with scenarios

test "compare finds the fork, and the pages that each copy has touched since" {
  play(() => {
    diverge()
    expect run("compare office --from hq") == """
      The last shared record is number 12. Since then:
        office has made 3 changes to 2 pages
        hq has made 4 changes to 4 pages
      office needs 5 of 7 pages.

      """
  })
}

test "the same change, made on both copies at the same moment, isn't shared" {
  play(() => {
    _ = run("create office")
    _ = run("clone office hq")
    for disk in ["office", "hq"] { _ = run("edit {disk}", "set tents 11") }
    expect run("compare office --from hq").starts_with("The last shared record is number 0.")
  })
}

test "the fork is found on either side of each step of the search" {
  play(() => {
    _ = run("create office")
    _ = run("edit office", large_rows(0, 3, "a"))
    _ = run("clone office hq")
    var lines = ""
    for i in 0..each(0, 1, 15, 16, 17, 255, 256, 257) { lines.add("set tents {i}\n") }
    _ = run("edit office", lines)
    _ = run("edit hq", large_rows(0, each(0, 9), "b"))
    expect run("compare office --from hq").starts_with("The last shared record is number 3.")
  })
}

test "copies with no shared history are refused, even if their rows are the same" {
  play(() => {
    for disk in ["office", "hq"] {
      _ = run("create {disk}")
      _ = run("edit {disk}", "set tents 12")
    }

    expect_rewind_refused(1, "office and hq have no shared history")
  })
}

test "a log may be trimmed up to the fork, but not past it" {
  play(() => {
    diverge()
    (disk, changes) = each(("office", 3), ("hq", 4))
    untrimmed = run("compare office --from hq")
    _ = run("trim {disk} --keep {changes}")
    expect run("compare office --from hq") == untrimmed

    _ = run("trim {disk} --keep {changes - 1}")
    expect_rewind_refused(
      1,
      "missing log: {disk} has dropped records 1 to 13, and no later one is shared",
    )
  })
}

test "the largest records are read both ways across the end of a chunk" {
  play(() => {
    _ = run("create office")
    _ = run("clone office hq")
    key = "k".repeat(each(100, 150, 200, 255))
    var lines = ""
    for i in 0..300 { lines.add("set {key} {i.zero_pad(1000)}\n") }
    _ = run("edit office", lines)
    expect run("compare office --from hq").contains("office has made 300 changes to 1 page")
  })
}

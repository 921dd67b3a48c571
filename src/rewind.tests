import server/scenarios {
  check_concurrent, power_loss, read_file, remove_file, run_command, write_file,
}
import ./scene {
  Files, Stage, bytes_sent, contents, control_of, cut_short, diverge, exported, failure, files,
  flip_bit, half_rewound_refusal, interrupt, large_rows, link_for_one_page, pages_needed, play,
  replicated, rewind_office, run_with_failing_syncs, stop_after_the_log, stranded_rows,
}

with scenarios

test "a rewind exports the stranded changes, and ends identical to its source" {
  play(() => {
    diverge()
    source = files("hq")
    shared_log = contents("office/log").common_prefix(contents("hq/log")).size
    report = scene.run(rewind_office)

    // A hash sometimes takes a byte less to send, so the questions have no fixed size.
    sent = bytes_sent(report)
    expect 400 < sent - (5 * 4096 + contents("hq/log").size - shared_log) < 700
    percent = (100.0 * F64(sent) / 44384.0).to_fixed(2)
    expect report == """
      The last shared record is number 12. Since then:
        office has made 3 changes to 2 pages
        hq has made 4 changes to 4 pages
      office needs 5 of 7 pages.
      Exported 3 stranded changes to out.csv.
      office is now identical to hq.
      This run sent {sent.with_commas()} bytes in 6.7 s: {percent}% of a full copy.
      A full copy would send 44,384 bytes in 1.9 s: 28,672 of pages and 15,712 of log.

      """
    expect exported("out.csv") == stranded_rows
    expect replicated("office") == replicated("hq") and files("hq") == source
  })
}

test "an undamaged copy's rewind sends at most 32 bytes more than before copies had ids" {
  play(() => {
    diverge()
    expect bytes_sent(scene.run(rewind_office)) <= 25_157 + 32
    expect bytes_sent(scene.run(rewind_office)) <= 153 + 32  // There's nothing left to fetch.
  })
}

test "a copy that's only behind, or isn't even that, has nothing to export" {
  play(() => {
    _ = scene.run("create hq")
    _ = scene.run("clone hq office")
    _ = scene.run("edit hq", large_rows(0, each(0, 9), "a"))
    expect scene.run(rewind_office).contains("Nothing to export.")
    expect replicated("office") == replicated("hq") and read_file("out.csv") is none
  })
}

test "a copy that's only ahead loses its extra pages and records" {
  play(() => {
    _ = scene.run("create hq")
    _ = scene.run("edit hq", large_rows(0, each(0, 2), "a"))
    _ = scene.run("clone hq office")
    _ = scene.run("edit office", large_rows(2, 11, "a"))
    expect scene.run(rewind_office).contains("office needs 1 of 1 page.")
    expect replicated("office") == replicated("hq") and exported("out.csv").size == 9
  })
}

test "trimmed copies end with the same pages, and each keeps its own old log" {
  play(() => {
    diverge()
    (trimmed, keep, other) = each(("office", 3, "hq"), ("hq", 4, "office"))
    _ = scene.run("trim {trimmed} --keep {keep}")
    _ = scene.run(rewind_office)
    expect contents("office/pages") == contents("hq/pages") and exported("out.csv") == stranded_rows
    _ = scene.run("trim {other} --keep 4")
    expect replicated("office") == replicated("hq")
  })
}

test "a full copy only counts the log that the source has kept" {
  play(() => {
    diverge()
    _ = scene.run("trim hq --keep 4")
    log_size = contents("hq/log").size - 8
    expect scene.run(rewind_office).contains("28,672 of pages and {log_size.with_commas()} of log.")
  })
}

test "bytes past the last page are cut off for good, even if there's nothing to fetch" {
  play(() => {
    _ = scene.run("create hq")
    _ = scene.run("clone hq office")
    write_file("office/pages", concat([contents("office/pages"), "left over"]))
    _ = simulate(() => run_command(rewind_office))
    _ = scene.run(rewind_office)
    power_loss()
    expect replicated("office") == replicated("hq")
  })
}

test "if the export can't be saved, nothing is overwritten" {
  play(() => {
    diverge()
    write_file("out.csv", "last month's changes")
    before = (files("office"), files("hq"))
    (path, exit_code, message) = each(
      ("out.csv", 1, "out.csv already holds something else. Export to a new file"),
      ("nowhere/out.csv", 4, "nowhere/out.csv: no such file or folder"),
      ("office/out.csv", 1, "the export can't go inside office"),
      ("hq/log", 1, "the export can't go inside hq"),
    )

    result = run_command("run office --from hq --export {path}")
    expect result.exit_code == exit_code and result.stderr == "rewind: {message}\n"
    expect (files("office"), files("hq")) == before
    expect read_file("out.csv") == "last month's changes"
  })
}

test "a copy isn't rewound to itself" {
  play(() => {
    diverge()
    expect run_command("run office --from ./office --export out.csv")
      == failure(1, "office and ./office are the same copy")
  })
}

// Checks an interrupted rewind, and then finishes it. `before` is office's files at the start.
fn check_and_resume(before: Files, rows_before: Str) {
  if files("office") != before { expect exported("out.csv") == stranded_rows }
  shown = run_command("show office")
  expect shown == half_rewound_refusal() or shown.exit_code == 0
  if shown.exit_code == 0 {
    expect (files("office") == before and shown.stdout == rows_before)
      or replicated("office") == replicated("hq")
  }

  _ = scene.run(rewind_office)
  power_loss()
  expect replicated("office") == replicated("hq") and exported("out.csv") == stranded_rows
}

test "each stage at which the tests interrupt a rewind is where its name says" {
  play(() => {
    diverge()
    (stage, is_half_rewound, last_record, needed) = each(
      (Stage.while_planning, false, 15, 5),
      (Stage.after_the_export, false, 15, 5),
      (Stage.before_the_log, true, 12, 5),
      (Stage.before_any_page, true, 12, 5),
      (Stage.after_one_page, true, 16, 4),
      (Stage.after_three_pages, true, 16, 2),
    )

    interrupt(stage)
    expect exported("out.csv").is_empty() == (stage is :while_planning)
    expect (run_command("show office").exit_code == 1) == is_half_rewound
    expect control_of("office").head.number == last_record and pages_needed() == needed
  })
}

test "a half-rewound copy refuses every other command" {
  play(() => {
    diverge()
    result = run_command("{rewind_office} {Stage.after_one_page.option}")
    expect result.exit_code == 3
    expect result.stderr
      == "rewind: the link dropped after 12,000 bytes. Run this again to resume\n"

    before = files("office")
    for command in [
      "show office",
      "edit office",
      "trim office --keep 0",
      "clone office depot",
      "run hq --from office --export hq.csv",
    ] {
      expect run_command(command, input: "set a 1") == half_rewound_refusal()
    }

    expect files("office") == before
    expect scene.run(rewind_office).contains("office needs 4 of 7 pages.")
  })
}

test "a rewind resumes wherever the link drops" {
  play(() => {
    diverge()
    (before, rows) = (files("office"), scene.run("show office"))
    bytes = each(0, 200, 400, 1000, 4700, 5000, 9000, 17_000, 25_000)
    expect run_command("{rewind_office} --drop-after {bytes}").exit_code == 3
    check_and_resume(before, rows)
  })
}

test "a rewind resumes whichever write the simulated power cut tears" {
  play(() => {
    diverge()
    (before, rows) = (files("office"), scene.run("show office"))
    writes = each(0..=13)
    result = run_command("{rewind_office} --cut-power-after {writes}")
    if writes == 13 {
      expect result.exit_code == 0  // So no write was left out.
    } else {
      expect result.exit_code == 3
      expect result.stderr == "rewind: office lost power. Run this again to resume\n"
    }

    check_and_resume(before, rows)
  })
}

test "a rewind resumes after a kill, a power loss or a failing disk at any file operation" {
  play(() => {
    diverge()
    (before, rows, source) = (files("office"), scene.run("show office"), files("hq"))
    result = simulate(() => run_command(rewind_office))
    if result.exit_code == 0 { expect replicated("office") == replicated("hq") }
    if each(false, true) { power_loss() }
    check_and_resume(before, rows)
    expect files("hq") == source
  })
}

test "a link that only ever carries one page gets there in the end" {
  play(() => {
    diverge()
    var attempts = 1
    while run_command("{rewind_office} {link_for_one_page}").exit_code == 3 {
      attempts += 1
      expect attempts <= 7
    }

    expect replicated("office") == replicated("hq") and exported("out.csv") == stranded_rows
  })
}

test "on a larger database too, each try gets as many pages as the link carries" {
  play(() => {
    _ = scene.run("create office")
    _ = scene.run("edit office", large_rows(0, 300, "a"))
    _ = scene.run("clone office hq")
    _ = scene.run("edit office", large_rows(0, 300, "b"))
    expect pages_needed() == 149

    // That's enough for the questions and for requests of 1, 2 and 4 pages, but not for 8 more.
    for tries in 0..21 {
      expect run_command("{rewind_office} --drop-after 32000").exit_code == 3
      expect pages_needed() == 149 - 7 * (tries + 1)
    }

    _ = scene.run("{rewind_office} --drop-after 32000")
    expect replicated("office") == replicated("hq") and exported("out.csv").size == 300
  })
}

test "a rewind resumes after the source has moved on" {
  play(() => {
    diverge()
    interrupt(each(Stage.before_any_page, :after_three_pages))
    _ = scene.run("edit hq", large_rows(0, 20, "c"))
    _ = scene.run(rewind_office)
    expect replicated("office") == replicated("hq") and exported("out.csv") == stranded_rows
  })
}

test "a rewind and another command at once act as if one ran after the other" {
  play(() => {
    diverge()
    check_concurrent(
      rewind_office,
      each("show office", "trim hq --keep 0", rewind_office),
      reads: ["show office", "show hq"],
      busy: ["in use"],
    )
  })
}

test "whatever fails, a rewind resumes after the source has trimmed the log that it needed" {
  play(() => {
    diverge()
    interrupt(:before_any_page)
    _ = scene.run("edit hq", large_rows(13, 18, "c"))
    _ = scene.run("trim hq --keep 1")
    expect scene.run("compare office --from hq") == """
      office is half-rewound.
      The logs no longer meet, so the pages' checksums were compared.
      office needs 7 of 9 pages.

      """

    _ = simulate(() => run_command(rewind_office))
    _ = scene.run(rewind_office)
    power_loss()
    expect replicated("office") == replicated("hq") and exported("out.csv") == stranded_rows
  })
}

test "a page whose sync failed is fetched again, even if the logs no longer meet" {
  play(() => {
    diverge()
    _ = stop_after_the_log()
    syncs_before_a_page = 6
    expect run_with_failing_syncs(rewind_office, after: syncs_before_a_page).stderr
      .contains("office/pages")
    _ = scene.run("edit hq", "set rice 9")
    _ = scene.run("trim hq --keep 0")
    _ = scene.run(rewind_office)
    power_loss()
    expect scene.run("show office") == scene.run("show hq")
  })
}

test "a copy doesn't give up its log for a source's that's damaged" {
  play(() => {
    diverge()
    _ = stop_after_the_log()
    _ = scene.run("edit hq", "set rice 9\nset rice 8")
    _ = scene.run("trim hq --keep 1")
    flip_bit("hq/log", 20)
    before = files("office")
    expect run_command(rewind_office) == failure(4, "record 18 of hq's log is damaged")
    expect files("office") == before
  })
}

test "a rewind resumes after the copy has lost its pages, whatever else fails" {
  play(() => {
    diverge()
    interrupt(:after_one_page)
    if each(false, true) { remove_file("office/pages") } else { cut_short("office/pages", 5000) }

    expect run_command("show office") == half_rewound_refusal()

    _ = simulate(() => run_command(rewind_office))
    _ = scene.run(rewind_office)
    power_loss()
    expect replicated("office") == replicated("hq") and exported("out.csv") == stranded_rows
  })
}

test "a log that ends just where its source's starts is exported, and an earlier one isn't" {
  play(() => {
    _ = scene.run("create office")
    for name in ["hq", "depot"] { _ = scene.run("clone office {name}") }
    _ = scene.run("edit hq", "set tents 12")
    interrupt(:before_any_page)
    expect contents("office/log") == contents("hq/log")

    // The size of depot's record decides where hq's log starts once it's rewound and trimmed.
    (value, is_exported) = each(("7", true), ("40", true), ("300", false))
    _ = scene.run("edit depot", "set tents {value}")
    _ = scene.run("run hq --from depot --export hq.csv")
    _ = scene.run("trim hq --keep 0")
    _ = scene.run(rewind_office)
    expect replicated("office") == replicated("hq") and exported("hq.csv") == ["insert|tents||12"]
    expect exported("out.csv").join("") == if is_exported { "insert|tents||12" } else { "" }
  })
}

// A crash can leave records that don't count, or an edit that counts but whose pages aren't in
// place.
test "either copy may have crashed during its last edit" {
  play(() => {
    diverge()
    crashed = each("office", "hq")
    _ = simulate(() => run_command("edit {crashed}", input: large_rows(20, 23, "z")))
    was_made = scene.run("show {crashed}").contains("item-020")

    // A later power cut may undo the crashed edit's unsynced writes, which its control file makes
    // up for. So the source is compared through clones, which have the edit's pages in place.
    control = contents("hq/control")
    _ = scene.run("clone hq before")
    _ = scene.run(rewind_office)
    _ = scene.run("clone hq after")
    expect contents("hq/control") == control and replicated("after") == replicated("before")
    expect replicated("office") == replicated("before")
    expect exported("out.csv").size == if was_made and crashed == "office" { 6 } else { 3 }
  })
}

test "a shared edit whose pages aren't in place yet needs nothing from the source" {
  play(() => {
    _ = scene.run("create office")
    _ = simulate(() => run_command("edit office", input: large_rows(0, 6, "a")))
    _ = scene.run("clone office hq")
    report = scene.run(rewind_office)
    expect report.contains("office needs 0 of") and not report.contains("checksum")
    expect replicated("office") == replicated("hq")
  })
}

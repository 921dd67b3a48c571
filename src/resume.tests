// Tests that an interrupted rewind leaves a copy that doesn't open, and resumes from its own
// source.
import server/scenarios { power_loss, remove_file, run_command }
import ./scene {
  Files, Stage, contents, control_of, cut_short, diverge, expect_identical_for_good, exported,
  failure, files, flip_bit, half_rewound_refusal, interrupt, large_rows, link_for_one_page,
  lose_last_byte, pages_needed, play, replicated, rewind_office, run, run_with_failing_syncs,
  stop_after_the_log, stranded_rows,
}

with scenarios

test "each stage at which the tests interrupt a rewind is where its name says" {
  play(() => {
    diverge()
    (stage, is_half_rewound, last_record, needed) = each(
      (Stage.while_planning, false, 15, 5),
      (Stage.after_the_export, false, 15, 5),
      (Stage.before_the_log, true, 12, 5),
      (Stage.before_any_page, true, 12, 5),
      (Stage.after_one_page, true, 16, 4),
      (Stage.after_three_pages, true, 16, 2),
    )

    interrupt(stage)
    expect exported("out.csv").is_empty() == (stage is :while_planning)
    expect (run_command("show office").exit_code == 1) == is_half_rewound
    expect control_of("office").head.number == last_record and pages_needed() == needed
  })
}

test "a half-rewound copy refuses every other command" {
  play(() => {
    diverge()
    result = run_command("{rewind_office} {Stage.after_one_page.option}")
    expect result.exit_code == 3
    expect result.stderr
      == "rewind: the link dropped after 12,000 bytes. Run this again to resume\n"

    before = files("office")
    for command in [
      "show office",
      "edit office",
      "trim office --keep 0",
      "clone office depot",
      "run hq --from office --export hq.csv",
    ] {
      expect run_command(command, input: "set a 1") == half_rewound_refusal()
    }

    expect files("office") == before
    expect run(rewind_office).contains("office needs 4 of 7 pages.")
  })
}

// Checks an interrupted rewind, and then finishes it. `before` is office's files at the start.
fn check_and_resume(before: Files, rows_before: Str) {
  if files("office") != before { expect exported("out.csv") == stranded_rows }
  shown = run_command("show office")
  expect shown == half_rewound_refusal() or shown.exit_code == 0
  if shown.exit_code == 0 {
    expect (files("office") == before and shown.stdout == rows_before)
      or replicated("office") == replicated("hq")
  }

  _ = run(rewind_office)
  power_loss()
  expect replicated("office") == replicated("hq") and exported("out.csv") == stranded_rows
}

test "a rewind resumes wherever the link drops" {
  play(() => {
    diverge()
    (before, rows) = (files("office"), run("show office"))
    bytes = each(0, 200, 400, 1000, 4700, 5000, 9000, 17_000, 25_000)
    expect run_command("{rewind_office} --drop-after {bytes}").exit_code == 3
    check_and_resume(before, rows)
  })
}

test "a rewind resumes whichever write the simulated power cut tears" {
  play(() => {
    diverge()
    (before, rows) = (files("office"), run("show office"))
    writes = each(0..=13)
    result = run_command("{rewind_office} --cut-power-after {writes}")
    if writes == 13 {
      expect result.exit_code == 0  // So no write was left out.
    } else {
      expect result.exit_code == 3
      expect result.stderr == "rewind: office lost power. Run this again to resume\n"
    }

    check_and_resume(before, rows)
  })
}

test "a rewind resumes after a kill, a power loss or a failing disk at any file operation" {
  play(() => {
    diverge()
    (before, rows, source) = (files("office"), run("show office"), files("hq"))
    result = simulate(() => run_command(rewind_office))
    if result.exit_code == 0 { expect replicated("office") == replicated("hq") }
    if each(false, true) { power_loss() }
    check_and_resume(before, rows)
    expect files("hq") == source
  })
}

test "a link that only ever carries one page gets there in the end" {
  play(() => {
    diverge()
    var attempts = 1
    while run_command("{rewind_office} {link_for_one_page}").exit_code == 3 {
      attempts += 1
      expect attempts <= 7
    }

    expect replicated("office") == replicated("hq") and exported("out.csv") == stranded_rows
  })
}

test "on a larger database too, each try gets as many pages as the link carries" {
  play(() => {
    _ = run("create office")
    _ = run("edit office", large_rows(0, 300, "a"))
    _ = run("clone office hq")
    _ = run("edit office", large_rows(0, 300, "b"))
    expect pages_needed() == 149

    // That's enough for the questions and for requests of 1, 2 and 4 pages, but not for 8 more.
    for tries in 0..21 {
      expect run_command("{rewind_office} --drop-after 32000").exit_code == 3
      expect pages_needed() == 149 - 7 * (tries + 1)
    }

    _ = run("{rewind_office} --drop-after 32000")
    expect replicated("office") == replicated("hq") and exported("out.csv").size == 300
  })
}

test "a rewind resumes after the source has moved on" {
  play(() => {
    diverge()
    interrupt(each(Stage.before_any_page, :after_three_pages))
    _ = run("edit hq", large_rows(0, 20, "c"))
    _ = run(rewind_office)
    expect replicated("office") == replicated("hq") and exported("out.csv") == stranded_rows
  })
}

test "whatever fails, a rewind resumes after the source has trimmed the log that it needed" {
  play(() => {
    diverge()
    interrupt(:before_any_page)
    _ = run("edit hq", large_rows(13, 18, "c"))
    _ = run("trim hq --keep 1")
    expect run("compare office --from hq") == """
      office is half-rewound.
      The logs no longer meet, so the pages' checksums were compared.
      office needs 7 of 9 pages.

      """

    _ = simulate(() => run_command(rewind_office))
    _ = run(rewind_office)
    power_loss()
    expect replicated("office") == replicated("hq") and exported("out.csv") == stranded_rows
  })
}

test "a log that ends just where its source's starts is exported, and an earlier one isn't" {
  play(() => {
    _ = run("create office")
    for name in ["hq", "depot"] { _ = run("clone office {name}") }
    _ = run("edit hq", "set tents 12")
    interrupt(:before_any_page)
    expect contents("office/log") == contents("hq/log")

    // The size of depot's record decides where hq's log starts once it's rewound and trimmed.
    (value, is_exported) = each(("7", true), ("40", true), ("300", false))
    _ = run("edit depot", "set tents {value}")
    _ = run("run hq --from depot --export hq.csv")
    _ = run("trim hq --keep 0")
    _ = run(rewind_office)
    expect replicated("office") == replicated("hq") and exported("hq.csv") == ["insert|tents||12"]
    expect exported("out.csv").join("") == if is_exported { "insert|tents||12" } else { "" }
  })
}

test "a copy doesn't give up its log for a source's that's damaged" {
  play(() => {
    diverge()
    _ = stop_after_the_log()
    _ = run("edit hq", "set rice 9\nset rice 8")
    _ = run("trim hq --keep 1")
    flip_bit("hq/log", 20)
    before = files("office")
    expect run_command(rewind_office) == failure(4, "record 18 of hq's log is damaged")
    expect files("office") == before
  })
}

test "a page whose sync failed is fetched again, even if the logs no longer meet" {
  play(() => {
    diverge()
    _ = stop_after_the_log()
    syncs_before_a_page = 6
    expect run_with_failing_syncs(rewind_office, after: syncs_before_a_page).stderr
      .contains("office/pages")
    _ = run("edit hq", "set rice 9")
    _ = run("trim hq --keep 0")
    _ = run(rewind_office)
    power_loss()
    expect run("show office") == run("show hq")
  })
}

test "a rewind resumes after the copy has lost its pages, whatever else fails" {
  play(() => {
    diverge()
    interrupt(:after_one_page)
    if each(false, true) { remove_file("office/pages") } else { cut_short("office/pages", 5000) }

    expect run_command("show office") == half_rewound_refusal()

    _ = simulate(() => run_command(rewind_office))
    _ = run(rewind_office)
    power_loss()
    expect replicated("office") == replicated("hq") and exported("out.csv") == stranded_rows
  })
}

// What may happen while a rewind waits to be resumed.
type Mishap = nothing | source_edited | source_trimmed | log_lost | log_damaged | last_byte_lost

fn Mishap.happen(self) {
  match self {
    :nothing => {}
    :source_edited => _ = run("edit hq", "set rice 9")
    :source_trimmed => {
      _ = run("edit hq", "set rice 9")
      _ = run("trim hq --keep 0")
    }
    :log_lost => remove_file("office/log")
    :log_damaged => flip_bit("office/log", contents("office/log").size - 20)
    :last_byte_lost => lose_last_byte("office/pages")
  }
}

test "a rewind resumes after any sync has failed, whatever happens next" {
  play(() => {
    diverge()
    interrupt(:after_one_page)
    syncs = each(0..=20)
    _ = run_with_failing_syncs(rewind_office, after: syncs)
    if run_command("show office").exit_code != 0 {
      expect syncs < 20  // So no sync was left out.
      each(Mishap.all).happen()
      each(Mishap.nothing, :log_lost).happen()
      _ = run(rewind_office)
    }

    expect_identical_for_good()
  })
}

test "a half-rewound copy's export can already be reviewed, and a stranger can't finish it" {
  play(() => {
    expect run("create office") == "" and run("clone office hq") == ""
    edits = "\u{feff}set tents  7, sent to Azraq \r\n\r\nset tents 7, sent to Azraq\r\n"
      + "set soap 9\r\nset rice 40 sacks\r\ndelete soap\r\n"
    expect run("edit office", edits) == "Made 4 changes.\n"

    stopped = run_command("{rewind_office} {Stage.before_any_page.option}")
    expect stopped.exit_code == 3 and stopped.stderr.contains("dropped")
    expect stopped.stdout == """
      The last shared record is number 0. Since then:
        office has made 4 changes to 1 page
        hq has made 0 changes to 0 pages
      office needs 1 of 1 page.
      Exported 4 stranded changes to out.csv.

      """
    expect run_command("show office") == half_rewound_refusal()
    expect run("review hq out.csv").split_text("\r\n") == [
      "\u{feff}key,status,was,wanted,now,decision",
      "rice,clean,,40 sacks,,take",
      `tents,clean,,"7, sent to Azraq",,take`,
      "soap,done,,,,skip",
      "",
    ]

    expect run("create other") == ""
    expect run_command("run office --from other --export more.csv")
      == failure(1, "office and other have no shared history")
  })
}

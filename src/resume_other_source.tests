// Tests that a half-rewound copy only resumes from another source if it can export all that the
// source may lack. identity.tests has how it tells its own source from the others.
import server/scenarios { read_file, remove_file, run_command }
import ./scene {
  Stage, contents, control_of, cut_short, diverge, exported, failure, files, flip_bit, interrupt,
  large_rows, lose_last_byte, needs_first_source, play, replicated, rewind_office, run, small_rows,
  stop_after_the_log, stranded_rows,
}

with scenarios

test "resuming from another source strands more changes, which need their own export" {
  play(() => {
    diverge()
    _ = run("clone office depot")
    interrupt(:after_three_pages)
    expect run_command("run office --from depot --export out.csv").exit_code == 1
    _ = run("run office --from depot --export more.csv")
    expect replicated("office") == replicated("depot")
    expect exported("out.csv") == stranded_rows and exported("more.csv").size == 4
  })
}

test "resuming from a source that shares none of the log exports all of it" {
  play(() => {
    diverge()
    _ = run("clone office depot")
    _ = run("trim depot --keep 1")
    interrupt(:after_one_page)
    expect run("run office --from depot --export more.csv")
      .contains("Exported 16 changes that may be stranded to more.csv.")
    expect replicated("office") == replicated("depot") and exported("more.csv").size == 16
  })
}

test "a damaged record that another source would strand is refused, since it can't be exported" {
  play(() => {
    diverge()
    _ = run("clone office depot")
    if each(false, true) { _ = run("trim depot --keep 0") }  // Then the logs don't meet.
    flip_bit("office/log", stop_after_the_log() + 2100)
    before = files("office")
    way_on = "Resume its rewind from the copy that was at /here/hq. "
      + "If that's gone, clone depot into a new folder"
    expect run_command("run office --from depot --export more.csv")
      == failure(4, "record 14 of office's log is damaged. {way_on}")
    expect files("office") == before
    _ = run(rewind_office)
    expect replicated("office") == replicated("hq")
  })
}

// Leaves office half-rewound from hq. They share a change that depot doesn't have.
fn stop_with_a_change_that_depot_lacks(keep: Int = 9) {
  _ = run("create office")
  _ = run("clone office depot")
  _ = run("edit office", "set insulin 40")
  _ = run("clone office hq")
  _ = run("trim office --keep {keep}")
  _ = run("edit hq", "set tents 12")
  interrupt(:before_any_page)
}

test "a change that another source lacks is exported, however far that source has trimmed" {
  play(() => {
    stop_with_a_change_that_depot_lacks()
    _ = run("edit depot", large_rows(0, 1, "a"))
    _ = run("trim depot --keep 0")
    _ = run("run office --from depot --export more.csv")
    expect exported("more.csv") == ["insert|insulin||40", "insert|tents||12"]
    expect replicated("office") == replicated("depot")
  })
}

test "another source is refused if the log that it may strand is trimmed, cut short or gone" {
  play(() => {
    loss = each(0..3)
    stop_with_a_change_that_depot_lacks(keep: loss)
    if loss == 1 { cut_short("office/log", 60) }
    if loss == 2 { remove_file("office/log") }

    before = (contents("office/control"), contents("office/pages"))
    expect run_command("run office --from depot --export more.csv") == needs_first_source("depot")
    expect (contents("office/control"), contents("office/pages")) == before

    _ = run("run office --from ./hq/ --export out.csv")
    expect contents("office/pages") == contents("hq/pages")
  })
}

test "a copy that has lost its log resumes from another source that has all of its records" {
  play(() => {
    stop_with_a_change_that_depot_lacks()
    _ = run("clone hq standby")
    remove_file("office/log")
    expect run("run office --from standby --export more.csv").contains("Nothing more to")
    expect replicated("office") == replicated("standby")
  })
}

const from_spare = "run office --from spare --export b.csv"

fn expect_spare_refused() {
  before = (contents("office/control"), contents("office/pages"))
  expect run_command(from_spare) == needs_first_source("spare")
  expect (contents("office/control"), contents("office/pages")) == before
  expect read_file("b.csv") is none
}

// Leaves office half-rewound from hq. They share a row that spare never had.
fn stop_with_water() {
  _ = run("create office")
  _ = run("edit office", small_rows(500))
  _ = run("clone office spare")
  _ = run("edit office", "set water 500")
  _ = run("clone office hq")
  _ = run("edit hq", "set item-1 250 boxes")
  interrupt(:before_any_page)
}

test "another source is refused, however many tries it takes to fetch the lost log again" {
  play(() => {
    stop_with_water()
    if each(false, true) { remove_file("office/log") } else { lose_last_byte("office/log") }
    expect_spare_refused()
    interrupt(each(Stage.before_any_page, :before_the_log))

    // What hq does from here on was never in office's pages, so it needn't be fetched first.
    _ = run("edit hq", large_rows(0, each(0, 20), "a"))
    while control_of("office").head.number < 502 {
      expect_spare_refused()
      expect run_command("{rewind_office} --drop-after 6000").exit_code == 3  // after 4 KB of log
    }

    _ = run(from_spare)
    expect exported("b.csv")[0] == "insert|water||500"
    expect replicated("office") == replicated("spare")
  })
}

test "another source is refused though office needs no page, and its new log is empty" {
  play(() => {
    _ = run("create office")
    _ = run("clone office spare")
    tanks = List.filled_by(39, i => "tank {i + 1} has 500 litres").join(", ")
    expect run("edit office", "set water {tanks}\n") == "Made 1 change.\n"
    _ = run("clone office hq")
    interrupt(:before_the_log)
    cut_short("office/log", 0)

    // The link carries the questions, but not the one record.
    stopped = run_command("{rewind_office} --drop-after 700")
    expect stopped.exit_code == 3 and stopped.stderr.contains("dropped")
    expect stopped.stdout == """
      office is half-rewound.
      The logs no longer meet, so the pages' checksums were compared.
      office needs 0 of 1 page.
      Nothing more to export.

      """
    expect_spare_refused()
  })
}

test "a source that has all of the pages' changes is accepted before the log is fetched again" {
  play(() => {
    stop_with_water()
    _ = run("clone hq standby")
    _ = run("edit {each("hq", "standby")}", "set rice 9")
    lose_last_byte("office/log")
    interrupt(:before_any_page)
    expect run("run office --from standby --export b.csv").contains("Nothing more to export.")
    expect replicated("office") == replicated("standby")
  })
}

import server/scenarios { CommandResult, read_file, remove_file, run_command }
import ./scene {
  Stage, contents, cut_short, diverge, edit_without_settling, exported, failure, files, flip_bit,
  interrupt, large_rows, pages_needed, play, replicated, restore, rewind_office, run, small_rows,
}

with scenarios

fn rewind_within(max_pages: Str, options: Str = "") -> CommandResult {
  run_command("{rewind_office} --max-pages {max_pages} {options}")
}

fn expect_refusal(max_pages: Str, message: Str) {
  before = (files("office"), files("hq"))
  export = read_file("out.csv")
  comparison = run("compare office --from hq")
  expect rewind_within(max_pages) == CommandResult { ..failure(1, message), stdout: comparison }
  expect (files("office"), files("hq")) == before and read_file("out.csv") == export
}

test "a rewind is refused if it's over its limit, and goes ahead if it's just at it" {
  play(() => {
    _ = run("create office")
    _ = run("clone office hq")
    _ = run("edit office", "set rice 7\n")
    _ = run("edit hq", small_rows(5, "note", "x".repeat(1000)))
    comparison = """
      The last shared record is number 0. Since then:
        office has made 1 change to 1 page
        hq has made 5 changes to 3 pages
      office needs 3 of 3 pages.

      """
    expect run("compare office --from hq") == comparison
    expect_refusal("2", "office needs 3 pages, and --max-pages is 2")
    expect run("show office") == "rice 7\n"

    expect rewind_within("3", Stage.before_any_page.option) == CommandResult {
      ..failure(3, "the link dropped after 2,000 bytes. Run this again to resume"),
      stdout: "{comparison}Exported 1 stranded change to out.csv.\n",
    }
  })
}

test "a limit of 0 only lets through a rewind that needs no pages" {
  play(() => {
    _ = run("create office")
    _ = run("clone office hq")
    expect run("{rewind_office} --max-pages 0").contains("office needs 0 of 1 page.")
    _ = run("edit hq", "set tents 12")
    expect_refusal("0", "office needs 1 page, and --max-pages is 0")
  })
}

test "a refusal has commas in its thousands" {
  expect Problem.too_many_pages("office", 10_821, 10_000).explain()
    == (:refused, "office needs 10,821 pages, and --max-pages is 10,000")
}

test "the limit is any whole number from 0 up, and only run takes it" {
  play(() => {
    diverge()
    before = files("office")
    for wrong in ["-1", "1.5", "1e3", "1,000", "five", "9x", ""] {
      expect run_command("{rewind_office} --max-pages={wrong}")
        == failure(2, "--max-pages must be a whole number from 0 up (see --help)")
    }

    expect run_command("{rewind_office} --max-pages -1").exit_code == 2
    expect run_command("{rewind_office} --max-pages").exit_code == 2
    expect run_command("compare office --from hq --max-pages 9").exit_code == 2
    expect files("office") == before and read_file("out.csv") is none
    expect run("run --help").contains("--max-pages N")

    expect_refusal("004", "office needs 5 pages, and --max-pages is 4")
    expect rewind_within(each("5", "6", "4294967296", "18446744073709551616")).exit_code == 0
    expect replicated("office") == replicated("hq")
  })
}

test "the limit isn't remembered" {
  play(() => {
    diverge()
    expect_refusal("4", "office needs 5 pages, and --max-pages is 4")
    _ = run(rewind_office)
    _ = run("{rewind_office} --max-pages 0")
    _ = run("edit hq", large_rows(0, 20, "c"))
    _ = run(rewind_office)
    expect replicated("office") == replicated("hq")
  })
}

test "the same command finishes an interrupted rewind, however many pages it has come to need" {
  play(() => {
    diverge()
    stage = each(Stage.before_the_log, :before_any_page, :after_three_pages)
    interrupt(stage, "{rewind_office} --max-pages 5")
    _ = run("edit hq", large_rows(0, 40, "c"))
    if each(false, true) { _ = run("trim hq --keep 0") }  // Then the logs don't meet.
    expect run("{rewind_office} --max-pages 5").contains("office needs 20 of 20 pages.")
    expect replicated("office") == replicated("hq") and exported("out.csv").size == 3

    // Once it has finished, the next rewind is held to the limit again.
    _ = run("edit hq", large_rows(0, 40, "d"))
    expect_refusal("5", "office needs 19 pages, and --max-pages is 5")
  })
}

test "a half-rewound copy resumes under a lower limit, even from another source" {
  play(() => {
    diverge()
    _ = run("clone hq standby")
    interrupt(:before_any_page)
    _ = run("run office --from {each("hq", "standby")} --export out.csv --max-pages 0")
    expect replicated("office") == replicated("hq")
  })
}

test "a run that was interrupted before the copy was half-rewound doesn't lift the limit" {
  play(() => {
    diverge()
    interrupt(each(Stage.while_planning, :after_the_export), "{rewind_office} --max-pages 5")
    _ = run("edit hq", large_rows(0, 40, "c"))
    expect_refusal("5", "office needs 20 pages, and --max-pages is 5")
    _ = run("show office")
  })
}

// What may be wrong with office when its rewind begins.
type Condition = sound | page_damaged | pages_lost | edit_unsettled | log_damaged

// Makes the copies diverge, and returns how many pages `compare` says that office needs.
fn diverge_with(condition: Condition) -> Int {
  diverge()
  match condition {
    :sound => {}
    :page_damaged => flip_bit("office/pages", 4096 + 100)
    :pages_lost => cut_short("office/pages", 4096)
    :edit_unsettled => edit_without_settling("office", "set rice 1")
    :log_damaged => flip_bit("office/log", 100)
  }

  pages_needed()
}

test "whatever state a copy is in, and whatever fails, a refusal changes nothing" {
  play(() => {
    needed = diverge_with(each(Condition.all))
    expect_refusal("{needed - 1}", "office needs {needed} pages, and --max-pages is {needed - 1}")

    before = (files("office"), files("hq"))
    expect simulate(() => rewind_within("{needed - 1}")).exit_code != 0
    expect (files("office"), files("hq")) == before and read_file("out.csv") is none
  })
}

test "within its limit, a rewind prints, exports and sends just what it would without one" {
  play(() => {
    needed = diverge_with(each(Condition.all))
    fault = each("", Stage.after_one_page.option)
    backup = files("office")
    unlimited = run_command("{rewind_office} {fault}")
    expect unlimited.exit_code == if fault == "" { 0 } else { 3 }
    (rewound, export) = (files("office"), contents("out.csv"))

    restore("office", backup)
    remove_file("out.csv")
    expect rewind_within("{needed + each(0, 1)}", fault) == unlimited
    expect files("office") == rewound and contents("out.csv") == export
  })
}

// Tests a half-rewound copy whose log is spoiled, and whose rewind may be interrupted again.
import server/scenarios { read_file, remove_file, run_command }
import ./scene {
  Stage, bytes_sent, contents, control_of, cut_short, exported, flip_bit, interrupt, large_rows,
  lose_last_byte, needs_first_source, play, record_ends, replicated, rewind_office, run, small_rows,
}

with scenarios

const from_spare = "run office --from spare --export b.csv"

fn expect_spare_refused() {
  before = (contents("office/control"), contents("office/pages"))
  expect run_command(from_spare) == needs_first_source("spare")
  expect (contents("office/control"), contents("office/pages")) == before
  expect read_file("b.csv") is none
}

// Leaves office half-rewound from hq. They share a row that spare never had.
fn stop_with_water() {
  _ = run("create office")
  _ = run("edit office", small_rows(500))
  _ = run("clone office spare")
  _ = run("edit office", "set water 500")
  _ = run("clone office hq")
  _ = run("edit hq", "set item-1 250 boxes")
  interrupt(:before_any_page)
}

test "another source is refused, however many tries it takes to fetch the lost log again" {
  play(() => {
    stop_with_water()
    if each(false, true) { remove_file("office/log") } else { lose_last_byte("office/log") }
    expect_spare_refused()
    interrupt(each(Stage.before_any_page, :before_the_log))

    // What hq does from here on was never in office's pages, so it needn't be fetched first.
    _ = run("edit hq", large_rows(0, each(0, 20), "a"))
    while control_of("office").head.number < 502 {
      expect_spare_refused()
      expect run_command("{rewind_office} --drop-after 6000").exit_code == 3  // after 4 KB of log
    }

    _ = run(from_spare)
    expect exported("b.csv")[0] == "insert|water||500"
    expect replicated("office") == replicated("spare")
  })
}

test "another source is refused though office needs no page, and its new log is empty" {
  play(() => {
    _ = run("create office")
    _ = run("clone office spare")
    tanks = List.filled_by(39, i => "tank {i + 1} has 500 litres").join(", ")
    expect run("edit office", "set water {tanks}\n") == "Made 1 change.\n"
    _ = run("clone office hq")
    interrupt(:before_the_log)
    cut_short("office/log", 0)

    // The link carries the questions, but not the one record.
    stopped = run_command("{rewind_office} --drop-after 700")
    expect stopped.exit_code == 3 and stopped.stderr.contains("dropped")
    expect stopped.stdout == """
      office is half-rewound.
      The logs no longer meet, so the pages' checksums were compared.
      office needs 0 of 1 page.
      Nothing more to export.

      """
    expect_spare_refused()
  })
}

test "a source that has all of the pages' changes is accepted before the log is fetched again" {
  play(() => {
    stop_with_water()
    _ = run("clone hq standby")
    _ = run("edit {each("hq", "standby")}", "set rice 9")
    lose_last_byte("office/log")
    interrupt(:before_any_page)
    expect run("run office --from standby --export b.csv").contains("Nothing more to export.")
    expect replicated("office") == replicated("standby")
  })
}

test "a copy resumes from its own source, though that has dropped a record that's now damaged" {
  play(() => {
    _ = run("create hq")
    for disk in ["office", "spare"] { _ = run("clone hq {disk}") }
    _ = run("edit office", "set rice 7")
    _ = run("edit hq", "set tents 12")
    interrupt(:before_any_page)
    _ = run("run hq --from spare --export b.csv")
    flip_bit("office/log", 30)

    expect run("run office --from hq --export c.csv").contains("Nothing more to export.")
    expect replicated("office") == replicated("hq") and read_file("c.csv") is none
  })
}

test "each record that its source has dropped is still exported, if it can be read" {
  play(() => {
    // All three copies have records 1 and 2. office has 3 to 5 as well, and fetches 6 to 8.
    _ = run("create hq")
    for number in 1..=8 {
      _ = run("edit hq", "set row-{number} v")
      if number == 2 { _ = run("clone hq spare") }
      if number == 5 { _ = run("clone hq office") }
    }

    interrupt(:before_any_page)
    _ = run("run hq --from spare --export b.csv")
    ends = record_ends(contents("office/log"))
    damaged = [each(0..=5), each(0, 6, 7, 8)].filter(number => number > 0)
    for number in damaged { flip_bit("office/log", ends[number] - 11) }

    rows = [3, 4, 5, 6, 7, 8].filter(n => not damaged.has(n)).map(n => "insert|row-{n}||v")
    expect run(rewind_office).contains("Exported {rows.size} ") and exported("out.csv") == rows
    expect contents("office/pages") == contents("hq/pages")
    _ = run("clone office depot")
  })
}

test "a rewind that needs one page still does, after the link drops while its log is replaced" {
  play(() => {
    _ = run("create office")
    _ = run("edit office", small_rows(50_000))
    _ = run("clone office hq")
    _ = run("edit hq", "set tents 12")
    interrupt(:before_any_page)
    lose_last_byte("office/log")

    // The link carries every page's checksum, and then the start of the log.
    stopped = run_command("{rewind_office} --drop-after 20000")
    expect stopped.exit_code == 3 and stopped.stdout.contains("office needs 1 of 737 pages.")

    (change, needed) = each(("", 1), ("set item-1 250 boxes", 2))
    _ = run("edit hq", change)
    report = run(rewind_office)
    expect report.contains("office needs {needed} of 737 pages.")
    expect bytes_sent(report) < 3_200_000 and not report.contains("checksum")
    expect replicated("office") == replicated("hq")
  })
}

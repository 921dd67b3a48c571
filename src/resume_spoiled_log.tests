// Tests that a half-rewound copy resumes from its own source, whatever has happened to its log.
import server/scenarios { power_loss, read_file, remove_file, run_command, write_file }
import ./control { Control, HalfRewound }
import ./scene {
  bytes_sent, contents, control_of, cut_short, diverge, exported, files, flip_bit,
  half_rewound_refusal, interrupt, large_rows, link_for_one_page, lose_last_byte, play, record_ends,
  replicated, restore, rewind_office, run, small_rows, stop_after_the_log, stranded_rows,
}

with scenarios

test "a rewind resumes after the copy has lost its own log" {
  play(() => {
    diverge()
    interrupt(:after_one_page)
    match each(0..3) {
      0 => remove_file("office/log")
      1 => cut_short("office/log", 9000)
      else => flip_bit("office/log", 0)  // Now the file says that it starts too late.
    }

    expect run(rewind_office).contains("Nothing more to export.")
    expect replicated("office") == replicated("hq")
  })
}

test "a fetched record that's damaged before the rewind resumes is fetched again" {
  play(() => {
    diverge()
    start = stop_after_the_log()
    end = contents("office/log").size
    (at, last_intact) = each((start, 12), (start + 2100, 13), (end - 20, 15), (end - 1, 15))

    // A second interrupted run mustn't forget where the fetched log starts.
    expect run_command("{rewind_office} {link_for_one_page}").exit_code == 3
    flip_bit("office/log", at)
    if each(false, true) { _ = run("edit hq", "set rice 9") }
    expect run(rewind_office)
      .contains("office's log is damaged, so it needs hq's after record {last_intact}.")
    expect replicated("office") == replicated("hq") and exported("out.csv") == stranded_rows
    _ = run("clone office depot")
  })
}

test "a record is checked again after a later one has been fetched again" {
  play(() => {
    diverge()
    start = stop_after_the_log()
    flip_bit("office/log", start + 2100)
    expect run_command("{rewind_office} --drop-after 6000").exit_code == 3  // just after the log
    flip_bit("office/log", start + 50)
    expect run(rewind_office).contains("it needs hq's after record 12.")
    expect replicated("office") == replicated("hq")
  })
}

test "log from a second source is checked again from where that source parted" {
  play(() => {
    _ = run("create office")
    _ = run("edit office", "set soap 3")
    _ = run("clone office depot")
    _ = run("edit depot", "set rice 9\nset rice 8")
    _ = run("edit office", "set tents 12")
    _ = run("clone office hq")
    _ = run("edit hq", "set tents 40")
    interrupt(:before_any_page)

    from_depot = "run office --from depot --export more.csv"
    interrupt(:before_any_page, from_depot)
    flip_bit("office/log", 60)
    expect run(from_depot).contains("it needs depot's after record 1.")
    expect replicated("office") == replicated("depot")
  })
}

test "whatever fails, a damaged record is fetched again" {
  play(() => {
    diverge()
    flip_bit("office/log", stop_after_the_log() + 2100)
    _ = simulate(() => run_command(rewind_office))
    _ = run(rewind_office)
    power_loss()
    expect replicated("office") == replicated("hq") and exported("out.csv") == stranded_rows
  })
}

test "if the source has trimmed the damaged record, the copy takes the log that's left" {
  play(() => {
    diverge()
    _ = stop_after_the_log()
    flip_bit("office/log", contents("office/log").size - 20)
    _ = run("edit hq", "set rice 9\nset rice 8")
    _ = run("trim hq --keep {each(1, 2)}")
    _ = run(rewind_office)
    expect replicated("office") == replicated("hq") and exported("out.csv") == stranded_rows
  })
}

test "a log from an old backup doesn't pass for the one that was fetched" {
  play(() => {
    diverge()
    _ = run("edit office", large_rows(20, 25, "z"))
    backup = files("office")
    _ = stop_after_the_log()
    restore("office", backup, only: [:log])
    expect run(rewind_office).contains("it needs hq's after record 12.")
    expect replicated("office") == replicated("hq") and exported("out.csv").size == 8
  })
}

test "a copy that an older build left half-rewound has all of its log checked" {
  play(() => {
    diverge()
    _ = stop_after_the_log()
    saved = control_of("office")
    HalfRewound { source, stale, .. } = saved.half_rewound() else panic("the rewind was stopped")
    state = each(
      control.State.half_rewound_v1(stale),
      :half_rewound_v2(stale, saved.base),
      :half_rewound_v3(source, stale, saved.base),
    )
    write_file("office/control", control.encode(Control { ..saved, state }))
    expect run_command("show office") == half_rewound_refusal()
    flip_bit("office/log", 100)
    _ = run(rewind_office)
    expect replicated("office") == replicated("hq")
  })
}

test "a copy resumes from its own source, though that has dropped a record that's now damaged" {
  play(() => {
    _ = run("create hq")
    for disk in ["office", "spare"] { _ = run("clone hq {disk}") }
    _ = run("edit office", "set rice 7")
    _ = run("edit hq", "set tents 12")
    interrupt(:before_any_page)
    _ = run("run hq --from spare --export b.csv")
    flip_bit("office/log", 30)

    expect run("run office --from hq --export c.csv").contains("Nothing more to export.")
    expect replicated("office") == replicated("hq") and read_file("c.csv") is none
  })
}

test "each record that its source has dropped is still exported, if it can be read" {
  play(() => {
    // All three copies have records 1 and 2. office has 3 to 5 as well, and fetches 6 to 8.
    _ = run("create hq")
    for number in 1..=8 {
      _ = run("edit hq", "set row-{number} v")
      if number == 2 { _ = run("clone hq spare") }
      if number == 5 { _ = run("clone hq office") }
    }

    interrupt(:before_any_page)
    _ = run("run hq --from spare --export b.csv")
    ends = record_ends(contents("office/log"))
    damaged = [each(0..=5), each(0, 6, 7, 8)].filter(number => number > 0)
    for number in damaged { flip_bit("office/log", ends[number] - 11) }

    rows = [3, 4, 5, 6, 7, 8].filter(n => not damaged.has(n)).map(n => "insert|row-{n}||v")
    expect run(rewind_office).contains("Exported {rows.size} ") and exported("out.csv") == rows
    expect contents("office/pages") == contents("hq/pages")
    _ = run("clone office depot")
  })
}

test "a rewind that needs one page still does, after the link drops while its log is replaced" {
  play(() => {
    _ = run("create office")
    _ = run("edit office", small_rows(50_000))
    _ = run("clone office hq")
    _ = run("edit hq", "set tents 12")
    interrupt(:before_any_page)
    lose_last_byte("office/log")

    // The link carries every page's checksum, and then the start of the log.
    stopped = run_command("{rewind_office} --drop-after 20000")
    expect stopped.exit_code == 3 and stopped.stdout.contains("office needs 1 of 737 pages.")

    (change, needed) = each(("", 1), ("set item-1 250 boxes", 2))
    _ = run("edit hq", change)
    report = run(rewind_office)
    expect report.contains("office needs {needed} of 737 pages.")
    expect bytes_sent(report) < 3_200_000 and not report.contains("checksum")
    expect replicated("office") == replicated("hq")
  })
}

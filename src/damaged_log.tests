// Tests a rewind that begins with either copy's log damaged or lost. resume_spoiled_log.tests has
// what's different for a half-rewound copy.
import server/scenarios { remove_file, run_command }
import ./scene {
  contents, diverge, expect_rewind_refused, exported, failure, files, flip_bit, interrupt,
  lose_last_byte, play, record_ends, replicated, restore, rewind_office, run,
}

with scenarios

test "a log that's damaged, cut short or gone is refused" {
  play(() => {
    diverge()
    (disk, last_record) = each(("office", 15), ("hq", 16))
    at = contents("{disk}/log").size - 20
    flip_bit("{disk}/log", at)
    expect_rewind_refused(4, "record {last_record} of {disk}'s log is damaged")
    flip_bit("{disk}/log", at)  // It's intact again.

    missing = "missing log: {disk}'s log file is gone or cut short"
    lose_last_byte("{disk}/log")
    expect_rewind_refused(1, missing)
    remove_file("{disk}/log")
    expect run_command("compare office --from hq") == failure(1, missing)
  })
}

// Each record in such a log matches its hash, so only the control file can tell. If it passed, the
// source would seem to share office's change, which would be overwritten and never exported.
test "a source with another copy's log, of the same size, is refused" {
  play(() => {
    _ = run("create office")
    _ = run("clone office hq")
    _ = run("edit office", "set tents 12")
    _ = run("edit hq", "set tents 40")
    restore("hq", files("office"), only: [:log])

    damaged = "record 1 of hq's log is damaged"
    expect_rewind_refused(4, damaged)
    expect run_command("clone hq depot") == failure(4, damaged)
  })
}

test "a log file that has lost its start is refused" {
  play(() => {
    diverge()
    backup = files("office")
    _ = run("trim office --keep 2")
    restore("office", backup, only: [:control])
    expect_rewind_refused(1, "missing log: office's log file is gone or cut short")
  })
}

test "a log that has no records isn't missed" {
  play(() => {
    _ = run("create office")
    _ = run("clone office hq")
    _ = run("edit hq", "set tents 12")
    remove_file("office/log")
    _ = run(rewind_office)
    expect replicated("office") == replicated("hq")
  })
}

test "a copy whose log is damaged before the fork can be cloned once it's rewound" {
  play(() => {
    diverge()
    if each(true, false) { _ = run(rewind_office) }  // Then no search passes the damage.
    flip_bit("office/log", 100)
    _ = run(rewind_office)
    _ = run("clone office depot")
  })
}

test "damage to the copy's log is only refused if it hides a stranded change, and is never kept" {
  play(() => {
    diverge()
    is_resumed = each(false, true)
    if is_resumed { interrupt(:after_one_page) }

    // These are in a record's size, its value, its second size and its hash.
    (number, ends) = (each(1..=15), record_ends(contents("office/log")))
    (start, end) = (ends[number - 1], ends[number])
    at = each(start, end - 11, end - 10, end - 1)
    flip_bit("office/log", at)

    // A record can't be checked without the hash before it, unless the control file has that.
    last_spoiled = if at == end - 1 and not (is_resumed and number == 12) {
      number + 1
    } else {
      number
    }

    before = files("office")
    result = run_command(rewind_office)
    if last_spoiled > 12 and not is_resumed {
      expect result == failure(4, "record {min(last_spoiled, 15)} of office's log is damaged")
      expect files("office") == before
      return
    }

    expect result.exit_code == 0 and exported("out.csv").size == 3
    dropped = if number <= 12 { last_spoiled } else { 0 }
    expect result.stdout.contains("only keeps what's after record {dropped}.") == (dropped > 0)
    _ = run("clone office depot")
    _ = run("trim hq --keep {16 - dropped}")
    expect replicated("depot") == replicated("hq")
  })
}

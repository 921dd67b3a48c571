// Tries every combination of some faults. Whatever they are, a copy that's been called identical
// has to be so, and has to stay so when the power is lost.
import server/scenarios { remove_file, run_command }
import ./scene {
  contents, cut_short, diverge, expect_identical_for_good, exported, failure, files, flip_bit,
  interrupt, large_rows, lose_last_byte, play, record_ends, replicated, rewind_office, run,
  run_with_failing_syncs, syncs_to_commit_an_edit,
}

with scenarios

// What may happen while a rewind waits to be resumed.
type Mishap = nothing | source_edited | source_trimmed | log_lost | log_damaged | last_byte_lost

fn Mishap.happen(self) {
  match self {
    :nothing => {}
    :source_edited => _ = run("edit hq", "set rice 9")
    :source_trimmed => {
      _ = run("edit hq", "set rice 9")
      _ = run("trim hq --keep 0")
    }
    :log_lost => remove_file("office/log")
    :log_damaged => flip_bit("office/log", contents("office/log").size - 20)
    :last_byte_lost => lose_last_byte("office/pages")
  }
}

test "a rewind resumes after any sync has failed, whatever happens next" {
  play(() => {
    diverge()
    interrupt(:after_one_page)
    syncs = each(0..=20)
    _ = run_with_failing_syncs(rewind_office, after: syncs)
    if run_command("show office").exit_code != 0 {
      expect syncs < 20  // So no sync was left out.
      each(Mishap.all).happen()
      each(Mishap.nothing, :log_lost).happen()
      _ = run(rewind_office)
    }

    expect_identical_for_good()
  })
}

test "a page that only its checksum gives away is fetched for good, whichever sync fails" {
  play(() => {
    diverge()
    flip_bit("office/pages", 4096 + 100)
    syncs = each(0..=36)
    result = run_with_failing_syncs(rewind_office, after: syncs)
    expect result.exit_code == 0 or (result.exit_code == 4 and syncs < 36)
    _ = run(rewind_office)
    expect_identical_for_good()
  })
}

test "lost pages come back for good, wherever an edit stopped and whichever sync fails" {
  play(() => {
    diverge()
    (pages_left, is_lost_first) = (each(1, 3, 5), each(false, true))
    if is_lost_first { cut_short("office/pages", pages_left * 4096) }

    // This splits page 2, so it adds one at the end. It's left unsettled, or else it finishes.
    lines = large_rows(0, 3, "z").replace("item", "a")
    _ = run_with_failing_syncs(
      "edit office",
      after: each(syncs_to_commit_an_edit, 99),
      input: lines,
    )
    if not is_lost_first { cut_short("office/pages", pages_left * 4096) }

    syncs = each(0..=32)
    result = run_with_failing_syncs(rewind_office, after: syncs)
    expect result.exit_code == 0 or (result.exit_code == 4 and syncs < 32)
    _ = run(rewind_office)
    expect_identical_for_good()
  })
}

test "damage to the copy's log is only refused if it hides a stranded change, and is never kept" {
  play(() => {
    diverge()
    is_resumed = each(false, true)
    if is_resumed { interrupt(:after_one_page) }

    // These are in a record's size, its value, its second size and its hash.
    (number, ends) = (each(1..=15), record_ends(contents("office/log")))
    (start, end) = (ends[number - 1], ends[number])
    at = each(start, end - 11, end - 10, end - 1)
    flip_bit("office/log", at)

    // A record can't be checked without the hash before it, unless the control file has that.
    last_spoiled = if at == end - 1 and not (is_resumed and number == 12) {
      number + 1
    } else {
      number
    }

    before = files("office")
    result = run_command(rewind_office)
    if last_spoiled > 12 and not is_resumed {
      expect result == failure(4, "record {min(last_spoiled, 15)} of office's log is damaged")
      expect files("office") == before
      return
    }

    expect result.exit_code == 0 and exported("out.csv").size == 3
    dropped = if number <= 12 { last_spoiled } else { 0 }
    expect result.stdout.contains("only keeps what's after record {dropped}.") == (dropped > 0)
    _ = run("clone office depot")
    _ = run("trim hq --keep {16 - dropped}")
    expect replicated("depot") == replicated("hq")
  })
}

// Tries every combination of some faults. Whatever they are, a copy that's been called identical
// has to be so, and has to stay so when the power is lost.
import server/scenarios { remove_file, run_command }
import ./scene {
  contents, diverge, expect_identical_for_good, flip_bit, interrupt, lose_last_byte, play,
  rewind_office, run, run_with_failing_syncs,
}

with scenarios

// What may happen while a rewind waits to be resumed.
type Mishap = nothing | source_edited | source_trimmed | log_lost | log_damaged | last_byte_lost

fn Mishap.happen(self) {
  match self {
    :nothing => {}
    :source_edited => _ = run("edit hq", "set rice 9")
    :source_trimmed => {
      _ = run("edit hq", "set rice 9")
      _ = run("trim hq --keep 0")
    }
    :log_lost => remove_file("office/log")
    :log_damaged => flip_bit("office/log", contents("office/log").size - 20)
    :last_byte_lost => lose_last_byte("office/pages")
  }
}

test "a rewind resumes after any sync has failed, whatever happens next" {
  play(() => {
    diverge()
    interrupt(:after_one_page)
    syncs = each(0..=20)
    _ = run_with_failing_syncs(rewind_office, after: syncs)
    if run_command("show office").exit_code != 0 {
      expect syncs < 20  // So no sync was left out.
      each(Mishap.all).happen()
      each(Mishap.nothing, :log_lost).happen()
      _ = run(rewind_office)
    }

    expect_identical_for_good()
  })
}

// Puts another copy in the place of one that a command is using.
import sim
import server/scenarios { run_command }
import ./scene { diverge, exported, files, play, rename, replicated, run }

with scenarios

const rewind_office = "run office --from hq --export out.csv"

// Makes office and hq, and a third copy with a row of its own.
fn make_copies() {
  diverge()
  _ = run("clone hq newcomer")
  _ = run("edit newcomer", "set water 500")
}

test "a stalled rewind finishes on the copy that was moved aside, and the new one keeps its row" {
  play(() => {
    make_copies()
    newcomer = files("newcomer")
    (result, moved) = sim.pause_at_file_operation(
      100,
      1m,
      () => run_command(rewind_office),
      _ => {
        rename("office", "old")
        rename("newcomer", "office")
      },
    )

    expect moved is not none and files("office") == newcomer
    expect result.exit_code == 0 and replicated("old") == replicated("hq")
    _ = run("run office --from hq --export more.csv")
    expect exported("more.csv") == ["insert|water||500"]
  })
}

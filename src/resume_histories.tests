// Draws histories in which office's rewinds keep being interrupted, its log is spoiled in between,
// and its two sources move on. Each row is set once, under a key of its own, so the bytes of the
// pages say which changes a copy holds, with no help from its log.
import random
import server/scenarios { read_file_bytes, remove_file, run_command, write_file }
import ./scene {
  contents, control_of, count_needed, exported, files, flip_bit, large_rows, pages_needed, play,
  restore, run,
}

with scenarios

const sources: List<Text> = ["hq", "spare"]

type History {
  rng: random.Rng,
  step: Int = 0,
  unexported: List<Text> = [],  // the keys that aren't in any export
  own_source: Text? = none,     // while office is half-rewound
}

fn History.any_source(edit self) -> Text { sources[@rng.below(2)] }

// A row that's deleted again may leave its page just as it was.
fn History.add_row(edit self, disk: Str) {
  key = "row-{@rng.below(10)}-{@step}."
  undo = if @rng.chance(0.3) { "delete {key}" } else { "" }
  _ = run("edit {disk}", "set {key} {"v".repeat(@rng.between(1, 1000))}\n{undo}")
  @unexported.push(key)
}

fn History.note_export(edit self) {
  rows = exported("{@step}.csv")
  @unexported.retain(key => not rows.any(row => row.contains(key)))
}

fn History.change_a_source(edit self) {
  at = @rng.below(2)
  match @rng.below(8) {
    0 => _ = run("trim {sources[at]} --keep {@rng.below(6)}")
    1 | 2 => {
      _ = run_command("run {sources[at]} --from {sources[1 - at]} --export {@step}.csv")
      @note_export()
    }
    else => @add_row(sources[at])
  }
}

fn History.spoil_log(edit self) {
  log = read_file_bytes("office/log") else []
  match @rng.below(6) {
    0 if log.size > 0 => remove_file("office/log")
    1 => restore("office", files(@any_source()), only: [:log])
    2..=4 if log.size > 0 => {
      flip_bit("office/log", log.size - 1 - @rng.below(@rng.below(log.size) + 1))
    }
    else => write_file("office/log", log[..@rng.below(log.size + 1)])
  }
}

fn History.try_rewind(edit self) {
  source = @any_source()
  (control, pages) = (control_of("office"), contents("office/pages"))
  fault = match @rng.below(7) {
    0 => ""
    1..=3 => "--drop-after {@rng.below(16_000)}"
    else => "--cut-power-after {@rng.below(8)}"
  }

  compared = run_command("compare office --from {source}")
  result = run_command("run office --from {source} --export {@step}.csv {fault}")
  @note_export()

  // Nothing but an interruption stops a resume from its own source.
  if @own_source == source and (fault == "" or result.exit_code != 3) {
    expect result.stderr == "" and result.exit_code == 0
  }

  if result.exit_code != 0 and control_of("office") == control { return }

  // No source is accepted that lacks a row of office's, until that's been exported.
  source_pages = contents("{source}/pages")
  expect @unexported.filter(key => pages.contains(key) and not source_pages.contains(key)) == []
  if result.exit_code == 0 { expect contents("office/pages") == source_pages }

  // An interruption adds nothing to the pages that are needed.
  expect pages_needed(source) <= count_needed(compared.stdout)
  @own_source = if result.exit_code == 0 { none } else { source }
}

test "whatever happens to a half-rewound copy's log, its rewinds keep their promises" {
  set_time_limit(300s)
  play(() => {
    _ = run("create office")
    _ = run("edit office", large_rows(0, 6, "a"))
    for source in sources { _ = run("clone office {source}") }
    var history = History { rng: random.new(each(0..300)) }
    for step in 0..50 {
      history.step = step
      match history.rng.below(10) {
        0..=3 => history.try_rewind()
        4 | 5 if history.own_source is not none => history.spoil_log()
        4 => history.add_row("office")
        5 => _ = run("trim office --keep {history.rng.below(12)}")
        else => history.change_a_source()
      }
    }
  })
}

// Tests how a half-rewound copy tells its source from any other copy.
import server/scenarios { run_command }
import ./scene { contents, exported, play, rename, replicated, run }

with scenarios

// Makes three copies. office and hq share a change that spare never had.
fn make_copies() {
  _ = run("create office")
  _ = run("clone office spare")
  _ = run("edit office", "set water 500")
  _ = run("clone office hq")
  _ = run("edit office", "set rice 7")
  _ = run("edit hq", "set tents 12")
}

fn stop_rewind() {
  expect run_command("run office --from hq --export one.csv --drop-after 2000").exit_code == 3
  expect exported("one.csv") == ["insert|rice||7"]
}

// Leaves a copy with a log that starts well after office's ends.
fn trim_far_ahead(disk: Str) {
  _ = run("edit {disk}", List.filled_by(50, i => "set soap {i}\n").join(""))
  _ = run("trim {disk} --keep 0")
}

test "another copy isn't trusted because it has taken the source's place" {
  play(() => {
    make_copies()
    trim_far_ahead("spare")
    stop_rewind()
    rename("hq", "lost")
    rename("spare", "hq")
    expect run("run office --from hq --export two.csv")
      .contains("Exported 2 changes that may be stranded to two.csv.")
    expect exported("two.csv") == ["insert|water||500", "insert|tents||12"]
    expect replicated("office") == replicated("hq")
  })
}

test "a trimmed copy resumes from its source after that has been edited, trimmed and renamed" {
  play(() => {
    make_copies()
    _ = run("trim office --keep 1")
    stop_rewind()
    trim_far_ahead("hq")
    rename("hq", "geneva")
    expect run("run office --from geneva --export two.csv").contains("Nothing more to export.")
    expect replicated("office") == replicated("geneva")
  })
}

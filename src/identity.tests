// Tests how a half-rewound copy tells its source from any other copy.
import bitset { BitSet }
import server/scenarios { read_file, run_command, write_file }
import ./control { Control }
import ./scene {
  Stage, control_of, exported, files, interrupt, needs_first_source, play, rename, replicated,
  restore, rewind_office, run,
}

with scenarios

// Makes three copies. office and hq share a change that spare never had.
fn make_copies() {
  _ = run("create office")
  _ = run("clone office spare")
  _ = run("edit office", "set water 500")
  _ = run("clone office hq")
  _ = run("edit office", "set rice 7")
  _ = run("edit hq", "set tents 12")
}

fn stop_rewind() {
  interrupt(:before_any_page)
  expect exported("out.csv") == ["insert|rice||7"]
}

// Leaves a copy with a log that starts well after office's ends.
fn trim_far_ahead(disk: Str) {
  _ = run("edit {disk}", List.filled_by(50, i => "set soap {i}\n").join(""))
  _ = run("trim {disk} --keep 0")
}

test "another copy isn't trusted because it has taken the source's place" {
  play(() => {
    make_copies()
    trim_far_ahead("spare")
    stop_rewind()
    rename("hq", "lost")
    rename("spare", "hq")
    expect run("run office --from hq --export more.csv")
      .contains("Exported 2 changes that may be stranded to more.csv.")
    expect exported("more.csv") == ["insert|water||500", "insert|tents||12"]
    expect replicated("office") == replicated("hq")
  })
}

test "a trimmed copy resumes from its source after that has been edited, trimmed and renamed" {
  play(() => {
    make_copies()
    _ = run("trim office --keep 1")
    stop_rewind()
    trim_far_ahead("hq")
    rename("hq", "geneva")
    expect run("run office --from geneva --export more.csv").contains("Nothing more to export.")
    expect replicated("office") == replicated("geneva")
  })
}

test "a refusal says how to go on, wherever the other source is" {
  play(() => {
    _ = run("create office")
    _ = run("clone office spare")
    expect run("edit office", "set water 500\n") == "Made 1 change.\n"
    expect run("trim office --keep 0") == "Dropped 1 record.\n"
    _ = run("clone office hq")
    _ = run("edit office", "set rice 7\n")
    stopped = run_command("{rewind_office} {Stage.before_any_page.option}")
    expect stopped.exit_code == 3 and stopped.stderr.contains("dropped")
    expect stopped.stdout == """
      The last shared record is number 1. Since then:
        office has made 1 change to 1 page
        hq has made 0 changes to 0 pages
      office needs 1 of 1 page.
      Exported 1 stranded change to out.csv.

      """

    other = each("spare", "hq")
    rename("hq", "lost")
    if other == "hq" { rename("spare", "hq") }
    before = (files("office"), files(other))
    expect run_command("compare office --from {other}") == needs_first_source(other)
    expect run_command("run office --from {other} --export more.csv") == needs_first_source(other)
    expect (files("office"), files(other)) == before and read_file("more.csv") is none
    _ = run("clone {other} new-office")
  })
}

test "a folder that's duplicated by hand counts as the same source" {
  play(() => {
    make_copies()
    stop_rewind()
    trim_far_ahead("hq")
    restore("twin", files("hq"))
    expect run("run office --from twin --export more.csv").contains("Nothing more to export.")
  })
}

test "an older build's source is known by its path, and no new copy passes for it" {
  play(() => {
    make_copies()
    for disk in ["office", "hq"] {
      write_file("{disk}/control", control.encode(Control { ..control_of(disk), copy_id: none }))
    }

    _ = run("trim office --keep 1")
    stop_rewind()
    trim_far_ahead("hq")
    rename("hq", "geneva")
    _ = run("clone geneva hq")
    for other in ["geneva", "hq"] {
      expect run_command("run office --from {other} --export more.csv") == needs_first_source(other)
    }

    rename("hq", "lost")
    rename("geneva", "hq")
    expect run("run office --from hq --export more.csv").contains("Nothing more to export.")
    expect files("office") == files("hq")
  })
}

test "if an older build saved no source, only an older build's copy is taken for it" {
  play(() => {
    make_copies()
    write_file("hq/control", control.encode(Control { ..control_of("hq"), copy_id: none }))
    _ = run("trim office --keep 1")
    stop_rewind()
    older = Control {
      ..control_of("office"),
      state: :half_rewound_v1(BitSet.of([0])),
      copy_id: none,
    }

    write_file("office/control", control.encode(older))
    for disk in ["hq", "spare"] { trim_far_ahead(disk) }

    expect run_command("run office --from spare --export more.csv")
      == needs_first_source("spare", first: "its own source")
    expect run("run office --from hq --export more.csv").contains("Nothing more to export.")
    expect files("office") == files("hq")
  })
}

// Tests the commands that make and use a database.
import server/scenarios {
  check_all_or_nothing, check_concurrent, run_command, start_command, write_file,
}
import ./scene {
  Stage, contents, control_of, failure, files, flip_bit, large_rows, play, replicated, restore, run,
}

with scenarios

test "rows can be set, deleted and shown" {
  play(() => {
    expect run("create office") == ""
    expect run("edit office", "set tents 12\nset rice 40 sacks\n") == "Made 2 changes.\n"
    write_file("edits", "delete tents\n")
    expect run("edit office edits") == "Made 1 change.\n"
    expect run("show office") == "rice 40 sacks\n"
  })
}

test "each mistake has its message and exit code" {
  play(() => {
    _ = run("create office")
    expect run_command("create office") == failure(1, "office isn't empty")
    expect run_command("show depot") == failure(1, "depot isn't a database")
    expect run_command("edit office", input: "set a 1\ndelete b\n")
      == failure(1, "line 2: there's no such row, so no edit was made")
    expect run_command("edit office nothing") == failure(4, "nothing: no such file or folder")
    expect run_command("show").exit_code == 2

    write_file("office/control", "scribble")
    expect run_command("show office") == failure(4, "office's control file is damaged")
  })
}

test "whatever fails, an edit is made completely or not at all" {
  play(() => {
    _ = run("create office")
    _ = run("edit office", large_rows(0, 3, "a"))
    check_all_or_nothing(
      "edit office",
      input: large_rows(2, 6, "b"),
      reads: ["show office"],
      ignored_files: ["office/control", "office/log"],  // They have the time of the edit in them.
    )
  })
}

test "two commands at once act as if one ran after the other" {
  play(() => {
    _ = run("create office")
    check_concurrent(
      each("edit office", "show office"),
      "edit office",
      reads: ["show office"],
      busy: ["in use"],
      first_input: "set a 1\nset b 1",
      second_input: "set b 2\nset c 2",
    )
  })
}

test "a reader that goes away ends the tool with 141" {
  play(() => {
    _ = run("create office")
    _ = run("edit office", "set a 1")
    process = start_command("show office")
    process.close_output()
    expect process.wait_for_exit(1m) == 141
  })
}

test "a clone is identical, and then goes its own way" {
  play(() => {
    _ = run("create office")
    _ = run("edit office", large_rows(0, 9, "a"))
    expect run("clone office hq") == "" and replicated("hq") == replicated("office")
    expect run_command("clone office hq") == failure(1, "hq isn't empty")

    _ = run("edit hq", "set tents 12")
    expect run("show hq") == run("show office") + "tents 12\n"
  })
}

test "each copy has its own id, which no command changes" {
  play(() => {
    for command in ["create office", "create other", "clone office hq", "clone office depot"] {
      _ = run(command)
    }

    disks: List<Text> = ["office", "other", "hq", "depot"]
    ids = disks.filter_map(disk => control_of(disk).copy_id)
    expect Set.of(ids).size == 4

    for (command, exit_code) in [
      ("edit office", 0),
      ("run hq --from office --export out.csv {Stage.before_any_page.option}", 3),
      ("run hq --from office --export out.csv", 0),
      ("trim office --keep 0", 0),
    ] {
      expect run_command(command, input: "set tents 12").exit_code == exit_code
      expect disks.filter_map(disk => control_of(disk).copy_id) == ids
    }
  })
}

test "a damaged copy isn't cloned" {
  play(() => {
    _ = run("create office")
    backup = files("office")
    _ = run("edit office", "set a 1\nset b 2")

    flip_bit("office/log", 60)
    expect run_command("clone office hq") == failure(4, "record 2 of office's log is damaged")
    flip_bit("office/pages", 60)
    expect run_command("clone office hq") == failure(4, "page 0 of office is damaged")
    restore("office", backup, only: [:pages])
    expect run_command("clone office hq")
      == failure(4, "office's pages aren't the ones that its log describes")
  })
}

// This log is longer than one read, and each of its records takes 1,042 bytes or a few more.
test "trimming keeps the newest records, and all the rows" {
  play(() => {
    _ = run("create office")
    _ = run("edit office", large_rows(0, 300, "a"))
    (rows, whole_log) = (run("show office"), contents("office/log"))
    expect run("trim office --keep 301") == "Dropped 0 records.\n"
    expect contents("office/log") == whole_log
    expect run("trim office --keep 299") == "Dropped 1 record.\n"
    expect contents("office/log")[8..] == whole_log[8 + 1042..]
    expect run("trim office --keep 0") == "Dropped 299 records.\n"
    expect contents("office/log").size == 8

    _ = run("edit office", "set tents 12")
    _ = run("clone office hq")
    expect run("show hq") == rows + "tents 12\n" and replicated("hq") == replicated("office")
  })
}

test "whatever fails, a trim leaves a log that reads back" {
  play(() => {
    _ = run("create office")
    _ = run("edit office", large_rows(0, 6, "a"))
    _ = simulate(() => run_command("trim office --keep 2"))
    _ = run("clone office hq")
    _ = run("trim office --keep 2")
    _ = run("trim hq --keep 2")
    expect replicated("hq") == replicated("office")
  })
}

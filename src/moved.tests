// Puts another copy in the place of one that a command is using.
import io
import sim
import server/scenarios { CommandResult, read_file_bytes, run_command, write_file }
import ./scene {
  Files, diverge, exported, files, play, rename, replicated, restore, rewind_office, run,
}

with scenarios

// Makes office and hq, and a third copy with a row of its own.
fn make_copies() {
  diverge()
  _ = run("clone hq newcomer")
  _ = run("edit newcomer", "set water 500")
}

test "a stalled rewind finishes on the copy that was moved aside, and the new one keeps its row" {
  play(() => {
    make_copies()
    newcomer = files("newcomer")
    (result, moved) = sim.pause_at_file_operation(
      100,
      1m,
      () => run_command(rewind_office),
      _ => {
        rename("office", "old")
        rename("newcomer", "office")
      },
    )

    expect moved is not none and files("office") == newcomer
    expect result.exit_code == 0 and replicated("old") == replicated("hq")
    _ = run("run office --from hq --export more.csv")
    expect exported("more.csv") == ["insert|water||500"]
  })
}

const copies: List<Text> = ["office", "hq", "newcomer"]
const folders: List<Text> = ["office", "hq", "newcomer", "depot", "old"]

fn remove(path: Str) {
  io.remove_tree("./{path}") catch e { panic("{e}") }
}

fn start_again(backups: Map<Text, Files>) {
  for path in folders + ["out.csv"] { remove(path) }
  for disk, backup in backups { restore(disk, backup) }
  io.make_folders("depot") catch e { panic("{e}") }
}

type Swap = moved_aside | moved_and_replaced | deleted_and_replaced

fn Swap.happen(self, disk: Str) {
  if self is :deleted_and_replaced { remove(disk) } else { rename(disk, "old") }
  if self is not :moved_aside { rename("newcomer", disk) }
}

// What a command has printed and done. A log or a control file may have random bytes in it.
data Outcome {
  result: CommandResult,
  export: List<Text>,
  pages: List<List<u8>?>,
  sizes: List<Int?>,
}

fn outcome(take result: CommandResult) -> Outcome {
  Outcome {
    result,
    export: exported("out.csv"),
    pages: folders.map(disk => read_file_bytes("{disk}/pages")),
    sizes: folders.map(disk => read_file_bytes("{disk}/log").map(log => Int(log.size))),
  }
}

test "whenever a copy is swapped, a command acts as if that came before it or after it, or stops" {
  set_time_limit(120s)
  play(() => {
    (command, disk) = each(
      ("create depot", "depot"),
      ("edit office", "office"),
      ("show office", "office"),
      ("clone office depot", "office"),
      ("clone office depot", "depot"),
      ("trim office --keep 2", "office"),
      ("review office a.csv", "office"),
      ("replay office sheet.csv", "office"),
      ("compare office --from hq", "office"),
      ("compare office --from hq", "hq"),
      (rewind_office, "office"),
      (rewind_office, "hq"),
    )

    swap = each(Swap.all)
    make_copies()
    write_file("sheet.csv", "key,wanted,now,decision\nsoap,1,,take\n")
    write_file("a.csv", "record,key,before,after\n1,water,,1\n")
    backups = Map.of(copies, name => (copy name, files(name)))

    start_again(backups)
    swap.happen(disk)
    swapped_first = outcome(run_command(command, input: "set soap 1"))
    start_again(backups)
    finished = run_command(command, input: "set soap 1")
    swap.happen(disk)
    swapped_last = outcome(finished)

    var is_open = false
    for operation in 1..Int.max_value() {
      start_again(backups)
      (result, swapped) = sim.pause_at_file_operation(
        operation,
        1m,
        () => run_command(command, input: "set soap 1"),
        _ => swap.happen(disk),
      )

      if swapped is none { break }
      if not is_open and outcome(result) == swapped_first { continue }

      is_open = true
      if result.exit_code != 3 { expect outcome(result) == swapped_last }
      expect files(if swap is :moved_aside { "newcomer" } else { disk }) == backups["newcomer"]
    }

    expect is_open
  })
}

test "a stalled rewind stops if another copy's files are put in its folder" {
  play(() => {
    make_copies()
    (disk, newcomer) = (each("office", "hq"), files("newcomer"))
    (result, _) = sim.pause_at_file_operation(
      100,
      1m,
      () => run_command(rewind_office),
      _ => restore(disk, newcomer),
    )

    expect result.exit_code == 3 and files(disk) == newcomer
    expect result.stderr == "rewind: {disk} was moved, replaced or deleted while it was in use\n"
  })
}

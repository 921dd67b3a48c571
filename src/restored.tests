// Tests the commands that build on a copy's rows, when only some of its files have been restored.
import random
import server/scenarios { run_command, write_file }
import ./scene {
  Files, cut_short, failure, files, flip_bit, large_rows, play, restore, run, small_rows,
}

with scenarios

const wrong_pages = "office's pages aren't the ones that its log describes"

test "a copy with an older control file isn't changed, and its rows can still be shown" {
  play(() => {
    _ = run("create office")
    _ = run("edit office", small_rows(500))
    backup = files("office")
    _ = run("edit office", small_rows(200, "water", "500 litres in Azraq"))
    restore("office", backup, only: [:control])
    write_file("sheet.csv", "key,wanted,now,decision\nblankets,20,,take\n")

    before = files("office")
    command = each("edit office", "replay office sheet.csv", "trim office --keep 500")
    expect run_command(command, input: small_rows(200, "blanket", "20 bales in Zaatari"))
      == failure(4, wrong_pages)
    expect files("office") == before
    expect run_command("show office").stdout.starts_with("item-1 100 boxes in Amman\n")
  })
}

test "a review of older pages doesn't call a conflict clean" {
  play(() => {
    _ = run("create office")
    _ = run("edit office", "set item-90 100 boxes")
    backup = files("office")
    _ = run("edit office", "set item-90 5 left")
    restore("office", backup, only: [:pages])
    write_file("a.csv", "record,key,before,after\n2,item-90,100 boxes,\n")
    expect run_command("review office a.csv") == failure(4, wrong_pages)
  })
}

test "a copy with another database's pages isn't edited" {
  play(() => {
    for disk in ["office", "other"] { _ = run("create {disk}") }
    _ = run("edit other", "set rice 1350")
    restore("office", files("other"), only: [:pages])
    expect run_command("edit office", input: "set tents 12\n") == failure(4, wrong_pages)
    expect run("show office") == "rice 1350\n"
  })
}

const commands: List<Text> = [
  "edit office",
  "replay office sheet.csv",
  "trim office --keep 0",
  "review office a.csv",
]

// Each of the commands is then about a row that belongs on the first leaf.
fn run_on_first_leaf(command: Str) -> scenarios.CommandResult {
  write_file("sheet.csv", "key,wanted,now,decision\na,1,,take\n")
  write_file("a.csv", "record,key,before,after\n1,a,,1\n")
  run_command(command, input: "set a 1")
}

// A backup's pages may be as many as its control file counts, or more or fewer.
test "any mix of backups is refused untouched, just if the pages aren't the control file's" {
  play(() => {
    var rng = random.new(each(0..200)), backups = List<Files>()
    _ = run("create office")
    for fill in ["a", "b", "c"] {
      first = rng.below(8)
      _ = run("edit office", large_rows(first, first + rng.between(1, 5), fill))
      backups.push(files("office"))
    }

    (control, pages) = (rng.below(3), rng.below(3))
    restore("office", backups[control], only: [:control])
    restore("office", backups[pages], only: [:pages])
    restore("office", backups[rng.between(control, 2)], only: [:log])
    before = files("office")

    result = run_on_first_leaf(commands[rng.below(commands.size)])
    if pages == control {
      expect result.exit_code == 0
    } else {
      expect result == failure(4, wrong_pages) and files("office") == before
    }
  })
}

test "a damaged or lost page only refuses the commands that need it" {
  play(() => {
    _ = run("create office")
    _ = run("edit office", large_rows(0, 11, "a"))
    is_lost = each(false, true)
    if is_lost {
      cut_short("office/pages", 5 * 4096)
    } else {
      flip_bit("office/pages", 5 * 4096 + 100)
    }

    command = each(commands)
    result = run_on_first_leaf(command)
    if command.starts_with("review") or (is_lost and not command.starts_with("trim")) {
      expect result == failure(4, "page 5 of office is damaged")
    } else {
      expect result.exit_code == 0
    }
  })
}

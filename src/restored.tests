// Tests copies whose pages may not be their log's, as when only some files have been restored from
// a backup. The commands that build on a copy's rows come first, and then rewinds.
import random
import server/scenarios { read_file, run_command, write_file }
import ./scene {
  Files, cut_short, diverge, edit_and_list_pages, expect_identical_for_good, expect_rewind_refused,
  exported, failure, files, flip_bit, interrupt, large_rows, pages_of, play, replicated, restore,
  rewind_office, run, small_rows,
}

with scenarios

const wrong_pages = "office's pages aren't the ones that its log describes"

test "a copy with an older control file isn't changed, and only some of its rows are shown" {
  play(() => {
    _ = run("create office")
    _ = run("edit office", small_rows(500))
    backup = files("office")
    _ = run("edit office", small_rows(200, "water", "500 litres in Azraq"))
    restore("office", backup, only: [:control])
    write_file("sheet.csv", "key,wanted,now,decision\nblankets,20,,take\n")

    before = files("office")
    command = each("edit office", "replay office sheet.csv", "trim office --keep 500")
    expect run_command(command, input: small_rows(200, "blanket", "20 bales in Zaatari"))
      == failure(4, wrong_pages)
    expect files("office") == before
    shown = run_command("show office")
    expect shown.stdout.starts_with("item-1 100 boxes in Amman\n")
    expect shown.stdout.count("\n") == 457
    expect shown.exit_code == 4 and shown.stderr == "rewind: page 7 of office is damaged\n"
  })
}

test "a review of older pages doesn't call a conflict clean" {
  play(() => {
    _ = run("create office")
    _ = run("edit office", "set item-90 100 boxes")
    backup = files("office")
    _ = run("edit office", "set item-90 5 left")
    restore("office", backup, only: [:pages])
    write_file("a.csv", "record,key,before,after\n2,item-90,100 boxes,\n")
    expect run_command("review office a.csv") == failure(4, wrong_pages)
  })
}

test "a copy with another database's pages isn't edited" {
  play(() => {
    for disk in ["office", "other"] { _ = run("create {disk}") }
    _ = run("edit other", "set rice 1350")
    restore("office", files("other"), only: [:pages])
    expect run_command("edit office", input: "set tents 12\n") == failure(4, wrong_pages)
    expect run("show office") == "rice 1350\n"
  })
}

const commands: List<Text> = [
  "edit office",
  "replay office sheet.csv",
  "trim office --keep 0",
  "review office a.csv",
]

// Each of the commands is then about a row that belongs on the first leaf.
fn run_on_first_leaf(command: Str) -> scenarios.CommandResult {
  write_file("sheet.csv", "key,wanted,now,decision\na,1,,take\n")
  write_file("a.csv", "record,key,before,after\n1,a,,1\n")
  run_command(command, input: "set a 1")
}

// A backup's pages may be as many as its control file counts, or more or fewer.
test "any mix of backups is refused untouched, just if the pages aren't the control file's" {
  play(() => {
    var rng = random.new(each(0..200)), backups = List<Files>()
    _ = run("create office")
    for fill in ["a", "b", "c"] {
      first = rng.below(8)
      _ = run("edit office", large_rows(first, first + rng.between(1, 5), fill))
      backups.push(files("office"))
    }

    (control, pages) = (rng.below(3), rng.below(3))
    restore("office", backups[control], only: [:control])
    restore("office", backups[pages], only: [:pages])
    restore("office", backups[rng.between(control, 2)], only: [:log])
    before = files("office")

    result = run_on_first_leaf(commands[rng.below(commands.size)])
    if pages == control {
      expect result.exit_code == 0
    } else {
      expect result == failure(4, wrong_pages) and files("office") == before
    }
  })
}

test "a damaged or lost page only refuses the commands that need it" {
  play(() => {
    _ = run("create office")
    _ = run("edit office", large_rows(0, 11, "a"))
    is_lost = each(false, true)
    if is_lost {
      cut_short("office/pages", 5 * 4096)
    } else {
      flip_bit("office/pages", 5 * 4096 + 100)
    }

    command = each(commands)
    result = run_on_first_leaf(command)
    if command.starts_with("review") or (is_lost and not command.starts_with("trim")) {
      expect result == failure(4, "page 5 of office is damaged")
    } else {
      expect result.exit_code == 0
    }
  })
}

test "a copy with a change that its log doesn't have is refused" {
  play(() => {
    _ = run("create office")
    _ = run("clone office hq")
    _ = run("edit office", "set insulin 40")
    restore("office", files("hq"), only: [:control, :log])
    expect_rewind_refused(4, wrong_pages)
    expect run("show office") == "insulin 40\n"
  })
}

test "a damaged page doesn't hide a change that the log doesn't have" {
  play(() => {
    _ = run("create office")
    _ = run("edit office", small_rows(500))
    _ = run("clone office hq")
    backup = files("office")
    _ = run("edit office", "set item-499 own")
    _ = run("edit hq", "set item-1 hq")
    restore("office", backup, only: [:control, :log])
    expect_rewind_refused(4, wrong_pages)

    flip_bit("office/pages", 4200)
    expect_rewind_refused(4, wrong_pages)
  })
}

test "with any mix of files from its backups, a copy's own rows are exported or left alone" {
  play(() => {
    diverge()
    var backups = List<Files>()
    for key in ["a-own", "item-004-own", "z-own"] {
      _ = run("edit office", "set {key} {"v".repeat(each(1, 1000))}")
      backups.push(files("office"))
    }

    (control, pages, log) = (each(0..3), each(0..3), each(0..3))
    restore("office", backups[control], only: [:control])
    restore("office", backups[pages], only: [:pages])
    restore("office", backups[log], only: [:log])
    (before, rows) = (files("office"), run_command("show office").stdout)

    if run_command(rewind_office).exit_code != 0 {
      expect files("office") == before and (pages != control or log < control)
      return
    }

    expect_identical_for_good()
    for row in rows.lines().filter(line => line.contains("-own")) {
      expect exported("out.csv").has("insert|{row.replace(" ", "||")}")
    }
  })
}

test "an intact page from an old backup doesn't pass for the source's" {
  play(() => {
    _ = run("create hq")
    _ = run("edit hq", large_rows(0, 11, "a"))
    backup = files("hq")
    _ = run("edit hq", "set tents 12")
    _ = run("clone hq office")
    _ = run("edit hq", "set blankets 300")
    interrupt(:before_any_page)
    restore("office", backup, only: [:pages])
    expect run(rewind_office).contains("Also fetched 1 page")
    expect replicated("office") == replicated("hq")
  })
}

// Returns edits that add up to two rows, which are large enough that they often split a page.
fn new_rows(edit rng: random.Rng, tag: Str) -> Text {
  var lines = ""
  for _ in 0..rng.below(3) {
    lines.add("set item-{rng.below(14).zero_pad(3)}-{tag} {"v".repeat(1000)}\n")
  }

  lines
}

// Damages one of office's first `count` pages, or loses it and all that follow.
fn spoil_a_page(edit rng: random.Rng, count: Int) {
  start = rng.below(count) * 4096
  if rng.chance(0.7) {
    flip_bit("office/pages", start + rng.below(4096))
  } else {
    cut_short("office/pages", start + rng.below(8))
  }
}

// What the rewind should do is worked out from the bytes of the pages, with no help from a log or a
// checksum.
test "a damaged copy is refused just if it would lose an intact page that neither log names" {
  play(() => {
    var rng = random.new(each(0..600))
    _ = run("create office")
    _ = run("edit office", large_rows(0, rng.between(3, 14), "a"))
    _ = run("clone office hq")
    named = edit_and_list_pages("office", new_rows(edit rng, "office"))
      + edit_and_list_pages("hq", new_rows(edit rng, "hq"))

    (backup, page_count) = (files("office"), pages_of("office").size)
    _ = run("edit office", new_rows(edit rng, "unlogged"))
    restore("office", backup, only: [:control, :log])
    (intact, source) = (pages_of("office"), pages_of("hq"))
    if rng.chance(0.3) { flip_bit("office/pages", rng.below(intact.size * 4096)) }
    spoil_a_page(edit rng, page_count)

    var would_lose_page = false
    for number, page in pages_of("office") {
      if page == intact[number] and source.get(number) != page and not named.has(number) {
        would_lose_page = true
      }
    }

    before = (files("office"), files("hq"))
    compared = run_command("compare office --from hq")
    rewound = run_command(rewind_office)
    if would_lose_page {
      expect rewound == failure(4, wrong_pages)
      expect compared == rewound
      expect (files("office"), files("hq")) == before and read_file("out.csv") is none
    } else {
      expect compared.exit_code == 0 and rewound.exit_code == 0
      expect replicated("office") == replicated("hq") and files("hq") == before.1
    }
  })
}

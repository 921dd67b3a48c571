// Draws copies that have been partly restored from a backup and then damaged. What a rewind should
// do is worked out from the bytes of the pages, with no help from a log or a checksum.
import random
import server/scenarios { read_file, run_command }
import ./scene {
  cut_short, edit_and_list_pages, failure, files, flip_bit, large_rows, pages_of, play, replicated,
  restore, rewind_office, run,
}

with scenarios

// Returns edits that add up to two rows, which are large enough that they often split a page.
fn new_rows(edit rng: random.Rng, tag: Str) -> Text {
  var lines = ""
  for _ in 0..rng.below(3) {
    lines.add("set item-{rng.below(14).zero_pad(3)}-{tag} {"v".repeat(1000)}\n")
  }

  lines
}

// Damages one of office's first `count` pages, or loses it and all that follow.
fn spoil_a_page(edit rng: random.Rng, count: Int) {
  start = rng.below(count) * 4096
  if rng.chance(0.7) {
    flip_bit("office/pages", start + rng.below(4096))
  } else {
    cut_short("office/pages", start + rng.below(8))
  }
}

test "a damaged copy is refused just if it would lose an intact page that neither log names" {
  play(() => {
    var rng = random.new(each(0..600))
    _ = run("create office")
    _ = run("edit office", large_rows(0, rng.between(3, 14), "a"))
    _ = run("clone office hq")
    named = edit_and_list_pages("office", new_rows(edit rng, "office"))
      + edit_and_list_pages("hq", new_rows(edit rng, "hq"))

    (backup, page_count) = (files("office"), pages_of("office").size)
    _ = run("edit office", new_rows(edit rng, "unlogged"))
    restore("office", backup, only: [:control, :log])
    (intact, source) = (pages_of("office"), pages_of("hq"))
    if rng.chance(0.3) { flip_bit("office/pages", rng.below(intact.size * 4096)) }
    spoil_a_page(edit rng, page_count)

    var would_lose_page = false
    for number, page in pages_of("office") {
      if page == intact[number] and source.get(number) != page and not named.has(number) {
        would_lose_page = true
      }
    }

    before = (files("office"), files("hq"))
    compared = run_command("compare office --from hq")
    rewound = run_command(rewind_office)
    if would_lose_page {
      expect rewound == failure(4, "office's pages aren't the ones that its log describes")
      expect compared == rewound
      expect (files("office"), files("hq")) == before and read_file("out.csv") is none
    } else {
      expect compared.exit_code == 0 and rewound.exit_code == 0
      expect replicated("office") == replicated("hq") and files("hq") == before.1
    }
  })
}

// Three copies are edited, trimmed and rewound to one another at random, beside a model that keeps
// each one's history as a list. The model learns which pages an edit changed by comparing the
// files, so it doesn't depend on the log.
import random
import server/scenarios { read_file, run_command }
import ./scene {
  contents, control_of, cut_short, edit_and_list_pages, exported, files, flip_bit, pages_of, play,
  rename, replicated, run,
}

with scenarios

const names: List<Text> = ["office", "hq", "depot"]

data Event { id: Int, exported_as: Text, pages: List<Int> }

data Site {
  history: List<Event> = [],
  dropped: Int = 0,
  rows: Map<Text, Text> = Map(),
  half_rewound_from: Int? = none,  // a number from `copies`
}

// `copies` says which copy has each name now. No number is used for a second copy.
type World { sites: List<Site>, copies: List<Int> = [0, 1, 2], rng: random.Rng, next_id: Int = 2 }

fn World.change_row(edit self, at: Int) {
  @next_id += 1
  key = "item-{@rng.below(14)}"
  before = copy @sites[at].rows.get(key) else ""
  is_delete = before != "" and @rng.chance(0.2)
  after = if is_delete { "" } else { "v{@next_id}".pad_end(@rng.between(700, 1000), 'v') }

  lines = if is_delete { "delete {key}" } else { "set {key} {after}" }
  pages = edit_and_list_pages(names[at], lines)

  kind = if is_delete { "delete" } else if before == "" { "insert" } else { "update" }
  edit site = @sites[at]
  site.history.push(Event { id: @next_id, exported_as: "{kind}|{key}|{before}|{after}", pages })
  if is_delete { _ = site.rows.swap_remove(key) } else { site.rows[key] = after }
}

fn World.trim(edit self, at: Int) {
  keep = @rng.below(12)
  _ = run("trim {names[at]} --keep {keep}")
  @sites[at].dropped = max(@sites[at].dropped, @sites[at].history.size - keep)
}

fn World.rewind(edit self, at: Int, from: Int) {
  @next_id += 1
  (target, source) = (copy @sites[at], copy @sites[from])
  (target_files, source_files) = (files(names[at]), files(names[from]))
  command = "run {names[at]} --from {names[from]} --export {@next_id}.csv"
  fault = match @rng.below(3) {
    0 => "--drop-after {@rng.below(20_000)}"
    1 => "--cut-power-after {@rng.below(12)}"
    else => ""
  }

  shared = target.history.common_prefix(source.history).size
  if shared < max(target.dropped, source.dropped) {
    refusal = run_command(command)
    expect refusal.exit_code == 1 and refusal.stderr.starts_with("rewind: missing log")
    expect files(names[at]) == target_files and files(names[from]) == source_files
    return
  }

  page_count = pages_of(names[from]).size
  changed =
    Set.of((target.history[shared..] + source.history[shared..]).flat_map(event => event.pages))
  comparison = run("compare {names[at]} --from {names[from]}")
  expect comparison.starts_with("The last shared record is number {shared}.")
  needed = changed.count(page => page < page_count)
  expect comparison.contains("needs {needed} of {page_count} page")

  // A limit of one page fewer refuses it.
  if needed > 0 {
    refusal = run_command("{command} --max-pages {needed - 1}")
    expect refusal.exit_code == 1 and refusal.stdout == comparison
    expect files(names[at]) == target_files and files(names[from]) == source_files
    expect read_file("{@next_id}.csv") is none
  }

  // A page that the plan missed would be found by its checksum, and reported.
  limited = if @next_id % 2 == 0 { command } else { "{command} --max-pages {needed}" }
  first = run_command("{limited} {fault}")
  expect first.exit_code == 0 or (first.exit_code == 3 and fault != "")
  report = if first.exit_code == 0 { first.stdout } else { run(limited) }
  expect not report.contains("checksum")

  expect exported("{@next_id}.csv") == target.history[shared..].map(event => event.exported_as)
  expect pages_of(names[at]) == pages_of(names[from]) and files(names[from]) == source_files
  if target.dropped == source.dropped { expect replicated(names[at]) == replicated(names[from]) }
  expect run("show {names[at]}")
    == source.rows.keys().sorted().map(key => "{key} {source.rows[key]}\n").join("")
  @sites[at] = Site { ..source, dropped: target.dropped }
}

test "any history of edits, trims and rewinds matches the model" {
  play(() => {
    _ = run("create office")
    for name in names[1..] { _ = run("clone office {name}") }
    var world = World { sites: List.filled(3, Site {}), rng: random.new(each(0..24)) }
    for _ in 0..80 {
      at = world.rng.below(3)
      match world.rng.below(20) {
        0 => world.trim(at)
        1..=3 => world.rewind(at, from: (at + world.rng.between(1, 2)) % 3)
        else => world.change_row(at)
      }
    }
  })
}

// Runs a rewind that's often interrupted, and then leaves it unfinished for later steps to meet.
fn World.try_rewind(edit self, at: Int, from: Int) {
  @next_id += 1
  (target, source) = (copy @sites[at], copy @sites[from])
  (before, goal, source_files) =
    (control_of(names[at]), control_of(names[from]), files(names[from]))
  fault = match @rng.below(3) {
    0 => "--drop-after {@rng.below(20_000)}"
    1 => "--cut-power-after {@rng.below(12)}"
    else => ""
  }

  result = run_command("run {names[at]} --from {names[from]} --export {@next_id}.csv {fault}")
  expect files(names[from]) == source_files
  shared = target.history.common_prefix(source.history).size
  do_logs_meet = shared >= max(target.dropped, source.dropped)

  // Without a shared record, every change has to be in the export or have been on this source.
  is_same_source = target.half_rewound_from == @copies[from]
  can_export_all = target.half_rewound_from is not none and target.dropped == 0
  if source.half_rewound_from is not none
      or not (do_logs_meet or is_same_source or can_export_all) {
    expect result.exit_code == 1 or (result.exit_code == 3 and fault.starts_with("--drop"))
    expect control_of(names[at]) == before
    return
  }

  expect result.exit_code == 0 or (result.exit_code == 3 and fault != "")
  after = control_of(names[at])
  if result.exit_code == 3 and after == before { return }

  stranded = if do_logs_meet {
    target.history[shared..]
  } else if not is_same_source or before.head.end >= goal.base.end {
    target.history[target.dropped..]
  } else {
    target.history[..0]
  }

  expect exported("{@next_id}.csv") == stranded.map(event => event.exported_as)
  if result.stdout.contains("stranded change") {
    expect result.stdout.contains("Exported {target.history.size - shared} stranded change")
  }

  dropped = if do_logs_meet { target.dropped } else { source.dropped }
  if result.exit_code == 3 {
    @sites[at] = Site {
      history: copy source.history[..after.head.number],
      dropped,
      half_rewound_from: @copies[from],
    }

    return
  }

  // A clone checks all of the log, and not just what was fetched.
  expect pages_of(names[at]) == pages_of(names[from]) and after.head == goal.head
  _ = run("clone {names[at]} check-{@next_id}")
  if dropped == source.dropped { expect replicated(names[at]) == replicated(names[from]) }
  @sites[at] = Site { ..source, dropped }
}

fn World.damage_pages(edit self, at: Int) {
  path = "{names[at]}/pages"
  size = contents(path).size
  if size > 0 and @rng.chance(0.5) {
    flip_bit(path, @rng.below(size))
  } else {
    cut_short(path, @rng.below(size + 1))
  }
}

fn World.swap_names(edit self, a: Int, b: Int) {
  rename(names[a], "moving")
  rename(names[b], names[a])
  rename("moving", names[b])
  @sites.swap(a, b)
  @copies.swap(a, b)
}

fn World.replace_with_clone(edit self, at: Int, from: Int) {
  if @sites[from].half_rewound_from is not none { return }
  @next_id += 1
  rename(names[at], "lost-{@next_id}")
  _ = run("clone {names[from]} {names[at]}")
  @sites[at] = @sites[from]
  @copies[at] = @next_id
}

test "an unfinished rewind resumes from its source, or from any copy that loses no change" {
  play(() => {
    _ = run("create office")
    for name in names[1..] { _ = run("clone office {name}") }
    var world = World { sites: List.filled(3, Site {}), rng: random.new(each(0..40)) }
    do_copies_move = each(false, true)
    for _ in 0..100 {
      at = world.rng.below(3)
      from = (at + world.rng.between(1, 2)) % 3
      if do_copies_move and world.rng.chance(0.2) { world.swap_names(at, from) }
      if do_copies_move and world.rng.chance(0.05) { world.replace_with_clone(at, from) }
      if world.sites[at].half_rewound_from is not none {
        expect run_command("show {names[at]}").exit_code == 1
        match world.rng.below(8) {
          0 => world.damage_pages(at)
          1 | 2 => world.try_rewind(at, from)
          else => {}
        }
      } else {
        match world.rng.below(10) {
          0 | 1 => world.trim(at)
          2 | 3 => world.try_rewind(at, from)
          else => world.change_row(at)
        }
      }
    }
  })
}

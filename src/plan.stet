// Works out what a rewind has to do. Nothing here writes.
import bitset { BitSet }
import ./control { Control, Identity, PageCount }
import ./fork
import ./kept_log { KeptLog }
import ./log { Mark, Stretch }
import ./page_check
import ./problem { Problem }
import ./remote { Remote }
import ./replica { Replica, Scan }

pub data Plan {
  goal: Control,  // the source's
  is_resuming: Bool,
  fork: Fork?,               // none if the logs no longer meet
  to_export: List<Stretch>,  // of the copy's log, oldest first. Only damage leaves a gap
  needed: BitSet,            // the pages to fetch
  kept: KeptLog,
} where to_export.size > 0

// The last record that both copies have, and what each has done since.
pub data Fork { shared: Mark, target_changes: Changes, source_changes: Changes }

pub data Changes { records: Size, pages: BitSet }

pub fn Plan.export_size(self) -> Int {
  @to_export.sum(stretch => stretch.to.number - stretch.from.number)
}

// Returns the newest stretch to export, which ends at the copy's head and may be empty.
pub fn Plan.stranded(self) -> Stretch { @to_export[@to_export.size - 1] }

pub fn make(target: Replica, edit source: Remote) -> Plan {
  claim never uses files except [files.read]

  // There's no plan for another database, and only a rewind that has begun can do without a fork.
  claim if succeeds { result.goal.id == target.control.id }
  claim if succeeds and result.fork is none { target.control.is_half_rewound() }

  // It says that it's resuming just when the copy is half-rewound.
  claim if succeeds { result.is_resuming == target.control.is_half_rewound() }

  // The export goes up to the copy's newest record.
  claim if succeeds { result.stranded().to == target.control.head }

  claim if succeeds {
    last Remote.describe returned described and identical(described, result.goal)
  }

  // The plan is made from the logs, unless one is damaged and this is the copy's own source.
  claim if succeeds {
    (last from_logs returned planned and identical(planned, result))
      or (result.fork is none
        and from_logs failed Problem.damaged_record(_, _)
        and target.control.half_rewound() is some(unfinished)
        and not is_another_copy(result.goal.copy_id, source.path, unfinished.source))
  }

  // No other copy is trusted to have had the changes that are in the pages, and not in the log.
  claim if succeeds
      and target.control.half_rewound() is some(unfinished)
      and unfinished.reach is some(reach)
      and is_another_copy(result.goal.copy_id, source.path, unfinished.source) {
    is_safe(reach.unexported_up_to, target.control.head)
      or is_safe(reach.as_of, target.control.head)
  }

  // A stale page may read back correctly and yet not be on the disk, so every plan fetches it.
  claim if succeeds and target.control.half_rewound() is some(unfinished) {
    every page in 0..result.goal.page_count {
      result.needed.has(page) or not unfinished.stale.has(page)
    }
  }

  goal = source.describe()
  if goal.id != target.control.id { fail Problem.unrelated(target.name(), source.name()) }

  identity = source.identity(goal)
  if target.control.half_rewound() is some(unfinished)
      and not identity.matches(unfinished.source)
      and target.control.pages_ahead_of_log() is some(reach)
      and source.count_unshared([reach.as_of, reach.unexported_up_to]) == 2 {
    fail Problem.needs_first_source(target.name(), source.name(), unfinished.source?.path)
  }

  from_logs(target, edit source, goal) catch Problem(problem) {
    if problem is :damaged_record(name, number)
        and name == target.name()
        and target.control.half_rewound() is some(unfinished) {
      if identity.matches(unfinished.source) {
        return past_damage(target, edit source, goal, unfinished.fetched_after)
      }

      fail Problem.unreadable_for_other_source(name, number, source.name(), unfinished.source?.path)
    }

    fail problem
  }
}

fn from_logs(target: Replica, edit source: Remote, take goal: Control) -> Plan {
  claim if succeeds { identical(result.goal, goal) }
  claim source.path == old source.path

  // No rewind begins until the pages have passed one of the two checks for unlogged rows.
  claim if succeeds and not target.control.is_half_rewound() {
    page_check.inspect returned :sound
      or (last page_check.require_unnamed_pages_match(_, here, there, _) returned _
        and result.fork is some(found)
        and here == found.target_changes.pages
        and there == found.source_changes.pages)
  }

  // If there's a fork, the stranded records are the ones after it.
  claim if succeeds and result.fork is some(found) {
    result.to_export == [Stretch { from: found.shared, to: target.control.head }]
      and found.target_changes.records == target.control.head.number - found.shared.number
  }

  claim if succeeds and result.fork is some(found) {
    fork.is_last_shared(found.shared, target.control.head)
  }

  // The records that are dropped from the log's end are the stranded ones, unless it's damaged.
  claim if succeeds and result.fork is not none and not result.kept.was_end_damaged {
    result.kept.head == result.stranded().from
  }

  // With no fork, the copy's whole log is stranded, unless it's lost or ends before the source's.
  claim if succeeds and result.fork is none {
    Replica.has_whole_log returned false
      or (fork.is_out_of_reach(target.control.base, result.goal.base)
        and (result.stranded().from == target.control.base
          or target.control.head.end < result.goal.base.end))
  }

  // No other copy is trusted to have had a record, wherever it is and whatever log has gone.
  claim if succeeds
      and target.control.half_rewound() is some(unfinished)
      and is_another_copy(result.goal.copy_id, source.path, unfinished.source) {
    result.stranded().from.number == 0 or remote.is_shared(result.stranded().from)
  }

  // It needs just the source's pages that are stale here, or that either copy has changed since.
  claim if succeeds and result.fork is some(found) {
    Replica.pages_touched_since(_, found.shared) returned found.target_changes.pages
      and Remote.pages_touched_since(_, found.shared) returned found.source_changes.pages
      and last changed_at_source(_, _, _, since_fork) returned changed
      and since_fork == found.source_changes.pages
      and any Replica.stale_pages returned stale {
        every page: Size {
          result.needed.has(page)
            == (page < result.goal.page_count
              and (stale.has(page) or found.target_changes.pages.has(page) or changed.has(page)))
        }
      }
  }

  is_resuming = target.control.is_half_rewound()
  verdict: page_check.Verdict? = if is_resuming { none } else { page_check.inspect(target) }
  if verdict is some(:wrong_pages) { fail Problem.wrong_pages(target.name()) }

  has_log = target.has_whole_log()
  whole_log = Stretch { from: target.control.base, to: target.control.head }
  if has_log and fork.find(target, edit source, whole_log, goal.base) is some(shared) {
    plan = from_fork(target, edit source, goal, shared)
    if verdict is some(:damaged(_)) and plan.fork is some(found) {
      (here, there) = (found.target_changes.pages, found.source_changes.pages)
      page_check.require_unnamed_pages_match(target, here, there, pages => source.digest_of(pages))
    }

    return plan
  }

  if is_resuming {
    stranded_after = last_safe_mark(target, edit source, goal, has_log)
    return without_fork(target, edit source, goal, stranded_after)
  }

  if not has_log { fail Problem.log_cut_short(target.name()) }
  if goal.base.end > target.control.base.end {
    fail Problem.log_trimmed(source.name(), goal.base.number)
  }

  fail Problem.log_trimmed(target.name(), target.control.base.number)
}

// Whether the log reaches a mark, or else the source has it.
spec fn is_safe(mark: Mark, head: Mark) -> Bool { mark.end <= head.end or remote.is_shared(mark) }

spec fn is_another_copy(copy_id: u64?, path: Str, than: Identity?) -> Bool {
  match than {
    some(Identity { copy_id: some(id), .. }) => copy_id != id
    some(older) => copy_id is not none or path != older.path
    none => copy_id is not none
  }
}

fn from_fork(target: Replica, edit source: Remote, take goal: Control, shared: Mark) -> Plan {
  target_changes = Changes {
    records: target.control.head.number - shared.number,
    pages: target.pages_touched_since(shared),
  }

  source_changes = Changes {
    records: goal.head.number - shared.number,
    pages: source.pages_touched_since(shared),
  }

  // Lost pages can't be left for a repair to find. Writing past them would leave holes in the file,
  // and a hole that's being filled when a sync fails may never reach the disk.
  var changed_here = target.stale_pages()
  changed_here.add_all(target_changes.pages)
  changed_there = changed_at_source(target, edit source, goal, source_changes.pages)
  needed = pages_to_fetch(changed_here, changed_there, goal.page_count)
  kept = kept_log.up_to_fork(target, edit source, goal.base, shared)
  is_resuming = target.control.is_half_rewound()
  Plan {
    goal,
    is_resuming,
    fork: Fork { shared, target_changes, source_changes },
    to_export: [Stretch { from: shared, to: target.control.head }],
    needed,
    kept,
  }
}

// Returns the pages that the source has changed since the copy's were its own. A half-rewound
// copy's may be far newer than its log, so not all that were touched since the fork are needed.
fn changed_at_source(
  target: Replica,
  edit source: Remote,
  goal: Control,
  since_fork: BitSet,
) -> BitSet {
  claim if succeeds {
    match target.control.half_rewound()?.reach {
      some(reach) if reach.as_of == goal.head => every page: Size { not result.has(page) }
      some(reach) if target.control.head.end < min(reach.as_of.end, reach.unexported_up_to.end) =>
        Remote.pages_touched_since(_, reach.as_of) returned result
          or differing_pages returned result
      else => result == since_fork
    }
  }

  if target.control.half_rewound()?.reach?.as_of == goal.head { return BitSet.new() }

  reach = target.control.pages_ahead_of_log() else return copy since_fork
  if source.count_unshared([reach.as_of]) == 0 {
    source.pages_touched_since(reach.as_of)
  } else {
    differing_pages(target, edit source, goal.page_count)
  }
}

// A half-rewound copy can't go back, so it has to be able to finish even though log has gone.
fn without_fork(
  target: Replica,
  edit source: Remote,
  take goal: Control,
  stranded_after: Mark,
) -> Plan {
  // The source's log replaces the copy's, so it has to be intact. So does what's to be exported.
  _ = source.pages_touched_since(goal.base)
  var scan = Scan(stranded_after)
  target.scan_to_head(edit scan)

  differing = differing_pages(target, edit source, goal.page_count)
  needed = pages_to_fetch(target.stale_pages(), differing, goal.page_count)
  kept = KeptLog.empty(goal.base)
  Plan {
    goal,
    is_resuming: true,
    fork: none,
    to_export: [Stretch { from: stranded_after, to: target.control.head }],
    needed,
    kept,
  }
}

// Resumes from the copy's own source, when damage hides the fork or a record after it. That source
// had the records that can't be read, so only the others are exported.
fn past_damage(
  target: Replica,
  edit source: Remote,
  take goal: Control,
  fetched_after: Mark,
) -> Plan {
  claim source.path == old source.path
  claim if succeeds {
    identical(result.goal, goal) and result.is_resuming and result.fork is none
  }

  claim if succeeds { result.stranded().to == target.control.head }

  claim if succeeds and target.control.half_rewound() is some(unfinished) {
    every page in 0..result.goal.page_count {
      result.needed.has(page) or not unfinished.stale.has(page)
    }
  }

  intact = target.intact_log_around([target.control.base, fetched_after, target.control.head])
  var stranded = List<Stretch>()
  for stretch in reverse intact {
    shared = fork.find(target, edit source, stretch, goal.base)
    stranded.insert(0, Stretch { from: shared else stretch.from, to: stretch.to })
    if shared is not none { break }
  }

  newest = stranded.pop() else panic("the last stretch ends at the head")
  planned = without_fork(target, edit source, goal, newest.from)
  Plan { ..planned, to_export: stranded + planned.to_export }
}

// Returns the mark after which a half-rewound copy's records may be stranded, when there's no fork.
fn last_safe_mark(target: Replica, edit source: Remote, goal: Control, has_log: Bool) -> Mark {
  Control { base, head, .. } = target.control
  identity = source.identity(goal)
  if target.control.half_rewound() is some(unfinished) and not identity.matches(unfinished.source) {
    if has_log and base.number == 0 { return base }
    if not has_log and source.count_unshared([head]) == 0 { return head }
    fail Problem.needs_first_source(target.name(), source.name(), unfinished.source?.path)
  }

  // This source had them all. But if its log overlaps them and shares none, it has lost some since.
  if has_log and head.end >= goal.base.end { base } else { head }
}

// Finds the pages to fetch with no help from a log, for 8 bytes of the link for each page.
pub fn differing_pages(target: Replica, edit source: Remote, page_count: PageCount) -> BitSet {
  (here, there) = (target.checksums(page_count), source.checksums())
  var pages = BitSet.new()
  for number, checksum in here {
    if checksum != there[number] { pages.add(number) }
  }

  pages
}

// A page past the source's end isn't fetched, since it's cut off.
fn pages_to_fetch(changed_here: BitSet, changed_there: BitSet, page_count: Size) -> BitSet {
  claim every page: Size {
    result.has(page) == (page < page_count and (changed_here.has(page) or changed_there.has(page)))
  }

  var pages = copy changed_here
  pages.add_all(changed_there)
  pages.retain_all(BitSet.new().complement(below: page_count))
  pages
}

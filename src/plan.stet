// What a rewind has to do, and the two ways to work that out: from the fork, or by checksums.
// planner.stet chooses between them. Nothing here writes.
import bitset { BitSet }
import ./control { Control, PageCount }
import ./fork
import ./kept_log { KeptLog }
import ./log { Mark, Stretch }
import ./remote { Remote }
import ./replica { Replica, Scan }

pub data Plan {
  goal: Control,  // the source's
  is_resuming: Bool,
  fork: Fork?,               // none if the logs no longer meet
  to_export: List<Stretch>,  // of the copy's log, oldest first. Only damage leaves a gap
  needed: BitSet,            // the pages to fetch
  kept: KeptLog,
} where to_export.size > 0

// The last record that both copies have, and what each has done since.
pub data Fork { shared: Mark, target_changes: Changes, source_changes: Changes }

pub data Changes { records: Size, pages: BitSet }

pub fn Plan.export_size(self) -> Int {
  @to_export.sum(stretch => stretch.to.number - stretch.from.number)
}

// Returns the newest stretch to export, which ends at the copy's head and may be empty.
pub fn Plan.stranded(self) -> Stretch {
  claim result == @to_export.last()

  @to_export[@to_export.size - 1]
}

// What's true of every plan, however it's made. A stale page may read back correctly and yet not be
// on the disk, so it's always fetched.
pub spec fn is_valid_for(planned: Plan, target: Replica, goal: Control) -> Bool {
  identical(planned.goal, goal)
    and planned.is_resuming == target.control.is_half_rewound()
    and planned.stranded().to == target.control.head
    and if target.control.half_rewound() is some(unfinished) {
      every page in 0..goal.page_count {
        planned.needed.has(page) or not unfinished.stale.has(page)
      }
    }
}

// Finds the fork and plans from it, or returns none if the logs don't meet. The copy's log has to
// be whole.
pub fn from_fork(target: Replica, edit source: Remote, goal: Control) -> Plan? {
  claim source.path == old source.path
  claim if succeeds and result is none { fork.is_out_of_reach(target.control.base, goal.base) }
  claim if succeeds and result is some(planned) { is_valid_for(planned, target, goal) }

  // The records after the last shared one are counted and exported, and no others.
  claim if succeeds and result is some(planned) {
    planned.fork is some(found)
      and fork.is_last_shared(found.shared, target.control.head)
      and planned.to_export == [Stretch { from: found.shared, to: target.control.head }]
      and found.target_changes.records == target.control.head.number - found.shared.number
  }

  // The records that are dropped from the log's end are the stranded ones, unless it's damaged.
  claim if succeeds and result is some(planned) and not planned.kept.was_end_damaged {
    planned.kept.head == planned.stranded().from
  }

  // It needs just the source's pages that are stale here, or that either copy has changed since.
  claim if succeeds and result is some(planned) and planned.fork is some(found) {
    Replica.pages_touched_since(_, found.shared) returned found.target_changes.pages
      and Remote.pages_touched_since(_, found.shared) returned found.source_changes.pages
      and last changed_at_source(_, _, _, since_fork) returned changed
      and since_fork == found.source_changes.pages
      and any Replica.stale_pages returned stale {
        every page: Size {
          planned.needed.has(page)
            == (page < goal.page_count
              and (stale.has(page) or found.target_changes.pages.has(page) or changed.has(page)))
        }
      }
  }

  Control { base, head, .. } = target.control
  shared = try fork.find(target, edit source, Stretch { from: base, to: head }, goal.base)
  target_changes = Changes {
    records: head.number - shared.number,
    pages: target.pages_touched_since(shared),
  }

  source_changes = Changes {
    records: goal.head.number - shared.number,
    pages: source.pages_touched_since(shared),
  }

  // Lost pages can't be left for a repair to find. Writing past them would leave holes in the file,
  // and a hole that's being filled when a sync fails may never reach the disk.
  var changed_here = target.stale_pages()
  changed_here.add_all(target_changes.pages)
  changed_there = changed_at_source(target, edit source, goal, source_changes.pages)
  Plan {
    goal,
    is_resuming: target.control.is_half_rewound(),
    fork: Fork { shared, target_changes, source_changes },
    to_export: [Stretch { from: shared, to: head }],
    needed: pages_to_fetch(changed_here, changed_there, goal.page_count),
    kept: kept_log.up_to_fork(target, edit source, goal.base, shared),
  }
}

// A half-rewound copy can't go back, so it has to be able to finish even if there's no fork. It
// exports its log after this mark, takes the source's in its place, and fetches the pages that
// differ.
pub fn by_checksums(
  target: Replica,
  edit source: Remote,
  goal: Control,
  export_after: Mark,
) -> Plan {
  proved require target.control.is_half_rewound()
  claim source.path == old source.path
  claim if succeeds { is_valid_for(result, target, goal) and result.fork is none }
  claim if succeeds { result.stranded().from == export_after }

  // These fail if the log that's to be fetched or exported is damaged.
  _ = source.pages_touched_since(goal.base)
  var scan = Scan(export_after)
  target.scan_to_head(edit scan)

  differing = differing_pages(target, edit source, goal.page_count)
  Plan {
    goal,
    is_resuming: true,
    fork: none,
    to_export: [Stretch { from: export_after, to: target.control.head }],
    needed: pages_to_fetch(target.stale_pages(), differing, goal.page_count),
    kept: KeptLog.empty(goal.base),
  }
}

// Returns the pages that the source has changed since the copy's were its own. A half-rewound
// copy's may be far newer than its log, so not all that were touched since the fork are needed.
fn changed_at_source(
  target: Replica,
  edit source: Remote,
  goal: Control,
  since_fork: BitSet,
) -> BitSet {
  claim if succeeds {
    match target.control.half_rewound()?.reach {
      some(reach) if reach.as_of == goal.head => every page: Size { not result.has(page) }
      some(reach) if target.control.head.end < min(reach.as_of.end, reach.unexported_up_to.end) =>
        Remote.pages_touched_since(_, reach.as_of) returned result
          or differing_pages returned result
      else => result == since_fork
    }
  }

  if target.control.half_rewound()?.reach?.as_of == goal.head { return BitSet.new() }

  reach = target.control.pages_ahead_of_log() else return copy since_fork
  if source.count_unshared([reach.as_of]) == 0 {
    source.pages_touched_since(reach.as_of)
  } else {
    differing_pages(target, edit source, goal.page_count)
  }
}

// Finds the pages to fetch with no help from a log, for 8 bytes of the link for each page.
pub fn differing_pages(target: Replica, edit source: Remote, page_count: PageCount) -> BitSet {
  (here, there) = (target.checksums(page_count), source.checksums())
  var pages = BitSet.new()
  for number, checksum in here {
    if checksum != there[number] { pages.add(number) }
  }

  pages
}

// A page past the source's end isn't fetched, since it's cut off.
fn pages_to_fetch(changed_here: BitSet, changed_there: BitSet, page_count: Size) -> BitSet {
  claim every page: Size {
    result.has(page) == (page < page_count and (changed_here.has(page) or changed_there.has(page)))
  }

  var pages = copy changed_here
  pages.add_all(changed_there)
  pages.retain_all(BitSet.new().complement(below: page_count))
  pages
}

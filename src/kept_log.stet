// Works out how much of a copy's log a rewind keeps.
import ./log { Mark }
import ./problem { Problem }
import ./remote { Remote }
import ./replica { Replica, Scan }

// The part of the copy's log that stays. The source's records go after it.
pub data KeptLog {
  base: Mark,
  fetched_after: Mark,
  head: Mark,
  was_start_damaged: Bool = false,
  was_end_damaged: Bool = false,
}

pub fn KeptLog.empty(at: Mark) -> KeptLog { KeptLog { base: at, fetched_after: at, head: at } }

// Keeps the log up to the fork, as far as it's intact. Damage to what an earlier run fetched is
// fetched again. Older damage is trimmed off, since a rewind that went back for it and was then
// interrupted would need every page that has changed since.
pub fn up_to_fork(
  target: Replica,
  edit source: Remote,
  source_base: Mark,
  shared: Mark,
) -> KeptLog {
  claim if succeeds and not result.was_end_damaged { result.head == shared }
  claim if succeeds
      and target.control.half_rewound()?.fetched_after is some(fetched)
      and fetched.end < shared.end {
    Scan.new(fetched) called and result.was_end_damaged == (not Replica.scan_to_head returned _)
  }

  fetched_after = match target.control.half_rewound()?.fetched_after {
    some(saved) if saved.end < shared.end => saved
    else => shared
  }

  base = target.start_of_intact_log(up_to: fetched_after)
  kept = KeptLog {
    base,
    fetched_after,
    head: shared,
    was_start_damaged: base != target.control.base,
  }

  if fetched_after == shared { return kept }

  var scan = Scan(fetched_after)
  target.scan_to_head(edit scan) catch Problem(_) {
    // The source may have trimmed these marks, and intact records may be another history's.
    marks: List<Mark> = [scan.mark, fetched_after]
    head = marks.get(source.count_unshared(marks))
      else return KeptLog { ..KeptLog.empty(source_base), was_end_damaged: true }

    return KeptLog { ..kept, head, was_end_damaged: true }
  }

  kept
}

// Chooses how to plan a rewind, or refuses it. Nothing here writes.
//
// A rewind begins, resumes from the copy's own source, or resumes from another, and there's a
// function for each. All three plan from the fork if they can. If they can't:
//
//   Because              Beginning   Own source     Another source
//   a log is trimmed     refused     by checksums   by checksums, if the copy's log isn't trimmed
//   its log is lost      refused     by checksums   by checksums, if the source has its last record
//   its log is damaged   refused     by checksums   refused
import ./control { Control, HalfRewound, Identity }
import ./fork
import ./log { Mark, Stretch }
import ./page_check
import ./plan { Plan }
import ./problem { Problem }
import ./remote { Remote }
import ./replica { Replica }

pub fn make(target: Replica, edit source: Remote) -> Plan {
  claim never uses files except [files.read]
  claim if succeeds {
    last Remote.describe returned described and plan.is_valid_for(result, target, described)
  }

  // There's no plan for another database, and only a rewind that has begun can do without a fork.
  claim if succeeds { result.goal.id == target.control.id }
  claim if succeeds and result.fork is none { target.control.is_half_rewound() }

  // A plan with a fork is just what `plan.from_fork` made, so it keeps that function's claims.
  claim if succeeds and result.fork is not none {
    last plan.from_fork returned some(planned) and identical(planned, result)
  }

  // No rewind begins until the pages have passed one of the two checks for unlogged rows.
  claim if succeeds and not target.control.is_half_rewound() { are_pages_checked(result) }

  // With no fork, the copy's whole log is exported unless it's lost or ends before the source's
  // starts, or it's damaged and this is the copy's own source.
  claim if succeeds and result.fork is none and target.control.half_rewound() is some(unfinished) {
    is_whole_log_exported(result, target)
      or (was_log_damaged()
        and not is_another_copy(result.goal.copy_id, source.path, unfinished.source))
  }

  // No other copy is trusted to have had a change, wherever it is and whatever log has gone.
  claim if succeeds
      and target.control.half_rewound() is some(unfinished)
      and is_another_copy(result.goal.copy_id, source.path, unfinished.source) {
    is_every_change_safe(result, unfinished, target.control.head)
  }

  goal = source.describe()
  if goal.id != target.control.id { fail Problem.unrelated(target.name(), source.name()) }

  unfinished = target.control.half_rewound() else return begin(target, edit source, goal)
  if source.identity(goal).matches(unfinished.source) {
    resume_from_own_source(target, edit source, goal, unfinished)
  } else {
    resume_from_other_source(target, edit source, goal, unfinished)
  }
}

// A copy that hasn't been touched yet can always be refused.
fn begin(target: Replica, edit source: Remote, goal: Control) -> Plan {
  verdict = page_check.inspect(target)
  if verdict is :wrong_pages { fail Problem.wrong_pages(target.name()) }
  if not target.has_whole_log() { fail Problem.log_cut_short(target.name()) }

  planned = plan.from_fork(target, edit source, goal) else {
    base = target.control.base
    if goal.base.end > base.end { fail Problem.log_trimmed(source.name(), goal.base.number) }
    fail Problem.log_trimmed(target.name(), base.number)
  }

  if verdict is :damaged(_) and planned.fork is some(found) {
    (here, there) = (found.target_changes.pages, found.source_changes.pages)
    page_check.require_unnamed_pages_match(target, here, there, pages => source.digest_of(pages))
  }

  planned
}

// This source once had all of the copy's records, so those that are lost needn't be exported.
fn resume_from_own_source(
  target: Replica,
  edit source: Remote,
  goal: Control,
  unfinished: HalfRewound,
) -> Plan {
  proved require target.control.is_half_rewound()

  Control { base, head, .. } = target.control
  if not target.has_whole_log() { return plan.by_checksums(target, edit source, goal, head) }

  {
    if plan.from_fork(target, edit source, goal) is some(planned) { return planned }

    // If the source's log overlaps the copy's and shares none of it, it has dropped some since.
    export_after = if head.end >= goal.base.end { base } else { head }
    plan.by_checksums(target, edit source, goal, export_after)
  } catch Problem(problem) {
    if damaged_record_of(target, problem) is none { fail problem }
    resume_past_damage(target, edit source, goal, unfinished.fetched_after)
  }
}

// Damage hides the fork or a record after it. So this exports the records that can still be read,
// back to the newest one that the source has.
fn resume_past_damage(
  target: Replica,
  edit source: Remote,
  goal: Control,
  fetched_after: Mark,
) -> Plan {
  proved require target.control.is_half_rewound()

  intact = target.intact_log_around([target.control.base, fetched_after, target.control.head])
  var unshared = List<Stretch>()
  for stretch in reverse intact {
    shared = fork.find(target, edit source, stretch, goal.base)
    unshared.insert(0, Stretch { from: shared else stretch.from, to: stretch.to })
    if shared is not none { break }
  }

  newest = unshared.pop() else panic("the last stretch ends at the head")
  planned = plan.by_checksums(target, edit source, goal, newest.from)
  Plan { ..planned, to_export: unshared + planned.to_export }
}

// This source may lack any of the copy's changes, so it has to have each one that can't be
// exported.
fn resume_from_other_source(
  target: Replica,
  edit source: Remote,
  goal: Control,
  unfinished: HalfRewound,
) -> Plan {
  proved require target.control.is_half_rewound()

  Control { base, head, .. } = target.control
  own_path = unfinished.source?.path
  refusal = Problem.needs_first_source(target.name(), source.name(), own_path)
  if target.control.pages_ahead_of_log() is some(reach)
      and source.count_unshared([reach.as_of, reach.unexported_up_to]) == 2 {
    fail refusal
  }

  if not target.has_whole_log() {
    if source.count_unshared([head]) > 0 { fail refusal }
    return plan.by_checksums(target, edit source, goal, head)
  }

  {
    if plan.from_fork(target, edit source, goal) is some(planned) { return planned }
    if base.number > 0 { fail refusal }
    plan.by_checksums(target, edit source, goal, base)
  } catch Problem(problem) {
    number = damaged_record_of(target, problem) else fail problem
    fail Problem.unreadable_for_other_source(target.name(), number, source.name(), own_path)
  }
}

// Returns the record's number, if the problem is damage to this copy's log.
fn damaged_record_of(target: Replica, problem: Problem) -> Size? {
  if problem is :damaged_record(name, number) and name == target.name() { number } else { none }
}

spec fn are_pages_checked(planned: Plan) -> Bool {
  page_check.inspect returned :sound
    or (last page_check.require_unnamed_pages_match(_, here, there, _) returned _
      and planned.fork is some(found)
      and here == found.target_changes.pages
      and there == found.source_changes.pages)
}

spec fn is_whole_log_exported(planned: Plan, target: Replica) -> Bool {
  Replica.has_whole_log returned false
    or (fork.is_out_of_reach(target.control.base, planned.goal.base)
      and (planned.stranded().from == target.control.base
        or target.control.head.end < planned.goal.base.end))
}

spec fn was_log_damaged() -> Bool {
  plan.from_fork failed Problem.damaged_record(_, _)
    or plan.by_checksums failed Problem.damaged_record(_, _)
}

// Whether the source has each record that isn't exported, and the changes that are in the pages but
// not in the log.
spec fn is_every_change_safe(planned: Plan, unfinished: HalfRewound, head: Mark) -> Bool {
  (planned.stranded().from.number == 0 or remote.is_shared(planned.stranded().from))
    and if unfinished.reach is some(reach) {
      is_safe(reach.unexported_up_to, head) or is_safe(reach.as_of, head)
    }
}

// Whether the log reaches a mark, or else the source has it.
spec fn is_safe(mark: Mark, head: Mark) -> Bool { mark.end <= head.end or remote.is_shared(mark) }

spec fn is_another_copy(copy_id: u64?, path: Str, than: Identity?) -> Bool {
  match than {
    some(Identity { copy_id: some(id), .. }) => copy_id != id
    some(older) => copy_id is not none or path != older.path
    none => copy_id is not none
  }
}

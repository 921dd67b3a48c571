// Carries out a plan. The pages and the log are only overwritten while the saved control file says
// that the copy is half-rewound, and control.HalfRewound says what each step has to keep true.
import bitset { BitSet }
import ./control { Control, HalfRewound }
import ./disk { Disk }
import ./export
import ./kept_log { KeptLog }
import ./log { DamagedRecord, Mark }
import ./page { PageNumber, page_size }
import ./page_check
import ./plan { Plan, differing_pages }
import ./problem { Problem }
import ./remote { Remote }
import ./replica { Replica }
import ./report

// Each request asks for twice as much as the last. Starting small lets a link that keeps dropping
// make progress, and growing keeps round trips and syncs from taking over on one that doesn't.
const first_request_size = max(page_size, log.max_record_size)
const max_request_size = 1 << 20

fn next_request_size(size: Int) -> Int { min(2 * size, max_request_size) }

pub fn run(
  edit target: Replica,
  edit source: Remote,
  plan: Plan,
  export_to: Path,
  export_name: Str,
) {
  proved require plan.stranded().to == target.control.head

  // Nothing is written to a copy until the stranded changes are durably in the export.
  claim never uses files except [files.read, export.save, Replica.settle, overwrite]
  claim before Replica.settle(_) { is_exported(plan, old target.control.head, export_to) }
  claim before overwrite(_, _, _) { is_exported(plan, old target.control.head, export_to) }

  // No page but the plan's crosses the link, unless the pages have failed their check.
  claim before Remote.read_pages(_, wanted) {
    page_check.require_sound failed _ or every page in wanted { plan.needed.has(page) }
  }

  // It stays the copy that it was, wherever it's stopped.
  claim before Replica.save(_, saved) { saved.copy_id == old target.control.copy_id }

  // It only succeeds once every planned page has been written, and the pages have passed their
  // check.
  claim if succeeds {
    every page: PageNumber { not plan.needed.has(page) or is_written(page) }
  }

  claim if succeeds { last page_check.require_sound returned _ }

  // It ends with the source's control file, apart from its own id and where its log starts.
  claim if succeeds {
    identical(target.control, Control {
      ..plan.goal,
      base: plan.kept.base,
      state: :settled,
      copy_id: old target.control.copy_id,
    })
  }

  if plan.export_size() > 0 {
    export.save(export_to, export_name, export.changes_in(target, plan.to_export))
  }

  Console.print(report.exported(plan, export_name))
  if target.first_lost_page() is none { target.settle() }
  overwrite(edit target, edit source, plan)
}

spec fn is_exported(plan: Plan, head: Mark, path: Path) -> Bool {
  plan.stranded().to == head
    and ((every stretch in plan.to_export { stretch.from.number == stretch.to.number })
      or any export.changes_in(_, stretches) returned contents {
        stretches == plan.to_export and export.save(path, _, contents) returned _
      })
}

fn overwrite(edit target: Replica, edit source: Remote, plan: Plan) {
  claim never uses files except [files.read, Replica.save, fetch_log, fetch_pages]

  // The copy stays half-rewound until its pages have been checked against the source's digest.
  claim before Replica.save(_, saved) {
    saved.digest == plan.goal.digest
      and (saved.is_half_rewound() or last page_check.require_sound returned _)
  }

  claim if succeeds {
    target.control == Control {
      ..plan.goal,
      base: plan.kept.base,
      state: :settled,
      copy_id: old target.control.copy_id,
    }
  }

  KeptLog { base, fetched_after, head, .. } = plan.kept
  identity = source.identity(plan.goal)
  reach = target.control.next_reach(plan.goal.head, plan.stranded().from)
  state = HalfRewound { source: identity, stale: plan.needed, fetched_after, reach }.state()
  target.save(Control { ..plan.goal, base, head, state, copy_id: target.control.copy_id })

  // The log comes first, since it has to list every change that's in a page that isn't stale.
  fetch_log(edit target, edit source, plan.goal.head)
  fetch_pages(edit target, edit source, plan.needed)
  page_check.require_sound(target) catch Problem(_) {
    repair(edit target, edit source)
    page_check.require_sound(target)
  }

  target.save(Control { ..target.control, state: :settled })
}

// Fetches the pages that differ although neither log says so, as after damage to the disk.
fn repair(edit target: Replica, edit source: Remote) {
  wrong = differing_pages(target, edit source, target.control.page_count)
  target.save(target.control.with_stale(wrong))
  fetch_pages(edit target, edit source, wrong)
  Console.print(report.repaired(wrong.count()))
}

fn fetch_log(edit target: Replica, edit source: Remote, goal: Mark) {
  proved require target.control.is_half_rewound()
  claim target.control.is_half_rewound()
  claim before Replica.write_records(written, _) { written.control.is_half_rewound() }
  claim if succeeds {
    identical(target.control, Control { ..old target.control, head: goal })
  }

  // Each reply moves the head on, and that's saved before the next request. So they come to an end.
  claim before Remote.read_log(_, _, _) { Replica.save.calls.size == Remote.read_log.calls.size }
  claim before Replica.save(replica, saved) { saved.head.end > replica.control.head.end }
  claim before Remote.read_log(_, _, _) {
    Remote.read_log.calls.size < goal.end - old target.control.head.end
  }

  target.write_records([])  // This drops the stranded records, even if there are none to fetch.
  var size = first_request_size, bytes = List<u8>()  // A reply may end partway through a record.
  while target.control.head.end < goal.end {
    decreases goal.end - target.control.head.end
    invariant identical(target.control, Control { ..old target.control, head: target.control.head })
    invariant Replica.save.calls.size == Remote.read_log.calls.size
    invariant Remote.read_log.calls.size <= target.control.head.end - old target.control.head.end

    from = target.control.head
    bytes.append(source.read_log(from.end + bytes.size, min(from.end + size, goal.end)))
    head = log.scan(bytes, from) catch DamagedRecord { number } {
      fail Problem.damaged_record(source.name(), number)
    }

    target.write_records(bytes[..head.end - from.end])
    bytes.remove_range(0, head.end - from.end)
    target.save(Control { ..target.control, head })
    size = next_request_size(size)
  }

  if target.control.head != goal { fail Problem.damaged_record(source.name(), goal.number) }
}

spec fn is_written(page: PageNumber) -> Bool {
  any Disk.write_pages(_, batch) returned _ { batch.numbers.has(page) }
}

// Whether `left` has just the pages of `stale` that haven't been written.
spec fn is_left_to_fetch(left: BitSet, stale: BitSet) -> Bool {
  every page: PageNumber { left.has(page) == (stale.has(page) and not is_written(page)) }
}

fn fetch_pages(edit target: Replica, edit source: Remote, stale: BitSet) {
  // A page is saved as stale before it's written, or one whose sync failed could pass for fetched.
  proved require target.control.half_rewound() is some(unfinished) and unfinished.stale == stale
  claim before Replica.save(_, saved) { saved.is_half_rewound() }
  claim identical(target.control, Control { ..old target.control, state: target.control.state })

  // It asks only for stale pages, none twice, and writes what it's sent.
  claim before Remote.read_pages(_, wanted) {
    wanted.size > 0 and every page in wanted { stale.has(page) and not is_written(page) }
  }

  claim before Disk.write_pages(_, batch) { last Remote.read_pages returned batch }

  // Before each request, the control file lists just the pages that are left, so no try is wasted.
  claim before Remote.read_pages(_, _) { Replica.save.calls.size == Remote.read_pages.calls.size }
  claim before Replica.save(_, _) { Disk.write_pages.calls.size == Remote.read_pages.calls.size }
  claim before Replica.save(_, saved) {
    saved.half_rewound() is some(unfinished) and is_left_to_fetch(unfinished.stale, stale)
  }

  // The requests come to an end, and then every page has been written.
  claim before Remote.read_pages(_, _) { Remote.read_pages.calls.size < stale.list().size }
  claim if succeeds {
    every page: PageNumber { not stale.has(page) or is_written(page) }
  }

  // Any stale pages at the end are cut off too, since a failed sync may have spoiled their blocks.
  var kept: Size = target.control.page_count
  while kept > 0 and stale.has(kept - 1) { kept -= 1 }
  target.disk.cut_pages(kept)

  numbers = stale.list().map(number => u32(number))
  var left = copy stale, done = 0, size = first_request_size
  while done < numbers.size {
    decreases numbers.size - done
    invariant size >= page_size and 0 <= done <= numbers.size and target.control.is_half_rewound()
    invariant identical(target.control, Control {
      ..old target.control,
      state: target.control.state,
    })

    invariant Replica.save.calls.size == Remote.read_pages.calls.size <= done
    invariant Disk.write_pages.calls.size == Remote.read_pages.calls.size
    invariant every page: PageNumber { is_written(page) == numbers[..done].has(page) }
    invariant is_left_to_fetch(left, stale)

    wanted = numbers[done..].first_items(size / page_size)
    target.disk.write_pages(source.read_pages(wanted))
    remove_pages(edit left, wanted)
    target.save(target.control.with_stale(left))
    done += wanted.size
    size = next_request_size(size)
  }
}

fn remove_pages(edit pages: BitSet, numbers: [PageNumber]) {
  claim every page: PageNumber {
    pages.has(page) == ((old pages).has(page) and not numbers.has(page))
  }

  for number in numbers { pages.remove(number) }
}

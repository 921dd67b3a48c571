// Works out what a rewind has to do. Nothing here writes.
import bitset { BitSet }
import ./control { Control }
import ./fork
import ./log { Mark }
import ./problem { Problem }
import ./remote { Remote }
import ./replica { Replica }

pub data Plan {
  goal: Control,            // the source's
  fork: Mark,               // the last record that both copies have
  target_changes: Changes,  // these are the stranded ones
  source_changes: Changes,
  needed: BitSet,  // the pages to fetch
}

// What one copy has done since the fork.
pub data Changes { records: Size, pages: BitSet }

pub fn make(target: Replica, edit source: Remote) -> Plan {
  claim never uses files except [files.read]

  goal = source.describe()
  if goal.id != target.control.id { fail Problem.unrelated(target.name(), source.name()) }
  if not target.has_whole_log() { fail Problem.log_cut_short(target.name()) }
  shared = fork.find(target, edit source, goal.base) else {
    fail if goal.base.end > target.control.base.end {
      Problem.log_trimmed(source.name(), goal.base.number)
    } else {
      Problem.log_trimmed(target.name(), target.control.base.number)
    }
  }

  target_changes = Changes {
    records: target.control.head.number - shared.number,
    pages: target.pages_touched_since(shared),
  }

  source_changes = Changes {
    records: goal.head.number - shared.number,
    pages: source.pages_touched_since(shared),
  }

  var changed_here = copy target_changes.pages
  if target.control.state is :rewinding(stale) { changed_here.add_all(stale) }
  needed = pages_to_fetch(changed_here, source_changes.pages, goal.page_count)
  Plan { goal, fork: shared, target_changes, source_changes, needed }
}

// A page past the source's end isn't fetched, since it's cut off.
fn pages_to_fetch(changed_here: BitSet, changed_there: BitSet, page_count: Size) -> BitSet {
  claim every page: Size {
    result.has(page) == (page < page_count and (changed_here.has(page) or changed_there.has(page)))
  }

  var pages = copy changed_here
  pages.add_all(changed_there)
  pages.retain_all(BitSet.new().complement(below: page_count))
  pages
}

// Finds the last record that two logs share. Both the reading and the round trips depend on how far
// back that is, and not on how long the logs are.
import ./log { Mark, Stretch }
import ./problem { Problem }
import ./remote { Remote, is_shared, is_unshared }
import ./replica { Replica, Walk }

// A round trip costs far more than a mark does, so each one asks about this many.
const fan_out = 16

// Whether the source has this mark, and the target has no next one that the source has too.
pub spec fn is_last_shared(mark: Mark, head: Mark) -> Bool {
  is_shared(mark)
    and (mark == head
      or any log.step_back(_, next, _) returned previous { previous == mark and is_unshared(next) })
}

// Whether the source has denied a mark so old that one of the logs has none before it.
pub spec fn is_out_of_reach(target_base: Mark, source_base: Mark) -> Bool {
  any Replica.has_mark(_, mark) returned false { mark.end <= max(target_base.end, source_base.end) }
}

// Searches a stretch of the target's log. Returns none if the source shares no mark of that,
// because it or the source's log starts after the fork.
pub fn find(target: Replica, edit source: Remote, searched: Stretch, source_base: Mark) -> Mark? {
  claim never uses Replica.has_mark except [Remote.count_unshared]
  claim if succeeds {
    match result {
      some(found) => is_last_shared(found, searched.to)
      none => is_out_of_reach(searched.from, source_base)
    }
  }

  // The source would deny an older mark even if it had once been shared.
  oldest = max(searched.from.end, source_base.end)

  // These are the target's marks, newest first. The first `unshared` are known not to be shared.
  var walk = Walk(searched.to), marks: List<Mark> = [walk.mark], unshared = 0
  while source.count_unshared([walk.mark]) == 1 {
    decreases walk.mark.end
    invariant 0 <= unshared < marks.size and is_walked(marks, searched.to, walk.mark)
    invariant unshared == 0 or is_unshared(marks[unshared - 1])

    if walk.mark.end <= oldest { return none }
    unshared = marks.size
    spec denied = walk.mark
    while walk.mark.end > oldest and marks.size < unshared * fan_out {
      decreases walk.mark.end
      invariant unshared == marks.size or walk.mark.end < denied.end
      invariant unshared <= marks.size and is_walked(marks, searched.to, walk.mark)
      invariant unshared < marks.size or walk.mark.end > oldest

      // Damage only matters once every mark after it has been denied.
      target.walk_back(edit walk, searched.from) catch Problem(problem) {
        if marks.size == unshared or problem is not :damaged_record(_, _) { fail problem }
        break
      }

      marks.push(walk.mark)
    }
  }

  var span = Span { low: unshared, high: marks.size - 1 }
  while span.low < span.high {
    decreases span.high - span.low
    invariant 0 <= span.low <= span.high < marks.size and is_shared(marks[span.high])
    invariant span.low == 0 or is_unshared(marks[span.low - 1])

    probes = span.probes()
    span.narrow(probes, source.count_unshared(probes.map(at => marks[at])))
  }

  marks[span.high]
}

// Whether the marks were read back one by one, from `newest` to `oldest`.
spec fn is_walked(marks: [Mark], newest: Mark, oldest: Mark) -> Bool {
  marks.first() == newest
    and marks.last() == oldest
    and every i in 1..marks.size { log.is_stepped(marks[i - 1], marks[i]) }
}

// The positions that could be the first shared one. None before `low` is shared, and `high` is.
data Span { low: Int, high: Int }

// Returns evenly spaced positions to ask about.
fn Span.probes(self) -> List<Int> {
  require 0 <= @low < @high
  claim result.size > 0
  claim every at in result { @low <= at < @high }
  claim every i in 1..result.size { result[i - 1] < result[i] }

  stride = (@high - @low).ceil_div(fan_out)
  List.filled_by((@high - @low).ceil_div(stride), i => @low + i * stride)
}

// `count` is how many of the probes come before the first shared one.
fn Span.narrow(edit self, probes: [Int], count: Size) {
  if count > 0 { @low = probes[count - 1] + 1 }
  if count < probes.size { @high = probes[count] }
}

test "every fork among 256 marks is found in two round trips" {
  for last in 1..=256 {
    for fork in 1..=last {
      var span = Span { low: 1, high: last }, round_trips = 0
      while span.low < span.high {
        round_trips += 1
        probes = span.probes()
        span.narrow(probes, probes.count(position => position < fork))
      }

      expect span.high == fork and round_trips <= 2
    }
  }
}

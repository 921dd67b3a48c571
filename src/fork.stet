// Finds the last record that two logs share. Both the reading and the round trips depend on how far
// back that is, and not on how long the logs are.
import ./log { Mark }
import ./remote { Remote }
import ./replica { Replica }

// A round trip costs far more than a mark does, so each one asks about this many.
const fan_out = 16

// Returns none if the logs share no mark, because one of them has been trimmed past the fork.
pub fn find(target: Replica, edit source: Remote, source_base: Mark) -> Mark? {
  // These are the target's marks, newest first. The first `unshared` are known not to be shared.
  var marks: List<Mark> = [target.control.head], unshared = 0
  while source.count_unshared([marks[marks.size - 1]]) == 1 {
    // No older mark can be shared, so the log isn't read, and damage to it doesn't matter.
    if marks[marks.size - 1].end <= source_base.end { return none }

    unshared = marks.size
    target.walk_back(copy marks[unshared - 1], mark => {
      // The source would deny an older mark even if it had once been shared.
      if mark.end < source_base.end { return false }
      marks.push(mark)
      marks.size < unshared * fan_out
    })

    if marks.size == unshared { return none }
  }

  position = first_shared(unshared, marks.size - 1, positions => {
    source.count_unshared(positions.map(at => marks[at]))
  })

  marks[position]
}

// Returns the first shared position, given that none before `first` is shared and that `last` is.
// `count_unshared` says how many of the positions that it's given come before the first shared one.
fn first_shared<E>(first: Int, last: Int, count_unshared: fn([Int]) -> Size fails E) -> Int {
  var low = first, high = last
  while low < high {
    stride = (high - low).ceil_div(fan_out)
    positions = List.filled_by((high - low).ceil_div(stride), i => low + i * stride)
    count = count_unshared(positions)
    if count > 0 { low = positions[count - 1] + 1 }
    if count < positions.size { high = positions[count] }
  }

  high
}

test "every fork among 256 marks is found in two round trips" {
  for last in 1..=256 {
    for fork in 1..=last {
      var round_trips = 0
      found = first_shared(1, last, positions => {
        round_trips += 1
        positions.count(position => position < fork)
      })

      expect found == fork and round_trips <= 2
    }
  }
}

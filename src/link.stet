// A simulated link. It counts what crosses it and works out how long that would take, but it
// doesn't wait.
import ./problem { Problem }

// Each message is sent after its size.
const frame_size = 4

pub type Rate = Int where it > 0, "must be at least 1"

pub data Conditions {
  kilobits_per_second: Rate,
  round_trip: Duration,
  drops_after: Size? = none,  // bytes, in both directions together
}

pub data Traffic { bytes: Size = 0, round_trips: Size = 0 }

pub type Link { pub readonly conditions: Conditions, pub readonly traffic: Traffic }

pub fn Link.new(conditions: Conditions) -> Link { Link { conditions, traffic: Traffic {} } }

// Sends a request to the other end, and returns its reply.
pub fn Link.exchange<E>(
  edit self,
  request: [u8],
  other_end: fn([u8]) -> List<u8> fails E | Problem,
) -> List<u8> {
  // Both messages are counted, each with its size in 4 bytes.
  claim if succeeds {
    @traffic.bytes == old @traffic.bytes + 4 + request.size + 4 + result.size
  }

  claim if succeeds { @traffic.round_trips == old @traffic.round_trips + 1 }

  @carry(request)
  reply = other_end(request)
  @carry(reply)
  @traffic.round_trips += 1
  reply
}

fn Link.carry(edit self, message: [u8]) {
  total = @traffic.bytes + frame_size + message.size
  if @conditions.drops_after is some(limit) and total > limit { fail Problem.link_dropped(limit) }
  @traffic.bytes = total
}

pub fn Conditions.time_for(self, traffic: Traffic) -> Duration {
  // A kilobit a second is a bit a millisecond.
  sending = Duration.from_ms((traffic.bytes * 8).ceil_div(@kilobits_per_second))
  sending + @round_trip * traffic.round_trips
}

test "both directions are counted, until the link drops" {
  var link = Link(Conditions { kilobits_per_second: 8, round_trip: 600ms, drops_after: 40 })
  expect link.exchange("abcd", request => request + request) == "abcdabcd".bytes
  expect link.traffic == Traffic { bytes: 20, round_trips: 1 }
  expect link.conditions.time_for(link.traffic) == 620ms

  _ = link.exchange("abcd", request => request + request)
  expect link.exchange("", _ => []) fails Problem.link_dropped(40)
}

// The simulated network, which decides whether and when each message arrives.
import random
import ./event { Percent }
import ./lease { HostId }
import ./timing { Timing }

pub data Network {
  max_delay: Int,
  loss: Percent = 0,
  blocked: Set<(HostId, HostId)> = Set(),  // from, to
  carries_copies: Bool = true,
}

pub fn Network.healthy(timing: Timing) -> Network { Network { max_delay: timing.healthy_delay() } }

pub fn Network.block(edit self, from: HostId, to: HostId) { @blocked.add((from, to)) }

pub fn Network.cut(edit self, one: HostId, other: HostId) {
  @block(one, other)
  @block(other, one)
}

pub fn Network.is_open(self, from: HostId, to: HostId) -> Bool {
  from == to or not @blocked.has((from, to))
}

// The delay of each delivery of one message. A network that loses messages repeats some too.
pub fn Network.delays(self, from: HostId, to: HostId, edit rng: random.Rng) -> List<Int> {
  if from == to { return [0] }
  if not @is_open(from, to) or rng.below(100) < @loss { return [] }
  deliveries = if rng.below(100) < @loss { 2 } else { 1 }
  List.filled_by(deliveries, _ => rng.between(0, @max_delay))
}

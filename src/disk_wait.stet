// One node's count of how long a group with a `wait-for-disk` still has to stay down. Times are
// readings of the node's own clock.
//
// A group may be running where this node can't hear it, but only on the votes of a majority. So
// each voter counts the wait from the end of its promises, and tells the others what's left. Any
// majority that could restart the group has a voter in it that backed the last run.
//
// The record survives a reboot, as the disks' dates do.
import ./lease { HostId }
import ./timing { Timing, Wait }

// What a node tells another about a group's wait.
pub data WaitNews {
  left: Int,  // by its count as a voter
  left_since_boot: Int,
  has_planned_room: Bool,  // it would be taking the group over, but for the wait
  skips_wait: Bool,        // it has an order, or seems to have the latest disks
  has_majority: Bool,
}

// This node's votes for one host. `asked_at` is the latest request, by that host's clock.
data Backing { asked_at: Int, wait_ends: Int }

pub type DiskWait {
  timing: Timing,
  pub readonly length: Int,  // what the clock has to count
  after_own_run: Int,        // when the wait ends, if the group last ran here
  backings: List<Backing?>,  // by host
}
  claim every method { @length == old @length }

pub fn DiskWait.new(timing: Timing, wait: Wait, hosts: Size, now: Int) -> DiskWait {
  DiskWait {
    timing,
    length: timing.counted_wait(wait),
    after_own_run: now,
    backings: List.filled(hosts, none),
  }
}

// The group is running here, and may be until the watchdog's deadline.
pub fn DiskWait.note_running(edit self, now: Int) {
  @after_own_run = now + @timing.watchdog() + @length
}

pub fn DiskWait.note_vote(edit self, host: HostId, asked_at: Int, now: Int) {
  @backings[host] = Backing {
    asked_at: max(asked_at, @backings[host]?.asked_at else asked_at),
    wait_ends: now + @timing.safe_wait() + @length,
  }
}

// What's left of the wait since the group last ran here, or none if it may still be running.
pub fn DiskWait.own_left(self, now: Int) -> Int? {
  left = max(@after_own_run - now, 0)
  if left <= @length { left } else { none }
}

// A host has sent its `own_left`. If this node's votes for it had lapsed by then, that shows what
// came of them, so a host that asks and never starts doesn't begin the wait again. Two clocks can
// share a count, since neither is faster than the limit.
pub fn DiskWait.note_outcome(edit self, host: HostId, sent_at: Int, left: Int, now: Int) {
  if edit @backings[host] is some(backing) and sent_at >= backing.asked_at + @timing.lease {
    backing.wait_ends = min(backing.wait_ends, if left == 0 { now } else { now + left + 1 })
  }
}

// The wait has passed since the group's last run here, and since any that another host than `asker`
// may have had on this node's vote.
pub spec fn DiskWait.is_over_for(self, asker: HostId, now: Int) -> Bool {
  @after_own_run <= now and every host, backing in @backings {
    if host != asker and backing is some(given) { given.wait_ends <= now }
  }
}

// What's left of the wait. The votes for the asker don't count, since it knows what came of them.
pub fn DiskWait.left_for(self, asker: HostId, now: Int) -> Int {
  claim result >= 0 and (result == 0) == @is_over_for(asker, now)

  var end = max(@after_own_run, now)
  for host, backing in @backings {
    if host != asker and backing is some(given) { end = max(end, given.wait_ends) }
  }

  end - now
}

// One node's count of how long a group with a `wait-for-disk` still has to stay down. Times are
// readings of the node's own clock.
//
// A group may be running where this node can't hear it, but only on the votes of a majority. So
// each voter counts the wait from the end of its promises, and tells the others what's left. Any
// majority that could restart the group has a voter in it that backed the last run.
//
// The record survives a reboot, as the disks' dates do.
import ./lease { HostId }
import ./timing { Timing, Wait }

pub type DiskWait {
  timing: Timing,
  pub readonly length: Int,  // what the clock has to count
  after_own_run: Int,        // when the wait ends, if the group last ran here
  after_votes: List<Int>,    // by host: when it ends, if it last ran there on this node's vote
}

pub fn DiskWait.new(timing: Timing, wait: Wait, hosts: Size, now: Int) -> DiskWait {
  DiskWait {
    timing,
    length: timing.counted_wait(wait),
    after_own_run: now,
    after_votes: List.filled(hosts, now),
  }
}

// The group is running here, and may be until the watchdog's deadline.
pub fn DiskWait.note_running(edit self, now: Int) {
  @after_own_run = now + @timing.watchdog() + @length
}

pub fn DiskWait.note_vote(edit self, host: HostId, now: Int) {
  @after_votes[host] = now + @timing.safe_wait() + @length
}

// What's left of the wait. The votes for the asker don't count, since it knows what came of them.
pub fn DiskWait.left_for(self, asker: HostId, now: Int) -> Int {
  var end = max(@after_own_run, now)
  for host, after in @after_votes {
    if host != asker { end = max(end, after) }
  }

  end - now
}

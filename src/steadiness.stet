// A node's record of its own failures, which tells it when to stand aside for a group.
//
// The others wait for a host that returns, since its disks lose nothing, and each of its requests
// for votes starts their safe wait again. So if it returns and then fails again, it has to let them
// go ahead. Only the node itself can tell, since it may answer every poll and yet never get to act.
// `Node.stands_aside` has the last word, since the others may have no majority without it.
//
// The record survives a reboot, as the disks' dates do. Times are readings of the node's own clock.
import ./closet { Closet, GroupId }
import ./timing { Timing, Wait }

// The time since a group was last known to be running well.
data Outage {
  since: Int,
  ran_here: Bool = false,
  back_at: Int? = none,  // when this node was first in contact with another after that
  restarted_at: Int? = none,
  moving_at: Int? = none,  // when this node was last well, and moving the group away
}

pub type Steadiness {
  timing: Timing,
  counted_takeover: Int,  // from `timing`, and needed for every reply
  waits: List<Wait>,      // by group
  pub readonly last_heartbeat: Int,
  pub readonly failed_at: Int,
  lost_poll_at: Int,
  outages: List<Outage>,  // by group
}

pub fn Steadiness.new(closet: Closet, now: Int) -> Steadiness {
  Steadiness {
    timing: closet.timing,
    counted_takeover: closet.timing.counted_takeover(),
    waits: closet.groups.map(group => group.wait()),
    last_heartbeat: now,
    failed_at: now,
    lost_poll_at: now,
    outages: closet.groups.map(_ => Outage { since: now }),
  }
}

// The most that the clock counts between heartbeats. A fast one's readings skip some milliseconds.
pub fn Steadiness.longest_gap(self) -> Int { @timing.heartbeat + 1 }

pub fn Steadiness.next_heartbeat(self) -> Int { @last_heartbeat + @longest_gap() }

pub fn Steadiness.note_failure(edit self, at: Int) { @failed_at = max(@failed_at, at) }

// No majority answered the last heartbeat's poll in time for the next.
pub fn Steadiness.note_lost_poll(edit self) { @lost_poll_at = @last_heartbeat }

// A node only finds out that it was frozen when it next does something.
pub fn Steadiness.note_awake(edit self, now: Int) {
  if now > @next_heartbeat() { @note_failure(now - @longest_gap()) }
}

pub fn Steadiness.note_heartbeat(edit self, now: Int) {
  @note_awake(now)
  @last_heartbeat = now
}

// Another node heard from this one. In the heartbeat after a group was last seen running, that may
// have been before the failure, so it doesn't count as a return.
pub fn Steadiness.note_contact(edit self, at: Int) {
  gap = @longest_gap()
  for edit outage in @outages {
    if outage.back_at is none and at > (outage.moving_at else outage.since) + gap {
      outage.back_at = at
    }
  }
}

// Stopping a group to move it isn't a failure, so the node has nothing to return from.
pub fn Steadiness.note_moving(edit self, id: GroupId, now: Int) {
  @outages[id].back_at = none
  @outages[id].moving_at = now
}

pub fn Steadiness.note_running_elsewhere(edit self, id: GroupId, at: Int) {
  if at > @outages[id].since { @outages[id] = Outage { since: at } }
}

pub fn Steadiness.note_start(edit self, id: GroupId, now: Int) {
  if @outages[id].back_at is not none { @outages[id].restarted_at = now }
}

// A restart here only ends the outage once it has outlasted the votes that it began with.
pub fn Steadiness.note_running_here(edit self, id: GroupId, now: Int) {
  if @outages[id].restarted_at is some(then) and now < then + @timing.lease { return }
  @outages[id] = Outage { since: now, ran_here: true }
}

// It has come back during the group's outage and failed again, and was still failing after a safe
// wait. By then it would have lost the group if it had just stayed away.
pub fn Steadiness.stands_aside(self, id: GroupId, now: Int) -> Bool {
  outage = @outages[id]
  back = outage.back_at else return false
  var forgiven_until = max(back, outage.since + @timing.safe_wait())

  // A host that only has copies holds nobody up by failing while they all have to wait.
  if not outage.ran_here { forgiven_until += @timing.counted_wait(@waits[id]) }
  if @failed_at > forgiven_until { return true }

  // A lost poll may be the network's fault. It only counts against the host that the others are
  // waiting for, and only once that has had a lease in which to restart the group.
  @lost_poll_at > forgiven_until and outage.ran_here and now >= back + @timing.lease
}

// When a takeover would be over, if the group's host failed just after it was last heard from.
pub fn Steadiness.takeover_ends(self, id: GroupId, after_wait: Bool) -> Int {
  ends = @outages[id].since + @longest_gap() + @counted_takeover
  if after_wait { ends + @longest_wait(id) } else { ends }
}

// The group was this node's, and the others may not have finished taking it over.
pub fn Steadiness.awaits_takeover(self, id: GroupId, now: Int, after_wait: Bool) -> Bool {
  outage = @outages[id]
  ends = outage.since + @timing.watchdog() + 3 * @counted_takeover
  outage.ran_here and now < if after_wait { ends + @longest_wait(id) } else { ends }
}

// The most that this clock counts while the slowest one counts the group's wait.
fn Steadiness.longest_wait(self, id: GroupId) -> Int {
  if @waits[id] == 0 { 0 } else { @timing.most_counted(@timing.longest_wait(@waits[id])) }
}

// The two ends of a move. Times are readings of that node's own clock.
//
// At each heartbeat, the new host asks the old one for a shipment of the group's disks. Once those
// are arriving, the old host stops asking for votes, and runs the group until they lapse, so that
// the safe wait passes with the group still up. It then ships a last copy, and the new host asks
// for the votes. If the new host stops being ready at any point, the old one asks for them again.
import ./closet { GroupId }
import ./lease { HostId }
import ./replica { Phase }
import ./timing { Timing }
import ./units { million }

// All of a group's disks. `age` is what the sender's clock has counted since they were last in use.
pub data Shipment { group: GroupId, asked_at: Int, age: Int, is_last: Bool }

// News has to be newer than a lease, so that the old host can often change its mind before it
// stops.
pub fn is_fresh(timing: Timing, asked_at: Int, now: Int) -> Bool {
  now - asked_at <= timing.lease / 2
}

pub type Stage = copying | letting_go | handing_over | taking_back(since: Int)

pub data Departure { to: HostId, ordered_at: Int, stage: Stage = :copying }

// The stage after a heartbeat, or none if the group stays without ever having stopped.
pub fn Departure.next_stage(
  self,
  timing: Timing,
  phase: Phase,
  is_ready: Bool,
  now: Int,
) -> Stage? {
  if @stage is :taking_back(_) { return @stage }
  if phase is not :running {
    is_on_course = @stage is :handing_over or (@stage is :letting_go and phase is :stopping)
    return if is_on_course and is_ready { :handing_over } else { :taking_back(now) }
  }

  if @stage is :letting_go and is_ready { return :letting_go }

  // It doesn't stop the group for a move that has no time left to finish.
  if timing.longest(now - @ordered_at) + timing.takeover() > timing.move_limit() { return none }
  if is_ready { :letting_go } else { :copying }
}

pub data Arrival {
  from: HostId,
  ordered_at: Int,
  copied_at: Int? = none,  // when it asked for the latest shipment that has come
  has_last_copy: Bool = false,
  can_host: Bool = false,  // it had a majority and the memory at its last heartbeat
}

// However much true time the clock's readings may stand for, the move hasn't run out of it.
pub spec fn Arrival.is_in_time(self, timing: Timing, now: Int) -> Bool {
  every passed: Int {
    if passed * (million - timing.drift) < (now - @ordered_at + 1) * million {
      passed < 3 * timing.takeover()
    }
  }
}

pub fn Arrival.is_open(self, timing: Timing, now: Int) -> Bool {
  claim if result { @is_in_time(timing, now) }

  timing.longest(now - @ordered_at) < timing.move_limit()
}

pub fn Arrival.is_ready(self, timing: Timing, now: Int) -> Bool {
  @can_host and @is_open(timing, now) and @copied_at is some(then) and is_fresh(timing, then, now)
}

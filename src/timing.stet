// The cluster's time settings, and the waits that follow from them. All are in milliseconds.
import ./units { Milliseconds, million, second }

pub type Period = Int where second <= it <= 365 * units.day
pub type Wait = Int where 0 <= it <= units.day  // a `wait-for-disk`
pub type Drift = Int where 0 <= it <= 500_000

pub data Timing {
  heartbeat: Period = 2 * second,   // how often a node speaks and decides
  lease: Period = 20 * second,      // how long a vote lets a node run a service
  stop_time: Period = 10 * second,  // how long a service gets to stop before it's killed
  drift: Drift = 1000,              // the most that any clock gains or loses, in parts per million
}

// The nanoseconds that the slowest and the fastest allowed clock count in a true millisecond.
pub fn Timing.slowest(self) -> Int { million - @drift }
pub fn Timing.fastest(self) -> Int { million + @drift }

// How long a service can outlive the last time that its node found a majority behind it.
pub fn Timing.watchdog(self) -> Int { @heartbeat + @stop_time }

// How long after asking for a vote a node may still be running a service on the strength of it.
pub fn Timing.fence_time(self) -> Int { @lease + @watchdog() }

// How long a voter waits after its last vote for one node before it votes for another.
pub fn Timing.safe_wait(self) -> Int {
  // The fastest clock takes as long to count this as the slowest takes to count the fence time.
  // The spare millisecond is for the fraction that a clock's reading leaves out.
  claim (result - 1) * @slowest() >= @fence_time() * @fastest()

  (@fence_time() * @fastest()).ceil_div(@slowest()) + 1
}

// The most true time that can pass between two readings of a clock that are `counted` apart.
pub fn Timing.longest(self, counted: Int) -> Int {
  claim every passed: Int {
    if passed * (million - @drift) < (counted + 1) * million { passed <= result }
  }

  ((counted + 1) * million).floor_div(@slowest())
}

// The longest that a healthy network takes to deliver a message. Only speed depends on this.
pub fn Timing.healthy_delay(self) -> Int { @heartbeat / 10 }

// The most true time from a single failure to the restart, on a healthy network. After the safe
// wait, a heartbeat each goes on reporting that the votes are free, asking for them and starting.
// The fourth covers the messages' delays.
pub fn Timing.takeover(self) -> Int { @longest(@safe_wait() + 4 * @heartbeat) }

// A machine that can speak but not hear goes on collecting promises for a lease, so the safe wait
// for it begins that much later.
pub fn Timing.slowest_takeover(self) -> Int { @longest(@lease + @safe_wait() + 4 * @heartbeat) }

// The true time after which an unfinished move ends.
pub fn Timing.move_limit(self) -> Int { 3 * @takeover() }

// The most that any clock counts in this much true time.
pub fn Timing.most_counted(self, passed: Int) -> Int { (passed * @fastest()).ceil_div(million) }

pub fn Timing.counted_takeover(self) -> Int { @most_counted(@takeover()) }

// What a clock has to count before a wait is sure to be over.
pub fn Timing.counted_wait(self, wait: Wait) -> Int {
  // However fast the clock is, and whatever fraction its readings leave out.
  claim every passed: Size {
    if passed * (million + @drift) > (result - 1) * million { passed >= wait }
  }

  if wait == 0 { 0 } else { @most_counted(wait) + 1 }
}

// The most true time that a wait adds to a takeover.
pub fn Timing.longest_wait(self, wait: Wait) -> Int {
  if wait == 0 { 0 } else { @longest(@counted_wait(wait)) }
}

// The oldest that a node can judge a copy to be at a takeover, if it asks for a new one at the
// age `refreshed_at`. The failure may come just before that request, up to two heartbeats late, is
// answered.
pub fn Timing.age_at_takeover(self, refreshed_at: Milliseconds, wait: Wait = 0) -> Int {
  @longest(refreshed_at + 2 * @heartbeat + @most_counted(@slowest_takeover() + @longest_wait(wait)))
}

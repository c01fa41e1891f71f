// One group on one node: its lease, its disks, and the rules for starting and stopping it. Times
// are readings of the node's own clock.
import ./closet { Closet, Group }
import ./handover { Arrival, Departure, Shipment, Stage }
import ./lease { HostId, Lease, Vote }
import ./obstacle { Obstacle }
import ./timing { Period, Timing }
import ./units { Milliseconds, million }

// A parked group has stopped for a move, and keeps its memory here in case that fails.
pub type Phase = idle | asking | running | stopping | parked

// What entitles a node to start from the data that it has.
pub type Basis = latest_disks | last_copy | young_copies | owners_order

// `as_of` is no later than the moment when the data was current. It's none if there's no data.
pub data Volume { service: Text, max_age: Milliseconds, interval: Period?, as_of: Int? }

pub type Replica {
  pub readonly lease: Lease,
  pub readonly phase: Phase = :idle,
  pub readonly volumes: List<Volume>,  // one for each service that has a disk
  pub readonly ordered_until: Int? = none,
  pub readonly departure: Departure? = none,
  pub readonly arrival: Arrival? = none,
  last_copy_at: Int? = none,  // when one last came
}
  // Only the owner makes an order, or extends one.
  claim every method except [order_restore] {
    @ordered_until is none or @ordered_until == old @ordered_until
  }

  // A group only takes up memory once the node has chosen to ask for it.
  claim every method except [begin_asking] {
    if old @phase is :idle { @phase is :idle }
  }

  // Once it has started, its memory is only free again after the watchdog's deadline or a reboot.
  claim every method except [renew_or_stop, reboot] {
    if (old self).is_live() { @is_live() }
  }

  // The owner's limits never change. Each method that may date a disk has a claim that says how.
  claim every method {
    @volumes.size == old @volumes.size
      and every index, volume in @volumes { volume.max_age == (old @volumes)[index].max_age }
  }
  claim every method except [
    try_to_start,
    renew_or_stop,
    hold,
    accept_copy,
    accept_shipment,
    follow_departure,
  ] { @volumes == old @volumes }

pub fn Replica.new(closet: Closet, group: Group, me: HostId, now: Int) -> Replica {
  claim result.phase is :idle

  // Every disk has its owner's limit, and is as old as the file says.
  claim every service in group.services {
    if service.storage is some(storage) {
      listed = storage.copies.first_where(kept => kept.host == me)
      any volume in result.volumes {
        volume.max_age == storage.max_age
          and if me == group.home {
            volume.as_of == now
          } else if listed is some(kept) {
            volume.as_of is some(then) and now - then == kept.age
          } else {
            volume.as_of is none
          }
      }
    }
  }

  volumes = group.services.filter_map(service => {
    storage = try service.storage
    kept = storage.copy_on(me, group.home)
    some(Volume {
      service: service.name,
      max_age: storage.max_age,
      interval: kept?.interval,
      as_of: kept.map(listed => now - listed.age),
    })
  })

  Replica { lease: Lease(closet.timing, closet.hosts.size, me, group.home, now), volumes }
}

// However much true time the clock's readings may stand for, it's within the owner's limit.
pub spec fn Volume.is_young(self, timing: Timing, now: Int) -> Bool {
  @as_of is some(then) and every true_age: Int {
    if true_age * (million - timing.drift) < (now - then + 1) * million { true_age <= @max_age }
  }
}

fn Volume.obstacle(self, timing: Timing, now: Int) -> Obstacle? {
  claim if result is none { @is_young(timing, now) }

  then = @as_of else return :no_copy(@service)
  age = timing.longest(now - then)
  if age > @max_age { :copy_is_old(@service, age, @max_age) } else { none }
}

pub fn Replica.copy_obstacle(self, now: Int) -> Obstacle? {
  claim if result is none {
    every volume in @volumes { volume.is_young(@lease.timing, now) }
  }

  for volume in @volumes {
    if volume.obstacle(@lease.timing, now) is some(found) { return found }
  }

  none
}

// If this clock is fast, a node with a slow one could still accept older copies than these.
pub fn Replica.may_only_seem_old(self, now: Int) -> Bool {
  @copy_obstacle(now) is not none and @volumes.all(volume => {
    volume.as_of is some(then) and now - then <= @lease.timing.most_counted(volume.max_age)
  })
}

pub fn Replica.has_every_disk(self) -> Bool { @volumes.all(volume => volume.as_of is not none) }

pub fn Replica.has_order(self, now: Int) -> Bool {
  @ordered_until is some(until) and now < until and @has_every_disk()
}

// What would let the group start here if it last ran somewhere else.
pub fn Replica.basis_in_copies(self, now: Int, has_waited: Bool = true) -> Basis? {
  if has_waited and @copy_obstacle(now) is none { return :young_copies }
  if @has_order(now) { :owners_order } else { none }
}

// Rule 2: what has to be true of the data for the group to start on this basis.
pub spec fn Replica.allows(self, basis: Basis, now: Int) -> Bool {
  opaque
  match basis {
    :latest_disks => @lease.ran_last(now)
    :last_copy => @arrival is some(arrival)
      and arrival.has_last_copy
      and arrival.is_in_time(@lease.timing, now)
      and @lease.is_heir(arrival.from, now)
    :young_copies => every volume in @volumes { volume.is_young(@lease.timing, now) }
    :owners_order => @ordered_until is some(until)
      and now < until
      and every volume in @volumes { volume.as_of is not none }
  }
}

// It has the last copy of a move that's still under way, and nobody has run the group since.
fn Replica.inherits(self, now: Int) -> Bool {
  @arrival is some(arrival)
    and arrival.has_last_copy
    and arrival.is_open(@lease.timing, now)
    and @lease.inherits(arrival.from, now)
}

fn Replica.basis(self, now: Int, has_waited: Bool) -> Basis? {
  if @lease.ran_last(now) { return :latest_disks }
  if @inherits(now) { return :last_copy }

  // A move that has run out of time doesn't finish after all, just because its copy is young.
  if @arrival is some(arrival)
      and arrival.has_last_copy
      and not arrival.is_open(@lease.timing, now) {
    return none
  }

  @basis_in_copies(now, has_waited)
}

// This is the only way into the running phase.
pub fn Replica.try_to_start(edit self, now: Int, has_waited: Bool) -> Basis? {
  claim if result is some(basis) { (old self).allows(basis, now) } else { self == old self }
  claim if result is not none { @lease.may_be_running(now) and @is_dated(now) }
  claim if result is not none {
    old @phase is :asking and @phase is :running and @lease.has_held(old @lease, now)
  }

  // Rule 9: before the wait is over, only an order starts it from a copy.
  claim if result is some(:young_copies) { has_waited }

  // Any start uses up the owner's order, even one that didn't need it.
  claim if result is not none { @ordered_until is none }

  if @phase is not :asking { return none }
  basis = try @basis(now, has_waited)
  if not @hold(now) { return none }
  @phase = :running
  @forget_orders()
  basis
}

// Rule 10: the latest disks start just as they would if there were no wait.
pub proof fn latest_disks_never_wait(replica: Replica, now: Int) {
  require replica.lease.ran_last(now) or replica.inherits(now)

  claim replica.basis(now, has_waited: false) == replica.basis(now, has_waited: true)
  claim replica.basis(now, has_waited: false) is some(:latest_disks | :last_copy)
}

fn Replica.forget_orders(edit self) {
  @ordered_until = none
  @departure = none
  @arrival = none
}

// Renews the lease of a running group, or begins to stop it. Returns true if it has just begun to.
pub fn Replica.renew_or_stop(edit self, now: Int) -> Bool {
  claim if @phase is :running { @lease.has_held(old @lease, now) } else { @lease == old @lease }
  claim if @phase is :asking { self == old self }
  claim @is_live() == ((old self).is_live() and (old @lease).may_be_running(now))

  // The disks that a group leaves behind are dated at a moment when it was still running on them.
  claim @volumes == old @volumes
    or (old @phase is :running and (old @lease).may_be_running(now) and @is_dated(now))

  if @is_live() and not @lease.may_be_running(now) { @phase = @resting_phase() }
  if @phase is not :running or @hold(now) { return false }
  @phase = :stopping
  true
}

spec fn Replica.is_dated(self, now: Int) -> Bool {
  every volume in @volumes { volume.as_of == now }
}

fn Replica.hold(edit self, now: Int) -> Bool {
  claim if result { @is_dated(now) and @lease.may_be_running(now) } else { self == old self }

  if not @lease.hold(now) { return false }
  for edit volume in @volumes { volume.as_of = now }
  true
}

pub fn Replica.is_live(self) -> Bool { @phase is :running | :stopping }

pub fn Replica.begin_asking(edit self) {
  if @phase is :idle { @phase = :asking }
}

pub fn Replica.stop_asking(edit self) {
  if @phase is :asking { @phase = @resting_phase() }
}

fn Replica.resting_phase(self) -> Phase {
  if @departure is none { :idle } else { :parked }
}

// It's running the group on its last votes, and lets them lapse so that the group can move.
pub fn Replica.is_letting_go(self) -> Bool { @departure?.stage is some(:letting_go) }

pub fn Replica.wants_votes(self) -> Bool { @phase is :asking | :running and not @is_letting_go() }

pub fn Replica.vote(edit self, asker: HostId, asked_at: Int, now: Int) -> Vote? {
  @lease.vote(asker, asked_at, now, @hands_over(asker, now))
}

pub fn Replica.collect(edit self, from: HostId, vote: Vote) { @lease.collect(from, vote) }

pub fn Replica.wants_copy(self, index: Size, now: Int) -> Bool {
  volume = @volumes[index]
  not @is_live()
    and volume.interval is some(interval)
    and volume.as_of is some(then)
    and now - then >= interval
}

// Returns whether to overwrite the disk with a copy that has arrived. It's dated from when it was
// asked for, so that neither another clock nor a slow network can make it look young.
pub fn Replica.accept_copy(edit self, index: Size, asked_at: Int) -> Bool {
  // It never overwrites a disk that's in use, or one that may be as recent.
  claim if result { not @is_live() }
  claim if result and (old @volumes).get(index)?.as_of is some(then) { then < asked_at }

  claim every at, volume in @volumes {
    if result and at == index { volume.as_of == asked_at } else { (old @volumes).get(at) == volume }
  }

  if @is_live() or (@volumes[index].as_of is some(then) and asked_at <= then) { return false }
  if @last_copy_at is some(then) and asked_at <= then { return false }
  if @has_last_copy() { @arrival = none }  // The group has run since.
  @volumes[index].as_of = asked_at
  true
}

// The owner accepts this node's copies, however old. The order is good for one start, and soon
// lapses, so that it can't excuse a restart after some later failure.
pub fn Replica.order_restore(edit self, now: Int) {
  @ordered_until = now + 2 * @lease.timing.counted_takeover()
}

pub fn Replica.end_restore(edit self) { @ordered_until = none }

pub fn Replica.reboot(edit self, now: Int) {
  claim @phase is :idle and @ordered_until is none and @lease.has_rebooted(old @lease, now)

  @lease.reboot(now)
  @phase = :idle
  @forget_orders()
}

pub fn Replica.order_departure(edit self, to: HostId, now: Int) {
  @departure = Departure { to, ordered_at: now }
}

// The order shows that the group is running elsewhere, so any move away from here is over.
pub fn Replica.order_arrival(edit self, from: HostId, now: Int) {
  @end_departure()
  @arrival = Arrival { from, ordered_at: now }
}

fn Replica.end_departure(edit self) {
  @departure = none
  if not @is_live() { @phase = :idle }
}

// Goes on to the stage, or ends the departure. Whether to ask is decided afresh at each heartbeat.
pub fn Replica.follow_departure(edit self, next: Stage?, now: Int) {
  claim @volumes == old @volumes or (@lease.may_be_running(now) and @is_dated(now))

  stage = next else return @end_departure()
  if edit @departure is some(departure) { departure.stage = stage }
  @stop_asking()

  // If the move fails, these disks may have to pass as a copy, so they're dated as late as can be.
  if @lease.may_be_running(now) {
    for edit volume in @volumes { volume.as_of = now }
  }
}

pub fn Replica.take_back(edit self) {
  if @phase is :parked { @phase = :asking }
}

// The group has stopped here, and is still to move to that host.
pub fn Replica.hands_over(self, to: HostId, now: Int) -> Bool {
  @departure is some(departure)
    and departure.to == to
    and departure.stage is :handing_over
    and not @lease.may_be_running(now)
}

// The spare millisecond is for the fraction that a clock's reading leaves out.
pub fn Replica.counted_age(self, now: Int) -> Int {
  oldest = @volumes.filter_map(volume => volume.as_of).min() else return 0
  now - oldest + 1
}

pub fn Replica.has_last_copy(self) -> Bool { @arrival is some(arrival) and arrival.has_last_copy }

// Whether to ask on the strength of a last copy is decided afresh at each heartbeat too.
pub fn Replica.follow_arrival(edit self, is_still_coming: Bool, can_host: Bool) {
  if @has_last_copy() { @stop_asking() }
  if not is_still_coming { @arrival = none }
  if edit @arrival is some(arrival) { arrival.can_host = can_host }
}

// Returns whether to overwrite the disks with a shipment. A last copy is dated like any other, from
// when its disks were last in use, so it leaves nothing behind that could excuse its age.
pub fn Replica.accept_shipment(edit self, from: HostId, shipment: Shipment, now: Int) -> Bool {
  claim if not result { self == old self }
  claim if result {
    not @is_live()
      and (old @arrival) is some(arrival)
      and from == arrival.from
      and every volume in @volumes {
        volume.as_of is some(then) and then + shipment.age == shipment.asked_at
      }
  }

  arrival = @arrival else return false
  asked_at = shipment.asked_at
  if @is_live() or from != arrival.from or not arrival.is_open(@lease.timing, now) { return false }
  is_overtaken = asked_at <= (arrival.copied_at else arrival.ordered_at)
    or (arrival.has_last_copy and not shipment.is_last)
    or @volumes.any(volume => volume.as_of is some(then) and asked_at < then)
  if is_overtaken { return false }

  for edit volume in @volumes { volume.as_of = asked_at - shipment.age }
  @arrival = Arrival { ..arrival, copied_at: asked_at, has_last_copy: shipment.is_last }
  if shipment.is_last { @last_copy_at = now }
  true
}

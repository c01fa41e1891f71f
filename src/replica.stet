// One group on one node: its lease, its disks, and the rules for starting and stopping it. Times
// are readings of the node's own clock.
import ./closet { Closet, Group }
import ./lease { HostId, Lease, Vote }
import ./obstacle { Obstacle }
import ./timing { Period, Timing }
import ./units { Milliseconds, million }

pub type Phase = idle | asking | running | stopping

// What entitles a node to start from the data that it has.
pub type Basis = latest_disks | young_copies | owners_order

// `as_of` is no later than the moment when the data was current. It's none if there's no data.
pub data Volume { service: Text, max_age: Milliseconds, interval: Period?, as_of: Int? }

pub type Replica {
  pub readonly lease: Lease,
  pub readonly phase: Phase = :idle,
  pub readonly volumes: List<Volume>,  // one for each service that has a disk
  pub readonly ordered_until: Int? = none,
}
  // Only the owner makes an order, or extends one.
  claim every method except [order_restore] {
    @ordered_until is none or @ordered_until == old @ordered_until
  }

  // A group only takes up memory once the node has chosen to ask for it.
  claim every method except [begin_asking] {
    if old @phase is :idle { @phase is :idle }
  }

  // Once it has started, its memory is only free again after the watchdog's deadline or a reboot.
  claim every method except [renew_or_stop, reboot] {
    if (old self).is_live() { @is_live() }
  }

  // The owner's limits never change. Each method that may date a disk has a claim that says how.
  claim every method {
    @volumes.size == old @volumes.size
      and every index, volume in @volumes { volume.max_age == (old @volumes)[index].max_age }
  }
  claim every method except [try_to_start, renew_or_stop, hold, accept_copy] {
    @volumes == old @volumes
  }

pub fn Replica.new(closet: Closet, group: Group, me: HostId, now: Int) -> Replica {
  claim result.phase is :idle

  // Every disk has its owner's limit, and is as old as the file says.
  claim every service in group.services {
    if service.storage is some(storage) {
      listed = storage.copies.first_where(kept => kept.host == me)
      any volume in result.volumes {
        volume.max_age == storage.max_age
          and if me == group.home {
            volume.as_of == now
          } else if listed is some(kept) {
            volume.as_of is some(then) and now - then == kept.age
          } else {
            volume.as_of is none
          }
      }
    }
  }

  volumes = group.services.filter_map(service => {
    storage = try service.storage
    kept = storage.copy_on(me, group.home)
    some(Volume {
      service: service.name,
      max_age: storage.max_age,
      interval: kept?.interval,
      as_of: kept.map(listed => now - listed.age),
    })
  })

  Replica { lease: Lease(closet.timing, closet.hosts.size, me, group.home, now), volumes }
}

// However much true time the clock's readings may stand for, it's within the owner's limit.
pub spec fn Volume.is_young(self, timing: Timing, now: Int) -> Bool {
  @as_of is some(then) and every true_age: Int {
    if true_age * (million - timing.drift) < (now - then + 1) * million { true_age <= @max_age }
  }
}

fn Volume.obstacle(self, timing: Timing, now: Int) -> Obstacle? {
  claim if result is none { @is_young(timing, now) }

  then = @as_of else return :no_copy(@service)
  age = timing.longest(now - then)
  if age > @max_age { :copy_is_old(@service, age, @max_age) } else { none }
}

pub fn Replica.copy_obstacle(self, now: Int) -> Obstacle? {
  claim if result is none {
    every volume in @volumes { volume.is_young(@lease.timing, now) }
  }

  for volume in @volumes {
    if volume.obstacle(@lease.timing, now) is some(found) { return found }
  }

  none
}

pub fn Replica.has_every_disk(self) -> Bool { @volumes.all(volume => volume.as_of is not none) }

// What would let the group start here if it last ran somewhere else.
pub fn Replica.basis_in_copies(self, now: Int) -> Basis? {
  if @copy_obstacle(now) is none { return :young_copies }
  if @ordered_until is some(until) and now < until and @has_every_disk() {
    :owners_order
  } else {
    none
  }
}

// Rule 2: what has to be true of the data for the group to start on this basis.
pub spec fn Replica.allows(self, basis: Basis, now: Int) -> Bool {
  opaque
  match basis {
    :latest_disks => @lease.ran_last(now)
    :young_copies => every volume in @volumes { volume.is_young(@lease.timing, now) }
    :owners_order => @ordered_until is some(until)
      and now < until
      and every volume in @volumes { volume.as_of is not none }
  }
}

// This is the only way into the running phase.
pub fn Replica.try_to_start(edit self, now: Int) -> Basis? {
  claim if result is some(basis) { (old self).allows(basis, now) } else { self == old self }
  claim if result is not none { @lease.may_be_running(now) and @is_dated(now) }
  claim if result is not none {
    old @phase is :asking and @phase is :running and @lease.has_held(old @lease, now)
  }

  // Any start uses up the owner's order, even one that didn't need it.
  claim if result is not none { @ordered_until is none }

  if @phase is not :asking { return none }
  basis: Basis = if @lease.ran_last(now) { :latest_disks } else { try @basis_in_copies(now) }
  if not @hold(now) { return none }
  @phase = :running
  @ordered_until = none
  basis
}

// Renews the lease of a running group, or begins to stop it. Returns true if it has just begun to.
pub fn Replica.renew_or_stop(edit self, now: Int) -> Bool {
  claim if @phase is :running { @lease.has_held(old @lease, now) } else { @lease == old @lease }
  claim if @phase is :asking { self == old self }
  claim @is_live() == ((old self).is_live() and (old @lease).may_be_running(now))

  // The disks that a group leaves behind are dated at a moment when it was still running on them.
  claim @volumes == old @volumes
    or (old @phase is :running and (old @lease).may_be_running(now) and @is_dated(now))

  if @is_live() and not @lease.may_be_running(now) { @phase = :idle }
  if @phase is not :running or @hold(now) { return false }
  @phase = :stopping
  true
}

spec fn Replica.is_dated(self, now: Int) -> Bool {
  every volume in @volumes { volume.as_of == now }
}

fn Replica.hold(edit self, now: Int) -> Bool {
  claim if result { @is_dated(now) and @lease.may_be_running(now) } else { self == old self }

  if not @lease.hold(now) { return false }
  for edit volume in @volumes { volume.as_of = now }
  true
}

pub fn Replica.is_live(self) -> Bool { @phase is :running | :stopping }

pub fn Replica.begin_asking(edit self) {
  if @phase is :idle { @phase = :asking }
}

pub fn Replica.stop_asking(edit self) {
  if @phase is :asking { @phase = :idle }
}

pub fn Replica.vote(edit self, asker: HostId, asked_at: Int, now: Int) -> Vote? {
  @lease.vote(asker, asked_at, now)
}

pub fn Replica.collect(edit self, from: HostId, vote: Vote) { @lease.collect(from, vote) }

pub fn Replica.wants_copy(self, index: Size, now: Int) -> Bool {
  volume = @volumes[index]
  not @is_live()
    and volume.interval is some(interval)
    and volume.as_of is some(then)
    and now - then >= interval
}

// Returns whether to overwrite the disk with a copy that has arrived. It's dated from when it was
// asked for, so that neither another clock nor a slow network can make it look young.
pub fn Replica.accept_copy(edit self, index: Size, asked_at: Int) -> Bool {
  // It never overwrites a disk that's in use, or one that may be as recent.
  claim if result { not @is_live() }
  claim if result and (old @volumes).get(index)?.as_of is some(then) { then < asked_at }

  claim every at, volume in @volumes {
    if result and at == index { volume.as_of == asked_at } else { (old @volumes).get(at) == volume }
  }

  if @is_live() or (@volumes[index].as_of is some(then) and asked_at <= then) { return false }
  @volumes[index].as_of = asked_at
  true
}

// The owner accepts this node's copies, however old. The order is good for one start, and soon
// lapses, so that it can't excuse a restart after some later failure.
pub fn Replica.order_restore(edit self, now: Int) {
  @ordered_until = now + 2 * @lease.timing.counted_takeover()
}

pub fn Replica.end_restore(edit self) { @ordered_until = none }

pub fn Replica.reboot(edit self, now: Int) {
  claim @phase is :idle and @ordered_until is none and @lease.has_rebooted(old @lease, now)

  @lease.reboot(now)
  @phase = :idle
  @ordered_until = none
}

// Runs the nodes on simulated machines. `now` here is true time, which no node ever sees.
part orders

import random
import ./closet { Closet, GroupId }
import ./cluster { Cluster, SentPoll, SentReply }
import ./event { Action, Event }
import ./handover { Shipment }
import ./history { RunMark }
import ./lease { HostId }
import ./moves { Refusal }
import ./network { Network }
import ./node { Notice, Poll, Reply, VolumeId }
import ./obstacle { Obstacle }
import ./referee { Referee, Snapshot, Source }
import ./replica { Basis }
import ./sim_clock { SimClock }
import ./units { day, million, minute }

// A frozen machine's node does nothing, but its services go on until the watchdog kills them.
pub type Power = on | off | frozen

pub data Machine { clock: SimClock, power: Power = :on }

pub type Happening =
  | action(Action)
  | lost_touch(HostId, other: HostId)
  | in_touch(HostId, other: HostId)
  | started(HostId, GroupId, Basis, List<Source>)
  | stopping(HostId, GroupId)
  | stopping_to_move(HostId, GroupId)
  | ended(HostId, GroupId, Power)
  | order_missed(HostId, Power)
  | order_refused(HostId, GroupId, runner: HostId)
  | order_blocked(HostId, Obstacle)
  | moving(GroupId, from: HostId, to: HostId)
  | move_refused(GroupId, to: HostId, Refusal)
  | no_longer_moving(GroupId, to: HostId)
  | stays(GroupId, HostId, reasons: List<(HostId, Obstacle)>)

pub data Entry { at: Int, happening: Happening }

// Polls and replies are kept behind pointers, since the agenda spends much of a run moving its
// tasks about.
type Message =
  | poll(Frozen<Poll>)
  | reply(Box<Reply>)
  | disk(VolumeId, asked_at: Int, run: RunMark, snapshot: Snapshot)
  | shipment(Shipment, List<RunMark>, List<Snapshot>)

type Work =
  | act(Action)
  | tick(HostId)
  | deliver(from: HostId, to: HostId, message: Message)
  | review_move(GroupId)

data Task { at: Int, number: Int, work: Work }

fn comes_first(a: Task, b: Task) -> Bool { (a.at, a.number) < (b.at, b.number) }

pub type Simulation {
  pub readonly closet: Closet,
  pub readonly machines: List<Machine>,
  pub readonly cluster: Cluster,
  pub readonly referee: Referee,
  pub readonly log: List<Entry> = [],
  pub readonly now: Size = 0,
  network: Network,
  rng: random.Rng,
  agenda: Heap<Task> = Heap(),
  tasks_made: Int = 0,
}
  claim @cluster.closet == @closet and @machines.size == @closet.hosts.size
  claim @cluster.clocks.size == @machines.size and every host, machine in @machines {
    machine.clock.error == @closet.hosts[host].clock_error
      and @cluster.clocks[host]
        == machine.clock.offset * million + @now * (million + machine.clock.error)
  }

  // The cluster's guarantees apply, unless the file gives a host a clock that's beyond the limit.
  claim @cluster.kept_time
    or any host in @closet.hosts { host.clock_error.abs() > @closet.timing.drift }

  // The network never makes a message up, alters it or takes it to the wrong host.
  claim every task in @agenda.items() {
    if task.work is :deliver(from, to, message) { was_sent(@cluster, from, to, message) }
  }

  // Nothing runs before its node holds the lease, or after the watchdog's deadline.
  claim every host: HostId {
    every id: GroupId {
      if @referee.is_running(host, id) { @cluster.may_run(host, id) }
    }
  }

// Rule 1, at every step of every simulation whose clocks are within the limit.
pub proof fn never_runs_twice(world: Simulation, id: GroupId, a: HostId, b: HostId) {
  require every host in world.closet.hosts { host.clock_error.abs() <= world.closet.timing.drift }
  require world.referee.is_running(a, id), world.referee.is_running(b, id)

  claim a == b

  cluster.has_one_runner(world.cluster, id, a, b)
}

spec fn was_sent(cluster: Cluster, from: HostId, to: HostId, message: Message) -> Bool {
  match message {
    :poll(poll) => cluster.polls.has(SentPoll { from, poll })
    :reply(reply) => cluster.replies.has(SentReply { from, to, reply })
    :disk(_, _, _, _) | :shipment(_, _, _) => true
  }
}

// Runs from time 0, when every group is running at home, to `end`. The seed decides the clocks'
// settings, when the heartbeats fall and what becomes of each message.
pub fn run(closet: Closet, events: [Event], end: Int, seed: Int) -> Simulation {
  var world = Simulation(closet, seed)
  world.warm_up()
  for planned in events { world.schedule(planned.at, :act(planned.action)) }
  for host in 0..closet.hosts.size {
    wait = world.rng.below(closet.timing.heartbeat)
    world.schedule_tick(host, wait)
  }

  while world.agenda.pop(comes_first) is some(task) and task.at <= end {
    world.advance_to(task.at)
    match take task.work {
      :act(action) => world.act(action)
      :tick(host) => world.tick(host)
      :deliver(from, to, message) => world.deliver(from, to, message)
      :review_move(id) => if world.referee.moves[id]?.ends_at == world.now { world.end_move(id) }
    }
  }

  world.advance_to(end)
  world.log.sort_by(entry => entry.at)
  world
}

// A time by which the nodes have had ample time to deal with an event. That usually covers the
// clocks' error in the longest wait too, and otherwise the error is added.
pub fn settled_after(closet: Closet, event_time: Int) -> Int {
  timing = closet.timing
  wait = closet.groups.map(group => group.wait()).max() else 0
  slowest = SimClock { offset: 0, error: closet.hosts.map(host => host.clock_error).min() else 0 }
  overrun = slowest.time_of(timing.counted_wait(wait)) - wait
  settled = event_time + 4 * timing.takeover()
  is_covered = event_time + timing.slowest_takeover() + overrun <= settled.round_up(minute)
  (if is_covered { settled } else { settled + overrun }).round_up(minute) + wait
}

fn Simulation.new(closet: Closet, seed: Int) -> Simulation {
  var rng = random.new(seed), machines = List<Machine>()
  for host in closet.hosts {
    offset = rng.below(1000 * day)
    machines.push(Machine { clock: SimClock { offset, error: host.clock_error } })
  }

  Simulation {
    closet,
    machines,
    cluster: Cluster(closet, machines.map(machine => machine.clock.count(0))),
    referee: Referee(closet),
    network: Network.healthy(closet.timing),
    rng,
  }
}

// The nodes meet, ask for their own groups and start them, in three rounds that take no time.
fn Simulation.warm_up(edit self) {
  for _ in 0..3 {
    for host in 0..@machines.size {
      @decide(host)
      poll = @cluster.poll(host)
      for other in 0..@machines.size {
        reply = @cluster.answer(host, other, poll)
        @cluster.receive(other, host, reply)
      }
    }
  }

  @log.clear()
}

pub fn Simulation.reading(self, host: HostId) -> Int { @machines[host].clock.reading(@now) }

fn Simulation.advance_to(edit self, time: Int) {
  require time >= @now

  if time == @now { return }
  clocks = @machines.map(machine => machine.clock.count(time))
  for host, clock in clocks {
    invariant every done in 0..host { @is_within_deadlines(done, clocks[done] / million) }

    @run_watchdog(host, clock / million)
  }

  @cluster.pass_time(proof_only(time - @now), clocks)
  @now = time
}

spec fn Simulation.only_ends_groups(self, before: Simulation) -> Bool {
  identical(@cluster, before.cluster)
    and @machines == before.machines
    and @now == before.now
    and every host: HostId {
      every id: GroupId {
        if @referee.is_running(host, id) { before.referee.is_running(host, id) }
      }
    }
}

spec fn Simulation.is_within_deadlines(self, host: HostId, reading: Int) -> Bool {
  every id: GroupId {
    if @referee.is_running(host, id) { @cluster.may_run_at(host, id, reading) }
  }
}

// A service is as slow to stop as it may be: it lives right up to the watchdog's deadline.
fn Simulation.run_watchdog(edit self, host: HostId, reading: Int) {
  claim @only_ends_groups(old self) and @is_within_deadlines(host, reading)

  running = @referee.running_on(host)
  for index, id in running {
    invariant every done in running[..index] {
      if @referee.is_running(host, done) { @cluster.may_run_at(host, done, reading) }
    }

    deadline = @cluster.nodes[host].replicas[id].lease.deadline
      else panic("starting a group sets its watchdog")
    if deadline <= reading { @end(host, id, @machines[host].clock.time_of(deadline)) }
  }
}

fn Simulation.end(edit self, host: HostId, id: GroupId, at: Int) {
  claim @only_ends_groups(old self) and not @referee.is_running(host, id)

  @referee.end(id, host, at)
  @log.push(Entry { at, happening: :ended(host, id, @machines[host].power) })
}

fn Simulation.tick(edit self, host: HostId) {
  @schedule_tick(host, @closet.timing.heartbeat)
  if @machines[host].power is not :on { return }
  @decide(host)
  poll = Frozen.of(@cluster.poll(host))
  for other in 0..@machines.size { @send(host, other, :poll(copy poll)) }
}

fn Simulation.decide(edit self, host: HostId) {
  for notice in @cluster.tick(@closet, host) { @carry_out(host, notice) }
}

fn Simulation.carry_out(edit self, host: HostId, notice: Notice) {
  proved require if notice is :start(id, _) { @cluster.may_run(host, id) }

  // A start on any host ends every order to restore the group.
  claim if notice is :start(id, _) {
    every member in @cluster.nodes { member.replicas.get(id)?.ordered_until is none }
  }

  match notice {
    :lost_touch(other) => @record(:lost_touch(host, other))
    :in_touch(other) => @record(:in_touch(host, other))
    :start(id, basis) => {
      @cluster.end_restores(id)
      sources = @referee.start(@closet, id, host, basis, @now)
      @record(:started(host, id, basis, sources))
      @end_move(id)
    }
    :stop(id) => @record(:stopping(host, id))
    :stop_to_move(id) => @record(:stopping_to_move(host, id))
  }
}

fn Simulation.deliver(edit self, from: HostId, to: HostId, take message: Message) {
  proved require was_sent(@cluster, from, to, message)

  if @machines[to].power is not :on or not @network.is_open(from, to) { return }
  now = @reading(to)
  match take message {
    :poll(poll) => {
      reply = @cluster.answer(from, to, poll)
      @send(to, from, :reply(Box.of(reply)))
      for volume in poll.wants_copies {
        if @network.carries_copies and @cluster.nodes[to].may_send_copy(volume, now) {
          mark = @cluster.nodes[to].histories[volume.group].disks[volume.index]
          snapshot = @referee.snapshot(volume.group, to, @now)
          @send(to, from, :disk(volume, poll.sent_at, mark, snapshot))
        }
      }

      for remark in poll.remarks {
        if remark is :wants_shipment(id) { @ship(id, to, from, poll.sent_at) }
      }
    }
    :reply(reply) => @cluster.receive(from, to, reply)
    :disk(volume, asked_at, mark, snapshot) => if @cluster.accept_copy(to, volume, asked_at, mark) {
      @referee.store(volume.group, volume.index, to, snapshot)
    }
    :shipment(shipment, marks, snapshots) => if @cluster.accept_shipment(
      from, to, shipment, marks,
    ) {
      for index, snapshot in snapshots { @referee.store(shipment.group, index, to, snapshot) }
      if shipment.is_last { @referee.note_last_copy(shipment.group, to) }
    }
  }
}

// A group with no disks has nothing to copy, so it can move while copying is stalled.
fn Simulation.ship(edit self, id: GroupId, from: HostId, to: HostId, asked_at: Int) {
  shipment = @cluster.nodes[from].shipment(id, to, asked_at, @reading(from)) else return
  snapshots = @referee.snapshots(id, from, @now)
  if @network.carries_copies or snapshots.is_empty() {
    @send(from, to, :shipment(shipment, @cluster.nodes[from].histories[id].disks, snapshots))
  }
}

fn Simulation.act(edit self, action: Action) {
  @record(:action(action))
  match action {
    :crash(host) => @cut_power(host)
    :boot(host) => @boot(host)
    :freeze(host) => if @machines[host].power is :on { @machines[host].power = :frozen }
    :thaw(host) => if @machines[host].power is :frozen { @machines[host].power = :on }
    :isolate(host) => for other in 0..@machines.size { @network.cut(host, other) }
    :cut(one, other) => @network.cut(one, other)
    :block(from, to) => @network.block(from, to)
    :lose(percent) => @network.loss = percent
    :delay(time) => @network.max_delay = time
    :stall_copies => @network.carries_copies = false
    :heal => @network = Network.healthy(@closet.timing)
    :restore(id, host, _) => @restore(id, host)
    :move(id, host, _) => @move(id, host)
    :drain(host) => @drain(host)
    :refill(host) => @refill(host)
  }
}

fn Simulation.record(edit self, take happening: Happening) {
  @log.push(Entry { at: @now, happening })
}

fn Simulation.cut_power(edit self, host: HostId) {
  claim every id: GroupId { not @referee.is_running(host, id) }

  @machines[host].power = :off
  running = @referee.running_on(host)
  for index, id in running {
    invariant every left: GroupId {
      if @referee.is_running(host, left) { running[index..].has(left) }
    }

    @end(host, id, @now)
  }
}

fn Simulation.boot(edit self, host: HostId) {
  @cut_power(host)
  @cluster.reboot(@closet, host)
  @machines[host].power = :on
}

fn Simulation.send(edit self, from: HostId, to: HostId, take message: Message) {
  proved require was_sent(@cluster, from, to, message)

  // Only a repeat needs a copy of the message.
  var delays = @network.delays(from, to, edit @rng)
  last = delays.pop() else return
  for delay in delays { @schedule(@now + delay, :deliver(from, to, message)) }
  @schedule(@now + last, :deliver(from, to, message))
}

// `wait` is counted on the host's own clock.
fn Simulation.schedule_tick(edit self, host: HostId, wait: Int) {
  @schedule(@machines[host].clock.time_of(@reading(host) + wait), :tick(host))
}

fn Simulation.schedule(edit self, at: Int, take work: Work) {
  proved require if work is :deliver(from, to, message) { was_sent(@cluster, from, to, message) }

  @agenda.push(Task { at, number: @tasks_made, work }, comes_first)
  @tasks_made += 1
}

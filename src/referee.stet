// Keeps the true record of a simulation: what ran where, and what each disk held. It measures lost
// data, and notes any broken rule. It works in true time, and shares no logic with the nodes.
import ./closet { Closet, Group, GroupId }
import ./lease { HostId }
import ./replica { Basis }
import ./units { time_text }

// A disk's contents: what the group's run number `run` had written by the time `at`.
pub data Snapshot { run: Size, at: Int }

// What one service started from. `age` is none if the disk was just as the last run left it, and
// `lost` is how much running time's writes the last run had that this one lacks.
pub data Source { service: Text, snapshot: Snapshot, age: Int?, lost: Int, is_last_copy: Bool }

pub data Run { host: HostId, started: Int, ended: Int?, sources: List<Source> }

pub data OldCopy { service: Text, host: HostId, age: Int, max_age: Int }

// A move that the owner has ordered, and that has neither finished nor ended.
pub data Move { to: HostId, ends_at: Int, has_last_copy: Bool = false }

data Disks { service: Text, max_age: Int, by_host: List<Snapshot?> }

pub type Referee {
  // By group. Run 0 stands for all that came before the simulation.
  pub readonly runs: List<List<Run>>,
  pub readonly violations: List<Text> = [],
  pub readonly moves: List<Move?>,  // by group
  disks: List<List<Disks>>,         // by group, for each service that has a disk
  live: List<Map<GroupId, Size>>,   // the runs that are under way on each host
}

pub fn Referee.new(closet: Closet) -> Referee {
  Referee {
    runs: closet.groups.map(group => List.filled(1, Run {
      host: group.home,
      started: 0,
      ended: 0,
      sources: [],
    })),
    moves: List.filled(closet.groups.size, none),
    disks: closet.groups.map(group => first_disks(group, closet.hosts.size)),
    live: closet.hosts.map(_ => Map<GroupId, Size>()),
  }
}

fn first_disks(group: Group, hosts: Size) -> List<Disks> {
  group.services.filter_map(service => {
    storage = try service.storage
    var by_host: List<Snapshot?> = List.filled(hosts, none)
    by_host[group.home] = Snapshot { run: 0, at: 0 }
    for kept in storage.copies { by_host[kept.host] = Snapshot { run: 0, at: -kept.age } }
    some(Disks { service: service.name, max_age: storage.max_age, by_host })
  })
}

pub spec fn Referee.is_running(self, host: HostId, id: GroupId) -> Bool {
  @live.get(host) is some(running) and running.has(id)
}

pub fn Referee.is_alive(self, host: HostId, id: GroupId) -> Bool { @live[host].has(id) }

pub fn Referee.running_on(self, host: HostId) -> List<GroupId> {
  claim every id: GroupId {
    if @is_running(host, id) { result.has(id) }
  }

  @live[host].keys()
}

// The first host where the group is alive, even if it's stopping or its node is frozen.
pub fn Referee.runner(self, id: GroupId) -> HostId? { @live.find_where(running => running.has(id)) }

pub fn Referee.free_memory(self, closet: Closet, host: HostId) -> Int {
  closet.hosts[host].memory - @running_on(host).sum(id => closet.groups[id].memory())
}

pub fn Referee.memory_moving_to(self, closet: Closet, host: HostId) -> Int {
  var memory = 0
  for id, move in @moves {
    if move?.to == host { memory += closet.groups[id].memory() }
  }

  memory
}

pub fn Referee.begin_move(edit self, id: GroupId, to: HostId, ends_at: Int) {
  @moves[id] = Move { to, ends_at }
}

pub fn Referee.note_last_copy(edit self, id: GroupId, host: HostId) {
  if edit @moves[id] is some(move) and move.to == host { move.has_last_copy = true }
}

pub fn Referee.end_move(edit self, id: GroupId) -> Move? { @moves[id].take() }

// Returns what each service really started from. `basis` is what the node believes.
pub fn Referee.start(
  edit self,
  closet: Closet,
  id: GroupId,
  host: HostId,
  basis: Basis,
  now: Int,
) -> List<Source> {
  claim every other: HostId {
    every group: GroupId {
      @is_running(other, group)
        == ((old self).is_running(other, group) or (other == host and group == id))
    }
  }

  var problems = @placement_problems(closet, id, host), sources = List<Source>()
  last = @runs[id].size - 1
  newest = Snapshot { run: last, at: @runs[id][last].ended else now }
  finishes_move = @moves[id] is some(move) and move.to == host and move.has_last_copy
  if finishes_move { @moves[id] = none }
  for disks in @disks[id] {
    snapshot = disks.by_host[host] else panic("no service starts without a disk")
    is_latest = snapshot == newest and (@runs[id][last].host == host or finishes_move)
    age = now - snapshot.at
    if not is_latest and basis is :latest_disks | :last_copy {
      problems.push("from a disk of {disks.service} that it wrongly took for the latest")
    } else if not is_latest and basis is not :owners_order and age > disks.max_age {
      problems.push("from a copy of {disks.service} that was {time_text(age)} old")
    }

    lost = lost_between(@runs[id], sources.size, newest, snapshot)
    sources.push(Source {
      service: disks.service,
      snapshot,
      age: if is_latest { none } else { age },
      lost,
      is_last_copy: is_latest and finishes_move,
    })
  }

  down = now - newest.at
  is_from_copy = sources.any(source => source.age is not none)
  if is_from_copy and basis is not :owners_order and down < closet.groups[id].wait() {
    problems.push("from a copy, before its wait-for-disk was over")
  }

  for problem in problems {
    start = "{closet.groups[id].name()} started on {closet.hosts[host].name}"
    @violations.push("at {time_text(now)}, {start} {problem}")
  }

  @live[host][id] = @runs[id].size
  @runs[id].push(Run { host, started: now, ended: none, sources })
  sources
}

fn Referee.placement_problems(self, closet: Closet, id: GroupId, host: HostId) -> List<Text> {
  var problems = List<Text>()
  for other, running in @live {
    if running.has(id) {
      problems.push("while it was running on {closet.hosts[other].name}")
    }
  }

  group = closet.groups[id]
  if group.memory() > @free_memory(closet, host) { problems.push("without enough memory") }
  for device in group.services.flat_map(service => service.devices) {
    if not closet.hosts[host].devices.has(device) { problems.push("without its {device}") }
  }

  problems
}

pub fn Referee.end(edit self, id: GroupId, host: HostId, at: Int) {
  claim every other: HostId {
    every group: GroupId {
      @is_running(other, group)
        == ((old self).is_running(other, group) and not (other == host and group == id))
    }
  }

  run = @live[host].swap_remove(id) else panic("only a running group ends")
  @runs[id][run].ended = at
  for edit disks in @disks[id] { disks.by_host[host] = Snapshot { run, at } }
}

pub fn Referee.snapshot(self, id: GroupId, host: HostId, now: Int) -> Snapshot {
  Snapshot { run: @live[host].get(id) else panic("only a running group is copied"), at: now }
}

// What's on each of the group's disks, on a host that's running it or has done.
pub fn Referee.snapshots(self, id: GroupId, host: HostId, now: Int) -> List<Snapshot> {
  @disks[id].map(disks => {
    if @is_alive(host, id) { return @snapshot(id, host, now) }
    disks.by_host[host] else panic("a group leaves its disks behind")
  })
}

pub fn Referee.store(edit self, id: GroupId, volume: Size, host: HostId, snapshot: Snapshot) {
  @disks[id][volume].by_host[host] = snapshot
}

// The copies of running services that are truly older than their owner allows.
pub fn Referee.old_copies(self, now: Int) -> List<OldCopy> {
  var found = List<OldCopy>()
  for id, group in @disks {
    if @runner(id) is none { continue }
    for disks in group {
      for host, held in disks.by_host {
        snapshot = held else continue
        age = now - snapshot.at
        if age > disks.max_age and not @live[host].has(id) {
          found.push(OldCopy { service: disks.service, host, age, max_age: disks.max_age })
        }
      }
    }
  }

  found
}

// The running time whose writes are in `had` and not in `has`. Each run starts from a snapshot of
// an earlier one, so the two are traced back until they meet.
fn lost_between(runs: [Run], volume: Size, had: Snapshot, has: Snapshot) -> Int {
  var wanted = had, kept = has, lost = 0
  while wanted.run != kept.run {
    if wanted.run > kept.run {
      lost += wanted.at - runs[wanted.run].started
      wanted = runs[wanted.run].sources[volume].snapshot
    } else {
      kept = runs[kept.run].sources[volume].snapshot
    }
  }

  lost + max(wanted.at - kept.at, 0)
}

// The running time whose writes aren't in the disk that the group's last run used. This can be less
// than the sum of each restart's loss, since a later copy may have what an earlier one lacked.
pub fn Referee.data_lost(self, id: GroupId, volume: Size, now: Int) -> Int {
  runs = @runs[id]
  last = runs.size - 1
  var lost = runs[..last].sum(run => (run.ended else now) - run.started), run = last
  while run > 0 {
    snapshot = runs[run].sources[volume].snapshot
    run = snapshot.run
    lost -= snapshot.at - runs[run].started
  }

  lost
}

pub fn Referee.downtime(self, id: GroupId, now: Int) -> Int {
  var down = 0, up_until = 0
  for run in @runs[id] {
    down += max(run.started - up_until, 0)
    up_until = max(up_until, run.ended else now)
  }

  down + now - up_until
}

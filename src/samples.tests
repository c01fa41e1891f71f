// Closets for the other tests.
import random
import ./closet { Closet, DiskCopy, Group, Host, Service, Storage }
import ./closet_file
import ./lease { HostId }
import ./timing { Timing }
import ./units { second }

const examples = embed "../examples/"
const closets = embed "../test/closets/"

// The name and the contents of each closet file. Each says at its top what it's for.
pub fn closet_files() -> List<(Str, [u8])> { examples[..] + closets[..] }

pub fn closet_named(name: Str) -> Closet {
  for (path, contents) in closet_files() {
    if path == "{name}.closet" { return closet_of(contents.utf8_lossy()) }
  }

  panic("a test names a closet file")
}

// Hosts a, b and c have 4G each, and only a and c have the radio.
pub fn three_hosts(services: [Str]) -> Closet {
  hosts = "host a; memory 4G; device radio; host b; memory 4G; host c; memory 4G; device radio"
  closet_of("{hosts}; service {services.join("; service ")}")
}

// Reads a closet file that has semicolons for line breaks.
pub fn closet_of(lines: Str) -> Closet {
  closet_file.parse(lines.replace(";", "\n")) catch _ { panic("a test's closet is valid") }
}

// Clocks are at their limits, memory is tight, and many a max-age is only just enough, or just not.
pub fn random_closet(edit rng: random.Rng) -> Closet {
  heartbeat = rng.between(1, 3) * second
  settings = Timing {
    heartbeat,
    lease: rng.between(3, 8) * heartbeat,
    stop_time: rng.between(1, 5) * second,
    drift: [0, 1000, 100_000, 500_000][rng.below(4)],
  }

  count = [3, 3, 4, 5][rng.below(4)]
  var hosts = List.filled_by(count, id => Host {
    name: "h{id}",
    memory: rng.below(8),
    devices: if rng.chance(0.5) { ["radio"] } else { [] },
    clock_error: settings.drift * rng.between(-1, 1),
  })

  var groups = List<Group>()
  for id in 0..rng.between(1, 6) {
    home = rng.below(count)
    size = rng.between(1, 2)
    services = List.filled_by(size, part => Service {
      name: "s{id}.{part}",
      memory: rng.between(1, 3),
      devices: if rng.chance(0.2) { hosts[home].devices } else { [] },
      storage: random_storage(settings, count, home, edit rng),
    })

    hosts[home].memory += services.sum(service => service.memory)
    groups.push(Group { home, services })
  }

  Closet { timing: settings, hosts, groups }
}

fn random_storage(settings: Timing, hosts: Size, home: HostId, edit rng: random.Rng) -> Storage? {
  if rng.chance(0.2) { return none }
  usual = rng.between(1, 60) * second
  var copies = List<DiskCopy>()
  for host in 0..hosts {
    if host == home or rng.chance(0.2) { continue }
    interval = if rng.chance(0.2) { 2 * usual } else { usual }
    copies.push(DiskCopy { host, age: rng.between(0, interval), interval })
  }

  Storage { max_age: settings.age_at_takeover(usual), copies }
}

// A machine that keeps failing sends no copies, so here they're allowed to grow old. Some are
// never refreshed, which leaves groups that aren't protected but compete for the room.
pub fn lenient_closet(edit rng: random.Rng) -> Closet {
  var sample = random_closet(edit rng)
  for edit group in sample.groups {
    for edit service in group.services {
      edit storage = service.storage else continue
      storage.max_age = units.day
      for edit kept in storage.copies {
        if rng.chance(0.3) { kept.interval = none }
      }
    }
  }

  sample
}

// Half of the disks here are copied all the time, and yet pass their max-age during a takeover.
pub fn strict_closet(edit rng: random.Rng) -> Closet {
  var sample = random_closet(edit rng)
  timing = sample.timing
  for edit group in sample.groups {
    for edit service in group.services {
      edit storage = service.storage else continue
      if rng.chance(0.5) { continue }
      storage.max_age = timing.longest(timing.safe_wait() + rng.below(5 * timing.heartbeat))
      for edit kept in storage.copies { kept.interval = second }
    }
  }

  sample
}

// Gives most disks a wait, and every disk just the max-age that it then needs in addition.
pub fn add_waits(edit sample: Closet, edit rng: random.Rng) {
  timing = sample.timing
  for edit group in sample.groups {
    for edit service in group.services {
      edit storage = service.storage else continue
      storage.wait = rng.below([1, 3 * timing.heartbeat, 3 * timing.takeover()][rng.below(3)])
    }

    extra = timing.age_at_takeover(0, group.wait()) - timing.age_at_takeover(0) + 2
    for edit service in group.services {
      if edit service.storage is some(storage) and extra > 2 { storage.max_age += extra }
    }
  }
}

// Adds hosts that can run nothing, and only vote.
pub fn with_voters(take sample: Closet, count: Int) -> Closet {
  var larger = sample
  for voter in 0..count {
    larger.hosts.push(Host { name: "voter{voter}", memory: 0, devices: [], clock_error: 0 })
  }

  larger
}

pub fn without_waits(take sample: Closet) -> Closet {
  var hasty = sample
  for edit group in hasty.groups {
    for edit service in group.services {
      if edit service.storage is some(storage) { storage.wait = 0 }
    }
  }

  hasty
}

pub fn longest_wait(sample: Closet) -> Int {
  sample.groups.map(group => sample.timing.longest_wait(group.wait())).max() else 0
}

// The reasons why a host can't take a group over.
import ./closet { Closet, Group, Host, Service }
import ./lease { HostId }
import ./timing { Timing, Wait }
import ./units { memory_text, time_text }

pub type Obstacle =
  | off
  | frozen
  | drained
  | no_majority
  | no_device(Text)
  | no_copy(service: Text)
  | copy_not_refreshed(service: Text)
  | copy_may_be_old(service: Text, age: Int, max_age: Int)
  | copy_is_old(service: Text, age: Int, max_age: Int)
  | no_room(needed: Int, free: Int)
  | waiting(Wait)

// Reads as a sentence after the host's name.
pub fn Obstacle.describe(self) -> Text {
  match self {
    :off => "is off"
    :frozen => "is frozen"
    :drained => "is drained"
    :no_majority => "can't reach a majority"
    :no_device(device) => "has no {device}"
    :no_copy(service) => "has no copy of {service}"
    :copy_not_refreshed(service) => "never refreshes its copy of {service}"
    :copy_may_be_old(service, age, max_age) => "could be left with a copy of {service} that's {time_text(age)} old (max-age {time_text(max_age)})"
    :copy_is_old(service, age, max_age) =>
      "has a copy of {service} that's up to {time_text(age)} old (max-age {time_text(max_age)})"
    :no_room(needed, free) => "has only {memory_text(free)} left, of {memory_text(needed)} needed"
    :waiting(wait) => "is waiting for the latest disk (wait-for-disk {time_text(wait)})"
  }
}

pub fn missing_device(group: Group, host: Host) -> Text? {
  claim (result is none) == every service in group.services {
    every device in service.devices { host.devices.has(device) }
  }

  for service in group.services {
    for device in service.devices {
      if not host.devices.has(device) { return device }
    }
  }

  none
}

// Why `host` can't be counted on whenever the group's home fails, even if it has the memory.
pub fn to_relying_on(closet: Closet, group: Group, host: HostId) -> Obstacle? {
  require host < closet.hosts.size

  claim if host != group.home and missing_device(group, closet.hosts[host]) is none {
    (result is none)
      == every service in group.services { stays_young(closet.timing, service, host, group.wait()) }
  }

  if missing_device(group, closet.hosts[host]) is some(device) { return :no_device(device) }
  wait = group.wait()
  for service in group.services {
    if in_copies(closet.timing, service, host, group.home, wait) is some(found) { return found }
  }

  none
}

fn in_copies(
  timing: Timing,
  service: Service,
  host: HostId,
  home: HostId,
  wait: Wait,
) -> Obstacle? {
  claim if host != home { (result is none) == stays_young(timing, service, host, wait) }

  storage = try service.storage
  kept = storage.copy_on(host, home) else return :no_copy(service.name)
  interval = kept.interval else return :copy_not_refreshed(service.name)
  age = timing.age_at_takeover(max(kept.age, interval), wait)
  if age > storage.max_age { :copy_may_be_old(service.name, age, storage.max_age) } else { none }
}

// The service has no disk, or the host's copy is young enough both now and at its schedule's worst.
pub spec fn stays_young(timing: Timing, service: Service, host: HostId, wait: Wait) -> Bool {
  storage = service.storage else return true
  storage.copies.first_where(listed => listed.host == host) is some(kept)
    and kept.interval is some(interval)
    and timing.age_at_takeover(max(kept.age, interval), wait) <= storage.max_age
}

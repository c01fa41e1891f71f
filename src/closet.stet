// What the owner has: machines, services and copies of their disks. It never changes in a run.
import ./lease { HostId }
import ./timing { Period, Timing, Wait }
import ./units { ClockError, Megabytes, Milliseconds }

pub type GroupId = Size

pub data Host {
  name: Text,
  memory: Megabytes,
  devices: List<Text>,
  clock_error: ClockError,  // how its clock really runs, which only the simulation knows
}

// A copy of a disk. It's `age` old at the start, and is made again whenever it's `interval` old.
pub data DiskCopy { host: HostId, age: Milliseconds, interval: Period? }
pub data Storage { max_age: Milliseconds, copies: List<DiskCopy>, wait: Wait = 0 }
pub data Service { name: Text, memory: Megabytes, devices: List<Text>, storage: Storage? }

// Services that belong together. They start, stop and move as one.
pub data Group { home: HostId, services: List<Service> }

// The groups are in order of importance.
pub data Closet { timing: Timing, hosts: List<Host>, groups: List<Group> }

pub fn Closet.host_named(self, name: Str) -> HostId? {
  @hosts.find_where(host => host.name == name)
}

pub fn Closet.group_of(self, name: Str) -> GroupId? {
  @groups.find_where(group => group.services.any(service => service.name == name))
}

// The host has every device that the group's services need.
pub spec fn Closet.has_devices(self, host: HostId, id: GroupId) -> Bool {
  @hosts.get(host) is some(machine)
    and @groups.get(id) is some(group)
    and every service in group.services {
      every device in service.devices { machine.devices.has(device) }
    }
}

// Its clock is beyond the stated limit, which voids the guarantees.
pub fn Host.has_wild_clock(self, timing: Timing) -> Bool { @clock_error.abs() > timing.drift }

pub fn Closet.clock_warnings(self) -> Text {
  wild = @hosts.filter(host => host.has_wild_clock(@timing))
  wild.map(host => "{host.name}'s clock is beyond the stated clock-limit.\n").join("")
}

pub fn Group.name(self) -> Text { @services.map(service => service.name).join("+") }
pub fn Group.memory(self) -> Int { @services.sum(service => service.memory) }

// How long the group has to be down before it restarts by itself from a copy.
pub fn Group.wait(self) -> Wait {
  claim every service in @services {
    if service.storage is some(storage) { storage.wait <= result }
  }

  claim result == 0 or any service in @services { service.storage?.wait == result }

  @services.filter_map(service => service.storage?.wait).max() else 0
}

// The home's own disk counts as a copy too. Once the service has moved away, it's refreshed as
// often as the best of the others.
pub fn Storage.copy_on(self, host: HostId, home: HostId) -> DiskCopy? {
  if host == home {
    return DiskCopy { host, age: 0, interval: @copies.filter_map(kept => kept.interval).min() }
  }

  @copies.first_where(kept => kept.host == host)
}

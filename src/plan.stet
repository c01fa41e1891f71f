// Decides where groups should go. Nodes with the same view make the same plans, so they need no
// leader. Plans that disagree only cost time, since nothing starts without its lease.
//
// This file prepares the plan for losing each host, ahead of time. Where that sends a group is its
// fallback. src/rescue.stet chooses a host once a group really runs nowhere.
part rescue

import ./closet { Closet, Group, GroupId }
import ./lease { HostId, is_majority }
import ./obstacle
import ./packing { Need }

// Which hosts are up, and where each group is.
pub data Layout { is_up: List<Bool>, places: List<HostId?> }

// Where each group runs afterward, or none if it stays down.
pub data Plan { places: List<HostId?>, gave_up: Bool = false }

// The memory for one group on one host.
pub data Room { host: HostId, group: GroupId }

// The memory of every service that `places` puts or leaves on the host.
pub spec fn load(closet: Closet, places: [HostId?], host: HostId) -> Int {
  range_list(0, closet.groups.size).sum(id => {
    if places.get(id) is some(some(place))
        and place == host
        and closet.groups.get(id) is some(group) {
      group.services.sum(service => service.memory)
    } else {
      0
    }
  })
}

// `after` moves nothing, and only adds a group to a host with its devices and with memory for all
// that's there.
pub spec fn adds_what_fits(closet: Closet, before: [HostId?], after: [HostId?]) -> Bool {
  after.size == before.size
    and (every id, place in after {
      place == before[id]
        or (before[id] is none and place is some(host) and closet.has_devices(host, id))
    })
    and every host, machine in closet.hosts {
      load(closet, after, host) <= max(machine.memory, load(closet, before, host))
    }
}

pub fn Plan.free_memory(self, closet: Closet) -> List<Int> {
  require @places.size == closet.groups.size

  claim result.size == closet.hosts.size
  claim every host, free in result {
    free == closet.hosts[host].memory - load(closet, @places, host)
  }

  var free = closet.hosts.map(host => Int(host.memory))
  for id, place in @places {
    if place is some(host) { free[host] -= closet.groups[id].memory() }
  }

  free
}

fn Plan.usable_memory(self, closet: Closet, set_aside: [Room]) -> List<Int> {
  require @places.size == closet.groups.size

  claim result.size == closet.hosts.size
  claim every host, usable in result {
    usable <= closet.hosts[host].memory - load(closet, @places, host)
  }

  var usable = @free_memory(closet)
  for room in set_aside { usable[room.host] -= closet.groups[room.group].memory() }
  usable
}

// The plan for losing a host. It only counts on copies that will be young enough whenever that
// happens, and it never stops or moves a group on another host to make room.
fn for_losing(closet: Closet, layout: Layout, lost: HostId) -> Plan {
  claim if 2 * (layout.is_up.count(up => up) - 1) > layout.is_up.size {
    every id, place in layout.places {
      if place is some(host) and host != lost { result.places.get(id) == some(place) }
    }
  }

  var is_up = copy layout.is_up
  is_up[lost] = false
  if not is_majority(is_up.count(up => up), is_up.size) {
    return Plan { places: List.filled(layout.places.size, none) }
  }

  var plan = Plan { places: layout.places.map(place => if place == lost { none } else { place }) }
  plan.fill(closet, (id, host) => {
    layout.places[id] == lost
      and is_up[host]
      and obstacle.to_relying_on(closet, closet.groups[id], host) is none
  })

  plan
}

// The plan for losing each host.
pub fn prepare(closet: Closet, layout: Layout) -> List<Plan> {
  List.filled_by(closet.hosts.size, lost => for_losing(closet, layout, lost))
}

// The plans that the nodes prepare while every group is at home.
pub fn prepare_at_home(closet: Closet) -> List<Plan> {
  // Rule 4. No plan finds its room by leaving out or moving a group whose host hasn't failed.
  claim result.size == closet.hosts.size
  claim every lost, plan in result {
    every id, group in closet.groups {
      if closet.hosts.size >= 3 and group.home != lost {
        plan.places.get(id) is some(some(host)) and host == group.home
      }
    }
  }

  places = closet.groups.map(group => some(group.home))
  prepare(closet, Layout { is_up: closet.hosts.map(_ => true), places })
}

// Packs the groups that have no place into the memory that's left, on hosts with their devices.
// More important groups come first, and each prefers the host whose copies are refreshed most
// often.
fn Plan.fill(
  edit self,
  closet: Closet,
  set_aside: [Room] = [],
  may_go: fn(GroupId, HostId) -> Bool,
) {
  require @places.size == closet.groups.size

  claim adds_what_fits(closet, old @places, @places)

  var needs = List<Need>()
  for id, group in closet.groups {
    invariant needs.size == id
    invariant every at, need in needs {
      need.memory == closet.groups[at].services.sum(service => service.memory)
        and every host in need.hosts { @places[at] is none and closet.has_devices(host, at) }
    }

    var hosts = List<HostId>()
    for host, machine in closet.hosts {
      invariant every listed in hosts { @places[id] is none and closet.has_devices(listed, id) }

      if @places[id] is not none or not may_go(id, host) { continue }
      if obstacle.missing_device(group, machine) is none { hosts.push(host) }
    }

    hosts.sort_by(host => longest_interval(group, host))
    needs.push(Need { memory: group.memory(), hosts })
  }

  packed = packing.pack(needs, @usable_memory(closet, set_aside))
  for id, host in packed.hosts { @places[id] = @places[id] else host }
  prove every host in 0..closet.hosts.size {
    load(closet, @places, host)
      == load(closet, old @places, host) + packing.load(needs, packed.hosts, host)
  }

  if packed.gave_up { @gave_up = true }
}

// A host whose copies are refreshed more often is likely to lose less.
pub fn longest_interval(group: Group, host: HostId) -> Int {
  var longest = 0
  for service in group.services {
    storage = service.storage else continue
    interval = storage.copy_on(host, group.home)?.interval else return Int.max_value()
    longest = max(longest, interval)
  }

  longest
}

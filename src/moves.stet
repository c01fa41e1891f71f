// Which of the owner's moves may begin, given each host's state. src/orders.stet finds that out.
import ./closet { Closet, GroupId }
import ./lease { HostId }
import ./obstacle { Obstacle }
import ./packing { Need }
import ./plan

// A host, as somewhere to move to. `free` is the memory that's left by the groups that are running
// there, moving there, or waiting with their room kept there.
pub type Site = off | frozen | drained | open(free: Int)

pub type Refusal = not_running | already_moving | already_there | blocked(Obstacle)

// Why the group can't move to the host. A copy's age and schedule don't matter.
pub fn obstacle_at(closet: Closet, id: GroupId, host: HostId, site: Site) -> Obstacle? {
  require id < closet.groups.size, host < closet.hosts.size

  claim (result is none)
    == (site is :open(free)
      and closet.groups[id].services.sum(service => service.memory) <= free
      and closet.has_devices(host, id)
      and every service in closet.groups[id].services {
        if service.storage is some(storage) {
          host == closet.groups[id].home or any kept in storage.copies { kept.host == host }
        }
      })

  free = match site {
    :off => return :off
    :frozen => return :frozen
    :drained => return :drained
    :open(memory) => memory
  }

  group = closet.groups[id]
  if obstacle.missing_device(group, closet.hosts[host]) is some(device) {
    return :no_device(device)
  }

  for service in group.services {
    storage = service.storage else continue
    if storage.copy_on(host, group.home) is none { return :no_copy(service.name) }
  }

  if group.memory() > free { :no_room(group.memory(), free) } else { none }
}

// Where each of the groups goes when `from` is drained. They come most important first.
pub fn fit(closet: Closet, groups: [GroupId], from: HostId, sites: [Site]) -> List<HostId?> {
  needs = groups.map(id => {
    var hosts = List<HostId>()
    for host, site in sites {
      if host != from and obstacle_at(closet, id, host, site) is none { hosts.push(host) }
    }

    hosts.sort_by(host => plan.longest_interval(closet.groups[id], host))
    Need { memory: closet.groups[id].memory(), hosts }
  })

  packing.pack(needs, sites.map(site => if site is :open(free) { free } else { 0 })).hosts
}

// Every other host's reason, for a group that `fit` left out. `sites` is what the fit leaves.
pub fn reasons_to_stay(
  closet: Closet,
  id: GroupId,
  from: HostId,
  sites: [Site],
) -> List<(HostId, Obstacle)> {
  var reasons = List<(HostId, Obstacle)>()
  for host, site in sites {
    if host == from { continue }
    found = obstacle_at(closet, id, host, site) else panic("a group that fits isn't left out")
    reasons.push((host, found))
  }

  reasons
}

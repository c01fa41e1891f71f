// Which of the owner's moves may begin. This goes by what's really so, and not by what a node
// believes.
import ./closet { Closet, GroupId }
import ./lease { HostId }
import ./obstacle { Obstacle }

// A host, as somewhere to move to. `free` is the memory that's left by the groups that are running
// there or moving there.
pub type Site = off | frozen | open(free: Int)

pub type Refusal = not_running | already_moving | already_there | blocked(Obstacle)

// Why the group can't move to the host. A copy's age and schedule don't matter.
pub fn obstacle_at(closet: Closet, id: GroupId, host: HostId, site: Site) -> Obstacle? {
  free = match site {
    :off => return :off
    :frozen => return :frozen
    :open(memory) => memory
  }

  group = closet.groups[id]
  if obstacle.missing_device(group, closet.hosts[host]) is some(device) {
    return :no_device(device)
  }

  for service in group.services {
    storage = service.storage else continue
    if storage.copy_on(host, group.home) is none { return :no_copy(service.name) }
  }

  // Takeovers leave no room for moves, so more than all of a host's memory can be spoken for.
  if group.memory() > free { :no_room(group.memory(), max(free, 0)) } else { none }
}

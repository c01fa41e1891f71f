// Decides which groups are protected. It checks the plans afresh, and takes nothing on trust from
// the search that made them.
import ./closet { Closet, Group, GroupId }
import ./lease { HostId, is_majority }
import ./obstacle
import ./plan { Plan, load }
import ./simulation { Simulation }

// Rule 4. `plans` has the plan for losing each host.
pub fn is_protected(closet: Closet, plans: [Plan], id: GroupId) -> Bool {
  require plans.size == closet.hosts.size, id < closet.groups.size
  require every plan in plans { plan.places.size == closet.groups.size }

  claim result == every lost, plan in plans {
    closet.hosts.size >= 3
      and closet.hosts[lost].clock_error.abs() <= closet.timing.drift
      and plan.places[id] is some(host)
      and host != lost
      and host < closet.hosts.size
      and load(closet, plan.places, host) <= closet.hosts[host].memory
      and has_all_it_needs(closet, closet.groups[id], host)
  }

  group = closet.groups[id]
  for lost, plan in plans {
    if not is_majority(closet.hosts.size - 1, closet.hosts.size) { return false }
    if closet.hosts[lost].has_wild_clock(closet.timing) { return false }
    host = plan.places[id] else return false
    if host == lost or memory_used(closet, plan, host) > closet.hosts[host].memory { return false }
    if obstacle.missing_device(group, closet.hosts[host]) is not none { return false }
    if host != group.home and obstacle.to_relying_on(closet, group, host) is not none {
      return false
    }
  }

  true
}

// Whatever happens to a closet, a group that's called protected never runs twice at once.
pub proof fn protected_runs_once(
  world: Simulation,
  plans: List<Plan>,
  id: GroupId,
  a: HostId,
  b: HostId,
) {
  require plans.size == world.closet.hosts.size, id < world.closet.groups.size
  require every plan in plans { plan.places.size == world.closet.groups.size }
  require world.referee.is_running(a, id), world.referee.is_running(b, id)

  claim if is_protected(world.closet, plans, id) { a == b } by {
    simulation.never_runs_twice(world, id, a, b)
  }
}

fn memory_used(closet: Closet, plan: Plan, host: HostId) -> Int {
  require plan.places.size == closet.groups.size

  claim result == load(closet, plan.places, host)

  var used = 0
  for id, group in closet.groups {
    if plan.places[id] == host { used += group.memory() }
  }

  used
}

spec fn has_all_it_needs(closet: Closet, group: Group, host: HostId) -> Bool {
  closet.hosts.get(host) is some(machine) and every service in group.services {
    (every device in service.devices { machine.devices.has(device) })
      and (host == group.home or obstacle.stays_young(closet.timing, service, host, group.wait()))
  }
}

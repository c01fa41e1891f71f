// What the check command prints: the plan for losing each machine, and what's protected.
import ./closet { Closet, Group }
import ./lease { HostId, is_majority }
import ./obstacle { Obstacle }
import ./plan { Plan, prepare_at_home }
import ./protection { is_protected }
import ./units { memory_text, time_text }

pub data Report { text: Text, is_all_protected: Bool }

pub fn report(closet: Closet) -> Report {
  plans = prepare_at_home(closet)
  var text = ""
  for lost, plan in plans {
    text.add("If {closet.hosts[lost].name} fails\n{describe_plan(closet, plan, lost)}\n")
  }

  var protected = List<Text>(), exposed = List<Text>()
  for id, group in closet.groups {
    names = group.services.map(service => service.name)
    if is_protected(closet, plans, id) { protected += names } else { exposed += names }
  }

  if not protected.is_empty() { text.add("Protected: {protected.join(", ")}\n") }
  if not exposed.is_empty() { text.add("Not protected: {exposed.join(", ")}\n") }
  text.add(closet.clock_warnings())
  Report { text, is_all_protected: exposed.is_empty() }
}

fn describe_plan(closet: Closet, plan: Plan, lost: HostId) -> Text {
  if not is_majority(closet.hosts.size - 1, closet.hosts.size) {
    return "  every service stops, since the machines that are left aren't a majority\n"
  }

  free = plan.free_memory(closet)
  var text = ""
  for id, group in closet.groups {
    if group.home != lost { continue }
    if plan.places[id] is some(host) {
      text.add("  {group.name()} moves to {closet.hosts[host].name}{describe_wait(group)}\n")
    } else {
      text.add("  {group.name()} stays down\n{describe_obstacles(closet, group, free)}")
    }
  }

  if plan.gave_up {
    text.add("  the search was cut short, so a better plan may exist\n")
  }

  var loads = List<Text>()
  for id, host in closet.hosts {
    if id == lost { continue }
    loads.push("{host.name} {memory_text(host.memory - free[id])} of {memory_text(host.memory)}")
  }

  text + "  memory in use afterward: {loads.join(", ")}\n"
}

fn describe_wait(group: Group) -> Text {
  if group.wait() == 0 { "" } else { ", after waiting {time_text(group.wait())} for its disk" }
}

fn describe_obstacles(closet: Closet, group: Group, free: [Int]) -> Text {
  var text = ""
  for id, host in closet.hosts {
    if id == group.home { continue }
    found =
      obstacle.to_relying_on(closet, group, id) else Obstacle.no_room(group.memory(), free[id])
    text.add("    {host.name} {found.describe()}\n")
  }

  text
}

// What the run command prints: a timeline, what became of each service, why any stayed down, and
// which copies have grown too old.
import unicode
import ./closet { Closet, GroupId, Service }
import ./lease { HostId }
import ./moves { Refusal }
import ./referee { Run, Source }
import ./replica { Basis }
import ./simulation { Happening, Simulation }
import ./units { hour, minute, second, time_text }

pub fn report(world: Simulation) -> Text {
  sections: List<Text> = [
    timeline(world),
    outcomes(world),
    reasons(world),
    old_copies(world),
    verdict(world),
  ]
  sections.filter(section => not section.is_empty()).join("\n")
}

fn timeline(world: Simulation) -> Text {
  var text = ""
  for entry in world.log {
    stamp = clock_text(entry.at)
    text.add("{stamp}  {describe(world.closet, entry.happening)}\n")
    for line in details(world.closet, entry.happening) {
      text.add("{" ".repeat(stamp.size)}    {line}\n")
    }
  }

  text
}

fn details(closet: Closet, happening: Happening) -> List<Text> {
  match happening {
    :started(_, _, _, sources) => sources.map(describe_source)
    :stays(_, _, obstacles) =>
      obstacles.map(((host, found)) => "{closet.hosts[host].name} {found.describe()}")
    else => []
  }
}

fn clock_text(at: Int) -> Text {
  "{at / hour}:{(at / minute % 60).zero_pad(2)}:{(at / second % 60).zero_pad(2)}"
}

fn describe(closet: Closet, happening: Happening) -> Text {
  hosts = closet.hosts
  groups = closet.groups
  match happening {
    :action(action) => "** {action.words(closet)}"
    :lost_touch(host, other) => "{hosts[host].name} loses touch with {hosts[other].name}"
    :in_touch(host, other) => "{hosts[host].name} hears from {hosts[other].name}"
    :started(host, id, basis, _) => "{hosts[host].name} {start_verb(basis)} {groups[id].name()}"
    :stopping(host, id) =>
      "{hosts[host].name} has lost its majority, and is stopping {groups[id].name()}"
    :stopping_to_move(host, id) => "{hosts[host].name} is stopping {groups[id].name()}, to move it"
    :ended(host, id, :on) => "{hosts[host].name} has stopped {groups[id].name()}"
    :ended(host, id, :off) => "{groups[id].name()} goes down with {hosts[host].name}"
    :ended(host, id, :frozen) => "{hosts[host].name}'s watchdog kills {groups[id].name()}"
    :order_missed(host, power) => "{hosts[host].name} misses the order, since it's {power.name}"
    :order_refused(host, id, runner) => "{hosts[host].name} refuses the order, "
      + "since {groups[id].name()} is running on {hosts[runner].name}"
    :order_blocked(host, found) => "{hosts[host].name} gets the order, but {found.describe()}"
    :moving(id, from, to) =>
      "{groups[id].name()} is moving from {hosts[from].name} to {hosts[to].name}"
    :move_refused(id, to, refusal) => "{groups[id].name()} can't move to {hosts[to].name}, "
      + "since {describe_refusal(refusal, hosts[to].name)}"
    :stays(id, host, _) => "{groups[id].name()} stays on {hosts[host].name}"
    :no_longer_moving(id, to) => "{groups[id].name()} is no longer moving to {hosts[to].name}"
  }
}

fn describe_refusal(refusal: Refusal, host: Str) -> Text {
  match refusal {
    :not_running => "it isn't running"
    :already_moving => "it's already moving"
    :already_there => "it's already there"
    :blocked(found) => "{host} {found.describe()}"
  }
}

table start_verb(basis: Basis) -> Str {
  :latest_disks or :last_copy or :young_copies => "starts"
  :owners_order                                => "follows the owner's order, and starts"
}

fn describe_source(source: Source) -> Text {
  if source.is_last_copy { return "{source.service}: from a last copy, losing nothing" }
  age = source.age else return "{source.service}: from its latest disk, losing nothing"
  loss = if source.lost == 0 { "nothing" } else { "{time_text(source.lost)} of data" }
  "{source.service}: from a copy that's {time_text(age)} old, losing {loss}"
}

fn outcomes(world: Simulation) -> Text {
  var rows: List<List<Text>> = [
    ["SERVICE", "AT {clock_text(world.now)}", "STOPPED FOR", "DATA LOST"],
  ]
  for id, group in world.closet.groups {
    down = amount_text(world.referee.downtime(id, world.now))
    for service in group.services {
      rows.push([service.name, outcome(world, id), down, loss_text(world, id, service)])
    }
  }

  unicode.format_table(rows, [])
}

fn last_run(world: Simulation, id: GroupId) -> read Run {
  world.referee.runs[id].last() else panic("every group has a run 0")
}

fn outcome(world: Simulation, id: GroupId) -> Text {
  last = last_run(world, id)
  home = world.closet.groups[id].home
  hosts = world.closet.hosts
  if last.ended is not none { return "DOWN" }
  if last.host != home {
    return "moved from {hosts[home].name} to {hosts[last.host].name}"
  }

  "{if last.started == 0 { "stayed" } else { "restarted" }} on {hosts[home].name}"
}

fn loss_text(world: Simulation, id: GroupId, service: Service) -> Text {
  last = last_run(world, id)
  volume = last.sources.find_where(source => source.service == service.name) else return "-"
  lost = world.referee.data_lost(id, volume, world.now)
  if last.ended is none { return amount_text(lost) }
  "{time_text(lost)}, if {world.closet.hosts[last.host].name}'s disk survives"
}

fn amount_text(time: Int) -> Text {
  if time == 0 { "-" } else { time_text(time) }
}

fn reasons(world: Simulation) -> Text {
  var text = ""
  for id, group in world.closet.groups {
    if last_run(world, id).ended is none { continue }
    text.add("{group.name()} is down\n")
    for host, listed in world.closet.hosts {
      text.add("  {listed.name} {reason(world, id, host)}\n")
    }
  }

  text
}

fn reason(world: Simulation, id: GroupId, host: HostId) -> Text {
  machine = world.machines[host]
  if machine.power is not :on { return "is {machine.power.name}" }
  found = world.cluster.nodes[host].obstacle(world.closet, id, world.reading(host))
    else return "doesn't have the votes yet"
  found.describe()
}

fn old_copies(world: Simulation) -> Text {
  var text = ""
  for found in world.referee.old_copies(world.now) {
    text.add("  {world.closet.hosts[found.host].name}'s copy of {found.service} is ")
    text.add("{time_text(found.age)} old (max-age {time_text(found.max_age)})\n")
  }

  if text.is_empty() { "" } else { "Copies older than max-age\n{text}" }
}

pub fn verdict(world: Simulation) -> Text {
  if world.referee.violations.is_empty() {
    return "No service ran twice at once, or restarted by itself from a copy that was too old.\n"
  }

  var text = ""
  for violation in world.referee.violations { text.add("RULE BROKEN: {violation}\n") }
  text + world.closet.clock_warnings()
}

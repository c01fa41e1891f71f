// Decides where groups should go. Nodes with the same view make the same plans, so they need no
// leader. Plans that disagree only cost time, since nothing starts without its lease.
import ./closet { Closet, Group, GroupId }
import ./lease { HostId, is_majority }
import ./obstacle
import ./packing { Need }

// What a host offers to start a group from, worst first.
pub type Readiness =
  | unready
  | has_aging_copies  // They're young enough now, but may not be by the end of a takeover.
  | has_copies
  // Its disks seem to be the latest, though they may only be able to start as copies.
  | first_choice

// Which hosts are up, and where each group is.
pub data Layout { is_up: List<Bool>, places: List<HostId?> }

// `readiness` is by host, and then by group. A host that stands aside is a group's last resort.
pub data View {
  layout: Layout,
  readiness: List<List<Readiness>>,
  standing_aside: Set<(HostId, GroupId)> = Set(),
  drained: List<HostId> = [],
  at_risk: List<GroupId> = [],  // These have a place, but keep the room for their prepared moves.

  // For each disk that a group has left behind, the hosts that have newer data.
  outdone: Map<(HostId, GroupId), List<HostId>> = Map(),

  // The first host of each pair has no majority without the second.
  dependents: List<(HostId, HostId)> = [],
}

// Where each group runs afterward, or none if it stays down. `spare_rooms` are for the groups that
// are at risk.
pub data Plan {
  places: List<HostId?>,
  gave_up: Bool = false,
  spare_rooms: List<(HostId, GroupId)> = [],
}

// The memory of every service that `places` puts or leaves on the host.
pub spec fn load(closet: Closet, places: [HostId?], host: HostId) -> Int {
  range_list(0, closet.groups.size).sum(id => {
    if places.get(id) is some(some(place))
        and place == host
        and closet.groups.get(id) is some(group) {
      group.services.sum(service => service.memory)
    } else {
      0
    }
  })
}

// `after` moves nothing, and only adds a group to a host with its devices and with memory for all
// that's there.
pub spec fn adds_what_fits(closet: Closet, before: [HostId?], after: [HostId?]) -> Bool {
  after.size == before.size
    and (every id, place in after {
      place == before[id]
        or (before[id] is none and place is some(host) and closet.has_devices(host, id))
    })
    and every host, machine in closet.hosts {
      load(closet, after, host) <= max(machine.memory, load(closet, before, host))
    }
}

pub fn Plan.free_memory(self, closet: Closet) -> List<Int> {
  require @places.size == closet.groups.size

  claim result.size == closet.hosts.size
  claim every host, free in result {
    free == closet.hosts[host].memory - load(closet, @places, host)
  }

  var free = closet.hosts.map(host => Int(host.memory))
  for id, place in @places {
    if place is some(host) { free[host] -= closet.groups[id].memory() }
  }

  free
}

fn Plan.usable_memory(self, closet: Closet) -> List<Int> {
  require @places.size == closet.groups.size

  claim result.size == closet.hosts.size
  claim every host, usable in result {
    usable <= closet.hosts[host].memory - load(closet, @places, host)
  }

  var usable = @free_memory(closet)
  for (host, id) in @spare_rooms { usable[host] -= closet.groups[id].memory() }
  usable
}

// The plan for losing a host. It only counts on copies that will be young enough whenever that
// happens, and it never stops or moves a group on another host to make room.
fn for_losing(closet: Closet, layout: Layout, lost: HostId) -> Plan {
  claim if 2 * (layout.is_up.count(up => up) - 1) > layout.is_up.size {
    every id, place in layout.places {
      if place is some(host) and host != lost { result.places.get(id) == some(place) }
    }
  }

  var is_up = copy layout.is_up
  is_up[lost] = false
  if not is_majority(is_up.count(up => up), is_up.size) {
    return Plan { places: List.filled(layout.places.size, none) }
  }

  var plan = Plan { places: layout.places.map(place => if place == lost { none } else { place }) }
  plan.fill(closet, (id, host) => {
    layout.places[id] == lost
      and is_up[host]
      and obstacle.to_relying_on(closet, closet.groups[id], host) is none
  })

  plan
}

// The plan for losing each host.
pub fn prepare(closet: Closet, layout: Layout) -> List<Plan> {
  List.filled_by(closet.hosts.size, lost => for_losing(closet, layout, lost))
}

// The plans that the nodes prepare while every group is at home.
pub fn prepare_at_home(closet: Closet) -> List<Plan> {
  // Rule 4. No plan finds its room by leaving out or moving a group whose host hasn't failed.
  claim result.size == closet.hosts.size
  claim every lost, plan in result {
    every id, group in closet.groups {
      if closet.hosts.size >= 3 and group.home != lost {
        plan.places.get(id) is some(some(host)) and host == group.home
      }
    }
  }

  places = closet.groups.map(group => some(group.home))
  prepare(closet, Layout { is_up: closet.hosts.map(_ => true), places })
}

// Places the groups that run nowhere now. `fallbacks` is where the prepared plans send them.
pub fn rescue(closet: Closet, view: View, fallbacks: [HostId?]) -> Plan {
  claim adds_what_fits(closet, view.layout.places, result.places)

  var plan = Plan { places: view.layout.places }
  plan.fill(
    closet,
    (id, host) => view.is_first_choice(id, host) and not view.stands_aside(id, host),
  )

  // A host that stands aside for its own groups takes no others until those have found a place.
  var keeps_room = view.layout.is_up.map(_ => false)
  for (host, id) in view.standing_aside {
    if plan.places[id] is none and view.is_first_choice(id, host) { keeps_room[host] = true }
  }

  plan.take_over_from_newer_data(closet, view, fallbacks, (id, host) => {
    view.can_start(id, host)
      and not view.stands_aside(id, host)
      and not keeps_room[host]
      and not view.depends_on_latest(id, host)
  })

  if not view.standing_aside.is_empty() {
    plan.fill(closet, (id, host) => view.is_first_choice(id, host))
    plan.take_over(closet, view, fallbacks, (id, host) => view.can_start(id, host))
  }

  plan
}

// A group that would start from a disk that it left behind goes to newer data instead. It has the
// first pick of the room there, unless that displaces a more important group or leaves a planned
// one down. Then it only gets what's left over.
fn Plan.take_over_from_newer_data(
  edit self,
  closet: Closet,
  view: View,
  fallbacks: [HostId?],
  may_go: fn(GroupId, HostId) -> Bool,
) {
  require @places.size == closet.groups.size

  claim adds_what_fits(closet, old @places, @places)

  before = copy self
  @take_over(closet, view, fallbacks, may_go)
  newer = view.newer_hosts(before.places, @places)
  last = newer.find_last_where(hosts => not hosts.is_empty()) else return

  var favored = copy before
  favored.spare_rooms = view.spare_rooms(fallbacks)
  favored.fill(closet, (id, host) => newer[id].has(host) and may_go(id, host))
  favored.take_over(closet, view, fallbacks, may_go)
  is_harmless = every id, place in @places {
    place is none
      or if id < last and newer[id].is_empty() {
        favored.places[id] == place
      } else {
        favored.places[id] is not none or (id > last and fallbacks[id] is none)
      }
  }

  if is_harmless { self = favored }

  // The newer data may have been left behind too, so a group can be passed on from host to host.
  for _ in closet.hosts {
    still_newer = view.newer_hosts(before.places, @places)
    var shifted = copy before
    shifted.spare_rooms = view.spare_rooms(fallbacks)
    for id, place in @places {
      if before.places[id] is none and place is some(host) { shifted.spare_rooms.push((host, id)) }
    }

    shifted.fill(closet, (id, host) => still_newer[id].has(host) and may_go(id, host))
    if shifted.places == before.places { return }
    shifted.spare_rooms.clear()
    shifted.fill(closet, (id, host) => @places[id] == host)
    self = shifted
  }
}

// Drained hosts only get what the others can't hold. The prepared plans know nothing of drains, so
// their groups are packed again, unless that would leave one of them down.
fn Plan.take_over(
  edit self,
  closet: Closet,
  view: View,
  fallbacks: [HostId?],
  may_go: fn(GroupId, HostId) -> Bool,
) {
  require @places.size == closet.groups.size

  claim adds_what_fits(closet, old @places, @places)

  @spare_rooms = view.spare_rooms(fallbacks)
  if not view.drained.is_empty() {
    var spared = copy self
    spared.fill(closet, (id, host) => {
      fallbacks[id] is not none and may_go(id, host) and view.relieves(id, host, fallbacks[id])
    })

    spared.fill(closet, (id, host) => {
      fallbacks[id] is not none and may_go(id, host) and view.is_sure(id, host, fallbacks[id])
    })

    is_complete = every id, fallback in fallbacks {
      spared.places[id] is not none or not (fallback is some(host) and may_go(id, host))
    }

    if is_complete { self = spared }
    @move_to(
      closet,
      fallbacks,
      (id, host) => may_go(id, host) and view.relieves(id, host, fallbacks[id]),
    )
  }

  @move_to(closet, fallbacks, may_go)
  @spare_rooms.clear()
}

// The prepared moves go first, so that a group whose copy just happens to be young can't take the
// room of a protected one.
fn Plan.move_to(
  edit self,
  closet: Closet,
  fallbacks: [HostId?],
  may_go: fn(GroupId, HostId) -> Bool,
) {
  require @places.size == closet.groups.size

  claim adds_what_fits(closet, old @places, @places)

  @fill(closet, (id, host) => fallbacks[id] == host and may_go(id, host))
  @fill(closet, may_go)
}

// The layout once the hosts that have returned have taken their groups back.
pub fn View.expected_layout(self) -> Layout {
  var layout = copy @layout
  for id, edit place in layout.places {
    for host in 0..layout.is_up.size {
      if place is none and @is_first_choice(id, host) { place = host }
    }
  }

  layout
}

fn View.is_first_choice(self, id: GroupId, host: HostId) -> Bool {
  @layout.is_up[host] and @readiness[host][id] is :first_choice
}

fn View.can_start(self, id: GroupId, host: HostId) -> Bool {
  @layout.is_up[host] and @readiness[host][id] is not :unready
}

// A group isn't turned away from its prepared move for a copy that may be too old at the start,
// since the votes would then be tied up for another safe wait.
fn View.is_sure(self, id: GroupId, host: HostId, fallback: HostId?) -> Bool {
  fallback == host or @readiness[host][id] is not :has_aging_copies
}

// The host can take the group in place of a drained one.
fn View.relieves(self, id: GroupId, host: HostId, fallback: HostId?) -> Bool {
  not @drained.has(host) and @is_sure(id, host, fallback)
}

pub fn View.spare_rooms(self, fallbacks: [HostId?]) -> List<(HostId, GroupId)> {
  @at_risk.filter_map(id => some((try fallbacks[id], id)))
}

// For each group that `after` has placed on a disk that it left behind, the hosts with newer data
// that aren't drained.
fn View.newer_hosts(self, before: [HostId?], after: [HostId?]) -> List<List<HostId>> {
  List.filled_by(after.size, id => {
    (none, some(host)) = (before[id], after[id]) else return []
    others = @outdone.get((host, id)) else return []
    others.filter(other => not @drained.has(other))
  })
}

// The host would lose its majority along with the one that's standing aside, so it's no safer a
// place than the latest disks.
fn View.depends_on_latest(self, id: GroupId, host: HostId) -> Bool {
  @dependents.any(((dependent, other)) => {
    dependent == host and @is_first_choice(id, other) and @stands_aside(id, other)
  })
}

fn View.stands_aside(self, id: GroupId, host: HostId) -> Bool { @standing_aside.has((host, id)) }

// Packs the groups that have no place into the memory that's left, on hosts with their devices.
fn Plan.fill(edit self, closet: Closet, may_go: fn(GroupId, HostId) -> Bool) {
  require @places.size == closet.groups.size

  claim adds_what_fits(closet, old @places, @places)

  var needs = List<Need>()
  for id, group in closet.groups {
    invariant needs.size == id
    invariant every at, need in needs {
      need.memory == closet.groups[at].services.sum(service => service.memory)
        and every host in need.hosts { @places[at] is none and closet.has_devices(host, at) }
    }

    var hosts = List<HostId>()
    for host, machine in closet.hosts {
      invariant every listed in hosts { @places[id] is none and closet.has_devices(listed, id) }

      if @places[id] is not none or not may_go(id, host) { continue }
      if obstacle.missing_device(group, machine) is none { hosts.push(host) }
    }

    hosts.sort_by(host => longest_interval(group, host))
    needs.push(Need { memory: group.memory(), hosts })
  }

  packed = packing.pack(needs, @usable_memory(closet))
  for id, host in packed.hosts { @places[id] = @places[id] else host }
  prove every host in 0..closet.hosts.size {
    load(closet, @places, host)
      == load(closet, old @places, host) + packing.load(needs, packed.hosts, host)
  }

  if packed.gave_up { @gave_up = true }
}

// A host whose copies are refreshed more often is likely to lose less.
pub fn longest_interval(group: Group, host: HostId) -> Int {
  var longest = 0
  for service in group.services {
    storage = service.storage else continue
    interval = storage.copy_on(host, group.home)?.interval else return Int.max_value()
    longest = max(longest, interval)
  }

  longest
}

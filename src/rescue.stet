// Which host gets a group that runs nowhere. `rescue` has the order of preference.
part of plan

// What a host offers to start a group from, worst first.
pub type Readiness =
  | unready
  | has_aging_copies  // They're young enough now, but may not be by the end of a takeover.
  | has_copies
  // Its disks seem to be the latest, though they may only be able to start as copies.
  | first_choice

// What a node knows of the cluster.
pub data View {
  layout: Layout,
  readiness: List<List<Readiness>>,  // by host, and then by group
  fallbacks: List<HostId?>,          // by group
  standing_aside: Set<(HostId, GroupId)> = Set(),
  drained: List<HostId> = [],

  // No takeover gets these. They're for groups that have a place, but may soon need their
  // fallbacks.
  standby_rooms: List<Room> = [],

  // For each disk that a group has left behind, the hosts that have newer data.
  outdone: Map<(HostId, GroupId), List<HostId>> = Map(),

  // The first host of each pair has no majority without the second.
  dependents: List<(HostId, HostId)> = [],
}

// A group goes to the first of these that can run it and has the memory:
// 1. The host that's its first choice, unless that stands aside.
// 2. A steady host with copies: its fallback, or else any other. Drained ones come after the rest.
// 3. Its first choice, though that stands aside.
// 4. Any host with copies, in the order of step 2.
// If step 2 gives it a disk that it left behind, it goes to newer data instead where it can.
pub fn rescue(closet: Closet, view: View) -> Plan {
  claim adds_what_fits(closet, view.layout.places, result.places)

  var start = Plan { places: view.layout.places }
  start.fill(
    closet,
    (id, host) => view.is_first_choice(id, host) and not view.stands_aside(id, host),
  )

  reclaiming = view.reclaiming_hosts(start)
  var plan = copy start
  plan.take_over(closet, view, (id, host) => view.is_steady_choice(id, host, reclaiming))
  if not view.outdone.is_empty() {
    if plan.favoring_newer_data(closet, view, start, reclaiming) is some(favored) { plan = favored }

    // The newer data may have been left behind too, so a group can be passed on from host to host.
    for _ in closet.hosts {
      plan = plan.passed_on_to_newer_data(closet, view, start, reclaiming) else break
    }
  }

  if not view.standing_aside.is_empty() {
    plan.fill(closet, (id, host) => view.is_first_choice(id, host))
    plan.take_over(closet, view, (id, host) => view.can_start(id, host))
  }

  plan
}

// Steps 2 and 4. The fallbacks go first, so that a group whose copy just happens to be young can't
// take the room of a protected one.
fn Plan.take_over(edit self, closet: Closet, view: View, may_go: fn(GroupId, HostId) -> Bool) {
  require @places.size == closet.groups.size

  claim adds_what_fits(closet, old @places, @places)

  standby = view.standby_rooms
  if not view.drained.is_empty() {
    @repack_fallbacks(closet, view, may_go)
    @fill(closet, standby, (id, host) => {
      view.fallbacks[id] == host and may_go(id, host) and view.relieves(id, host)
    })

    @fill(closet, standby, (id, host) => may_go(id, host) and view.relieves(id, host))
  }

  @fill(closet, standby, (id, host) => view.fallbacks[id] == host and may_go(id, host))
  @fill(closet, standby, may_go)
}

// The fallbacks know nothing of drains. So their groups are packed again, with drained hosts only
// getting what the others can't hold, unless that would leave one of them down.
fn Plan.repack_fallbacks(
  edit self,
  closet: Closet,
  view: View,
  may_go: fn(GroupId, HostId) -> Bool,
) {
  require @places.size == closet.groups.size

  claim adds_what_fits(closet, old @places, @places)

  var repacked = copy self
  repacked.fill(closet, view.standby_rooms, (id, host) => {
    view.fallbacks[id] is not none and may_go(id, host) and view.relieves(id, host)
  })

  repacked.fill(closet, view.standby_rooms, (id, host) => {
    view.fallbacks[id] is not none and may_go(id, host) and view.is_sure(id, host)
  })

  is_complete = every id, fallback in view.fallbacks {
    repacked.places[id] is not none or not (fallback is some(host) and may_go(id, host))
  }

  if is_complete { self = repacked }
}

// Step 2 over again from `start`, where the groups that this plan puts on left-behind disks have
// the first pick of the room beside newer data. It's none if there are no such groups, or if that
// harms a group.
fn Plan.favoring_newer_data(
  self,
  closet: Closet,
  view: View,
  start: Plan,
  reclaiming: [Bool],
) -> Plan? {
  require start.places.size == closet.groups.size

  claim if result is some(better) { adds_what_fits(closet, start.places, better.places) }

  newer = view.newer_hosts(start, self)
  last_favored = try newer.find_last_where(hosts => not hosts.is_empty())
  var favored = copy start
  favored.fill(closet, view.standby_rooms, (id, host) => {
    newer[id].has(host) and view.is_steady_choice(id, host, reclaiming)
  })

  favored.take_over(closet, view, (id, host) => view.is_steady_choice(id, host, reclaiming))
  for id, place in @places {
    if place is none { continue }
    is_harmed = if not newer[id].is_empty() {
      favored.places[id] is none  // It's better off on its old disk than down.
    } else if id < last_favored {
      favored.places[id] != place  // It's more important, so it mustn't even be displaced.
    } else {
      favored.places[id] is none and view.fallbacks[id] is not none  // It was planned for.
    }

    if is_harmed { return none }
  }

  favored
}

// This plan, with the groups that it puts on left-behind disks sent to newer data in the memory
// that it leaves over. It's none if no group can go.
fn Plan.passed_on_to_newer_data(
  self,
  closet: Closet,
  view: View,
  start: Plan,
  reclaiming: [Bool],
) -> Plan? {
  require start.places.size == closet.groups.size

  claim if result is some(better) { adds_what_fits(closet, start.places, better.places) }

  newer = view.newer_hosts(start, self)
  if newer.all(hosts => hosts.is_empty()) { return none }
  var passed_on = copy start
  passed_on.fill(closet, view.standby_rooms + @rooms_given_since(start), (id, host) => {
    newer[id].has(host) and view.is_steady_choice(id, host, reclaiming)
  })

  if passed_on.places == start.places { return none }
  passed_on.fill(closet, (id, host) => @places[id] == host)
  passed_on
}

fn Plan.rooms_given_since(self, start: Plan) -> List<Room> {
  var rooms = List<Room>()
  for id, place in @places {
    if start.places[id] is none and place is some(host) { rooms.push(Room { host, group: id }) }
  }

  rooms
}

// For each group that `after` has placed on a disk that it left behind, the hosts with newer data
// that aren't drained.
fn View.newer_hosts(self, before: Plan, after: Plan) -> List<List<HostId>> {
  List.filled_by(after.places.size, id => {
    (none, some(host)) = (before.places[id], after.places[id]) else return []
    others = @outdone.get((host, id)) else return []
    others.filter(other => not @drained.has(other))
  })
}

// By host, whether it stands aside for a group of its own that has no place yet. It may have to
// take that back in step 3, so it gets no others in step 2.
fn View.reclaiming_hosts(self, plan: Plan) -> List<Bool> {
  var reclaiming = @layout.is_up.map(_ => false)
  for (host, id) in @standing_aside {
    if plan.places[id] is none and @is_first_choice(id, host) { reclaiming[host] = true }
  }

  reclaiming
}

// The host may have the group in step 2.
fn View.is_steady_choice(self, id: GroupId, host: HostId, reclaiming: [Bool]) -> Bool {
  @can_start(id, host)
    and not @stands_aside(id, host)
    and not reclaiming[host]
    and not @depends_on_first_choice(id, host)
}

// The host would lose its majority along with the one that's standing aside, so it's no safer a
// place than the latest disks.
fn View.depends_on_first_choice(self, id: GroupId, host: HostId) -> Bool {
  @dependents.any(((dependent, other)) => {
    dependent == host and @is_first_choice(id, other) and @stands_aside(id, other)
  })
}

// The host can take the group in place of a drained one.
fn View.relieves(self, id: GroupId, host: HostId) -> Bool {
  not @drained.has(host) and @is_sure(id, host)
}

// A group isn't turned away from its fallback for a copy that may be too old at the start, since
// the votes would then be tied up for another safe wait.
fn View.is_sure(self, id: GroupId, host: HostId) -> Bool {
  @fallbacks[id] == host or @readiness[host][id] is not :has_aging_copies
}

fn View.is_first_choice(self, id: GroupId, host: HostId) -> Bool {
  @layout.is_up[host] and @readiness[host][id] is :first_choice
}

fn View.can_start(self, id: GroupId, host: HostId) -> Bool {
  @layout.is_up[host] and @readiness[host][id] is not :unready
}

fn View.stands_aside(self, id: GroupId, host: HostId) -> Bool { @standing_aside.has((host, id)) }

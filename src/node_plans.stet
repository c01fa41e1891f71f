// How a node plans for the groups that run nowhere, which are called orphans, and asks for its
// share.
part of node

// Where the prepared plan sends a group. It lapses, in case the nodes prepared different plans.
data Fallback { host: HostId?, until: Int }

// A heartbeat's planning, for a node that has a majority.
fn Node.review_plans(edit self, closet: Closet, now: Int) {
  proved require closet == @closet

  claim @only_plans(old @replicas)

  layout = @layout(now)
  @review_rooms_beside_disks(closet, layout, now)
  @forget_split_votes()
  if layout.places.has(none) {
    @prepare_plans(closet, @expected_layout(layout, now), now)
    @follow_planned_rooms(now)
    @give_up_planned_rooms(layout)
    @ask_for_orphans(closet, @view(layout, now), now)
  } else {
    @prepare_plans(closet, layout, now)
    @give_up_planned_rooms(layout)
  }
}

// `places` gives this node just the groups that it has.
spec fn Node.is_own_share(self, places: [HostId?]) -> Bool {
  places.size == @replicas.size
    and every id, replica in @replicas { (places[id] == @me) == (replica.phase is not :idle) }
}

fn Node.layout(self, now: Int) -> Layout {
  claim @is_own_share(result.places)

  Layout {
    is_up: List.filled_by(@memory.replies.size, host => @is_up(host)),
    places: List.filled_by(@replicas.size, id => @place_of(id, now)),
  }
}

// This node's own groups come first, so that its plans count all the memory that it has in use.
// A group stays with a silent host until the safe wait for that host is over.
fn Node.place_of(self, id: GroupId, now: Int) -> HostId? {
  claim (result == @me) == (@replicas.get(id) is some(replica) and replica.phase is not :idle)

  if @replicas[id].phase is not :idle { return @me }
  for host in 0..@memory.replies.size {
    if @heard(host, id) is some(standing) and standing.phase is not :idle { return host }
  }

  @promised_to(id, now).first_where(host => not @is_up(host))
}

// The layout once the hosts that have returned have taken their groups back.
fn Node.expected_layout(self, layout: Layout, now: Int) -> Layout {
  var expected = copy layout
  for id, edit place in expected.places {
    if place is not none { continue }
    for host in 0..layout.is_up.size {
      if host == @me and not @ranks_first(id) { continue }  // This only saves time.
      if place is none and @readiness_at(host, id, now) is :first_choice { place = host }
    }
  }

  expected
}

inline fn Node.readiness_at(self, host: HostId, id: GroupId, now: Int) -> Readiness {
  if host == @me { return @readiness_to_ask(id, now, asks_at: now) }
  @heard(host, id)?.readiness else Readiness.unready
}

fn Node.view(self, take layout: Layout, now: Int) -> View {
  hosts = @memory.replies.size
  var standing_aside = Set<(HostId, GroupId)>()
  for id in 0..@replicas.size {
    if @stands_aside(id, now) { standing_aside.add((@me, id)) }
    for host in 0..hosts {
      if @heard(host, id)?.stands_aside == true { standing_aside.add((host, id)) }
    }
  }

  var drained = List<HostId>()
  for host, reply in @memory.replies {
    is_drained = if host == @me { @is_drained } else { reply?.is_drained == true }
    if is_drained { drained.push(host) }
  }

  var view = View {
    layout,
    readiness: List.filled_by(hosts, host => {
      List.filled_by(@replicas.size, id => @readiness_at(host, id, now))
    }),
    fallbacks: @memory.fallbacks.map(fallback => if now < fallback.until {
      fallback.host
    } else {
      none
    }),
    standing_aside,
    drained,
    dependents: if standing_aside.is_empty() { [] } else { @dependents() },
  }

  view.outdone = @outdone_disks(view.layout, now)
  view.standby_rooms = @standby_rooms(view, now)
  view
}

fn Node.prepare_plans(edit self, closet: Closet, layout: Layout, now: Int) {
  if @memory.planned_for != layout {
    @memory.plans = plan.prepare(closet, layout)
    @memory.planned_for = layout
  }

  // A group keeps its fallback from before its host fell silent. That only begins to lapse once the
  // group has no place, since a host that comes back briefly can start the safe wait again.
  until = now + closet.timing.counted_takeover()
  for id, place in layout.places {
    host = place else continue
    @memory.fallbacks[id].until = until
    if layout.is_up[host] { @memory.fallbacks[id].host = @memory.plans[host].places[id] }
  }
}

fn Node.ask_for_orphans(edit self, closet: Closet, view: View, now: Int) {
  proved require closet == @closet, @is_own_share(view.layout.places)

  claim @only_plans(old @replicas)

  places = plan.rescue(closet, view).places

  // The plan began from what this node has, which fits, and it only added what fits.
  prove plan.load(closet, view.layout.places, @me) <= closet.hosts[@me].memory
  for id, place in places {
    // The node only has groups that the plan gives it.
    invariant every at, replica in @replicas { replica.phase is :idle or places[at] == @me }
    invariant @only_plans(old @replicas)

    if place == @me and @may_ask(closet, view.layout, id, now) {
      if @replicas[id].phase is :idle and (@is_waiting(id, now) or @misses_chance(id, now)) {
        @keep_planned_room(id)
        continue
      }

      @replicas[id].begin_asking()
      proof share_fits(closet, @me, @replicas, places)  // Without this, the search takes a minute.
    }
  }

  @ask_ahead_of_waits(closet, view.layout, places, now)
}

// A node that has only just found a majority isn't settled. It doesn't turn to its copies yet,
// since the host with the latest disks may be about to answer.
fn Node.may_ask(self, closet: Closet, layout: Layout, id: GroupId, now: Int) -> Bool {
  (@is_settled(closet.timing, now) or @is_vouched_for[id])
    and not @should_hold_back(closet, layout, id, now)
    and @promised_to(id, now).all(host => host == @me)
    and @leaves_kept_rooms(closet, id)
}

// Of two nodes that ask at once, the one that's listed first goes on, so votes can't stay split.
// One that stands aside gives way at each heartbeat, and asks again if it's still the last resort.
fn Node.should_give_way(self, id: GroupId, now: Int) -> Bool {
  if @memory.has_majority_since is none or @readiness(id, now) is :unready { return true }
  if @stands_aside(id, now) or @is_waiting(id, now) { return true }
  for host in 0..@memory.replies.size {
    rival = @heard(host, id) else continue
    if rival.phase is :running or (rival.phase is :asking and host < @me) { return true }
  }

  // A rival that it can't hear still shows in the voters' promises.
  @promised_to(id, now).any(host => host < @me and not @is_up(host))
}

// Why this node can't start a group, or none if it only lacks the votes.
pub fn Node.obstacle(self, closet: Closet, id: GroupId, now: Int) -> Obstacle? {
  group = closet.groups[id]
  if obstacle.missing_device(group, closet.hosts[@me]) is some(device) { return :no_device(device) }
  if @readiness(id, now) is :unready and @replicas[id].copy_obstacle(now) is some(found) {
    return found
  }

  if @memory.has_majority_since is none { return :no_majority }

  free = max(@room_for(closet, id, @rooms_kept_from_order(id)), 0)
  if group.memory() > free { return :no_room(group.memory(), free) }
  if @wait_left_for_start(id, now) > 0 { :waiting(group.wait()) } else { none }
}

// A node has room for its groups if they're among those of a plan that fits.
proof fn share_fits(closet: Closet, me: HostId, replicas: [Replica], places: [HostId?]) {
  require me < closet.hosts.size, plan.load(closet, places, me) <= closet.hosts[me].memory
  require places.size == replicas.size
  require every id, replica in replicas { replica.phase is :idle or places[id] == me }

  claim has_room(closet, me, replicas)
}

// A node's memory, and the rooms that it keeps in that for groups with a `wait-for-disk`.
//
// A room is kept for one of three reasons, and one group's may have several.
// - A planned room is for a group that this node would be asking for, but for the wait. The node
//   tells the others, so that their plans go on giving it the group.
// - A room beside disks is for a group that's down, and whose first choice is this node, wherever
//   it's planned. Only less important groups have to leave that.
// - A standby room is on the fallback of a group that still has a place, but may be about to lose
//   it. It isn't stored, since every node works it out for each plan.
//
// A takeover leaves planned and standby rooms by following the plan, and the others by
// `rooms_kept_from_takeover`. An order to restore goes by `rooms_kept_from_order`, and a move by
// `rooms_kept_from_moves`, which has all three kinds. `room_for` adds up what that leaves.
part of node

// Only this file reads or changes these.
data Rooms {
  planned: Set<GroupId> = Set(),
  beside_disks: List<GroupId> = [],
  crowded_out: Set<GroupId> = Set(),  // The rooms beside disks leave these too little.
}

// A parked group keeps its memory until its move is over. So a node that's about to ask for a group
// goes by `now`, and one that only offers to receive a move can look further ahead.
type Outlook = now | after_departures

table uses_memory(phase: Phase, outlook: Outlook) -> Bool {
  :idle   | _                 => false
  :parked | :after_departures => false
  _       | _                 => true
}

// Places that give this node the groups that it has, and `extra`.
spec fn Node.share(self, extra: GroupId?) -> List<HostId?> {
  range_list(0, @replicas.size).map(id => {
    if @replicas[id].phase is not :idle or extra == id { some(@me) } else { none }
  })
}

// What's left by the groups that this node has, and by `extra`.
fn Node.free_memory(self, closet: Closet, extra: GroupId? = none, outlook: Outlook = :now) -> Int {
  claim if outlook is :now and closet == @closet {
    result == closet.hosts[@me].memory - plan.load(closet, @share(extra), @me)
  }

  var free = Int(closet.hosts[@me].memory)
  for id, replica in @replicas {
    if uses_memory(replica.phase, outlook) or extra == id { free -= closet.groups[id].memory() }
  }

  free
}

// The memory that the other groups, and the rooms that are `kept` for them, leave for this one. It
// can be negative, since the plan may have kept a room where another group's latest disks are.
fn Node.room_for(
  self,
  closet: Closet,
  id: GroupId,
  kept: [GroupId],
  outlook: Outlook = :now,
) -> Int {
  claim if outlook is :now and closet == @closet and id < closet.groups.size {
    result - closet.groups[id].memory()
      <= closet.hosts[@me].memory - plan.load(closet, @share(id), @me)
  }

  var room = @free_memory(closet, id, outlook) + closet.groups[id].memory()
  for other in kept {
    if other != id and not uses_memory(@replicas[other].phase, outlook) {
      room -= closet.groups[other].memory()
    }
  }

  room
}

fn Node.fits(self, closet: Closet, id: GroupId, kept: [GroupId], outlook: Outlook = :now) -> Bool {
  closet.groups[id].memory() <= @room_for(closet, id, kept, outlook)
}

// Rule 6, for a group that no plan has given to this node.
fn Node.can_add(self, closet: Closet, id: GroupId, kept: [GroupId]) -> Bool {
  claim if result and closet == @closet {
    closet.has_devices(@me, id) and plan.load(closet, @share(id), @me) <= closet.hosts[@me].memory
  }

  obstacle.missing_device(closet.groups[id], closet.hosts[@me]) is none and @fits(closet, id, kept)
}

fn Node.keep_planned_room(edit self, id: GroupId) { @memory.rooms.planned.add(id) }

inline fn Node.has_planned_room(self, id: GroupId) -> Bool { @memory.rooms.planned.has(id) }

// A group stays planned for the host that would have had it without its wait.
fn Node.follow_planned_rooms(edit self, now: Int) {
  if not @has_waits { return }
  for id, wait in @waits {
    if wait is none { continue }
    host = @room_keeper(id) else continue
    until = now + @replicas[id].lease.timing.counted_takeover()
    @memory.fallbacks[id] = Fallback { host, until }
  }
}

fn Node.room_keeper(self, id: GroupId) -> HostId? {
  for host in 0..@memory.replies.size {
    is_keeper = if host == @me {
      @has_planned_room(id)
    } else {
      @memory.replies[host] is some(reply) and reply.news_of(id).has_planned_room
    }

    if is_keeper { return host }
  }

  none
}

// A silent host's promises may be renewed by a voter's reboot, so the room is kept through those.
fn Node.give_up_planned_rooms(edit self, layout: Layout) {
  @memory.rooms.planned.retain(id => layout.places[id] is some(host) and not layout.is_up[host])
}

// A waiting group may be planned for another host, or this one may be holding back. It can still
// come back to its latest disks, so less important groups have to leave it the room.
fn Node.review_rooms_beside_disks(edit self, closet: Closet, layout: Layout, now: Int) {
  if not @has_waits { return }
  @memory.rooms.beside_disks.clear()
  @memory.rooms.crowded_out.clear()
  var free = @free_memory(closet)
  for id, place in layout.places {
    if place is some(host) and layout.is_up[host] { continue }
    needed = closet.groups[id].memory()
    if needed > free {
      if not @memory.rooms.beside_disks.is_empty() { @memory.rooms.crowded_out.add(id) }
    } else if @waits[id] is not none and @readiness(id, now) is :first_choice {
      @memory.rooms.beside_disks.push(id)
      free -= needed
    }
  }
}

// The node says that it's unready for such a group, so that the plans send it elsewhere.
inline fn Node.is_crowded_out(self, id: GroupId) -> Bool {
  @has_waits and @memory.rooms.crowded_out.has(id)
}

// During its wait, a group may go back to an unsteady host that other groups are leaving. They
// mustn't take the room that it will need when that host fails again.
fn Node.standby_rooms(self, view: View, now: Int) -> List<Room> {
  if not @has_waits { return [] }
  var is_being_left = view.layout.is_up.map(_ => false)
  for (host, id) in view.standing_aside {
    is_leaving = view.readiness[host][id] is :first_choice and @may_be_in_takeover(id, now)
    if is_leaving or view.layout.places[id] == host { is_being_left[host] = true }
  }

  var rooms = List<Room>()
  for id, place in view.layout.places {
    if @waits[id] is none { continue }
    host = place else continue
    may_have_failed = not view.layout.is_up[host] and @may_be_in_takeover(id, now)
    if (is_being_left[host] or may_have_failed) and view.fallbacks[id] is some(fallback) {
      rooms.push(Room { host: fallback, group: id })
    }
  }

  rooms
}

fn Node.may_be_in_takeover(self, id: GroupId, now: Int) -> Bool {
  now < @steadiness.takeover_ends(id, after_wait: true)
}

// The more important groups that this one has to leave room for, beside their latest disks.
fn Node.rooms_kept_from_takeover(self, id: GroupId) -> List<GroupId> {
  @memory.rooms.beside_disks.filter(other => other < id)
}

// The plan or `can_add` shows that the group itself fits, so it only takes a sum if a room is kept.
fn Node.leaves_kept_rooms(self, closet: Closet, id: GroupId) -> Bool {
  kept = @rooms_kept_from_takeover(id)
  kept.is_empty() or @fits(closet, id, kept)
}

// An order may go against the plan, so it has to leave the planned rooms itself.
fn Node.rooms_kept_from_order(self, id: GroupId) -> List<GroupId> {
  var kept = copy @memory.rooms.planned
  kept.extend(@rooms_kept_from_takeover(id))
  kept.keys()
}

// The groups whose room here no move may take.
pub fn Node.rooms_kept_from_moves(self, closet: Closet, now: Int) -> List<GroupId> {
  var kept = List<GroupId>()
  if not @has_waits { return kept }
  view = @view(@layout(now), now)
  expected = @expected_here(closet, view, now)
  for id, replica in @replicas {
    if @waits[id] is none { continue }
    is_kept = match replica.phase {
      // Another host may be running the group, where only this node can't hear it.
      :idle => expected.has(id) and not @is_heard_by_others_only(view.layout.places[id])
      :asking => true
      :parked => replica.departure?.stage is some(:taking_back(_))
      :running | :stopping => false
    }

    if is_kept { kept.push(id) }
  }

  kept
}

// The groups that may come here after a wait. The plan also has those that this node isn't yet
// allowed to ask for, and the standby rooms are for those whose hosts may be about to fail.
fn Node.expected_here(self, closet: Closet, view: View, now: Int) -> Set<GroupId> {
  var expected = copy @memory.rooms.planned
  expected.extend(@memory.rooms.beside_disks)
  if @memory.has_majority_since is none { return expected }

  for id, place in plan.rescue(closet, view).places {
    if place == @me { expected.add(id) }
  }

  for room in view.standby_rooms {
    if room.host == @me and @readiness(room.group, now) is not :unready { expected.add(room.group) }
  }

  expected
}

fn Node.is_heard_by_others_only(self, place: HostId?) -> Bool {
  place is some(host)
    and not @is_up(host)
    and @memory.replies.any(reply => reply is some(latest) and latest.contacts[host])
}

// Finding the kept rooms takes a plan, so it's left out unless a group is moving here.
fn Node.rooms_kept_from_arrivals(self, closet: Closet, now: Int) -> List<GroupId> {
  if not @has_waits or @replicas.all(replica => replica.arrival is none) { return [] }
  @rooms_kept_from_moves(closet, now)
}

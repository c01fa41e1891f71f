// The memory that a node keeps for groups with a `wait-for-disk`.
part of node

// The groups whose room here no move may take.
pub fn Node.kept_rooms(self, closet: Closet, now: Int) -> List<GroupId> {
  var kept = List<GroupId>()
  if not @has_waits { return kept }
  view = @view(@layout(now), now)
  expected = @expected_here(closet, view, now)
  for id, replica in @replicas {
    if @waits[id] is none { continue }
    is_kept = match replica.phase {
      // Another host may be running the group, where only this node can't hear it.
      :idle => expected.has(id) and not @is_heard_by_others_only(view.layout.places[id])
      :asking => true
      :parked => replica.departure?.stage is some(:taking_back(_))
      :running | :stopping => false
    }

    if is_kept { kept.push(id) }
  }

  kept
}

// The groups that may come here after a wait. The plan also has those that this node isn't yet
// allowed to ask for, and the standby rooms are for those whose hosts may be about to fail.
fn Node.expected_here(self, closet: Closet, view: View, now: Int) -> Set<GroupId> {
  var expected = copy @memory.keeps_room_for
  expected.extend(@memory.awaited_here)
  if @memory.has_majority_since is none { return expected }

  for id, place in plan.rescue(closet, view).places {
    if place == @me { expected.add(id) }
  }

  for room in view.standby_rooms {
    if room.host == @me and @readiness(room.group, now) is not :unready { expected.add(room.group) }
  }

  expected
}

fn Node.is_heard_by_others_only(self, place: HostId?) -> Bool {
  place is some(host)
    and not @is_up(host)
    and @memory.replies.any(reply => reply is some(latest) and latest.contacts[host])
}

// Finding the kept rooms takes a plan, so it's left out unless a group is moving here.
fn Node.rooms_kept_from_arrivals(self, closet: Closet, now: Int) -> List<GroupId> {
  if not @has_waits or @replicas.all(replica => replica.arrival is none) { return [] }
  @kept_rooms(closet, now)
}

// A waiting group may be planned for another host, or this one may be holding back. It can still
// come back to its latest disks, so less important groups have to leave it the room.
fn Node.review_latest_disks(edit self, closet: Closet, layout: Layout, now: Int) {
  if not @has_waits { return }
  @memory.awaited_here.clear()
  @memory.crowded_out.clear()
  var free = @free_memory(closet)
  for id, place in layout.places {
    if place is some(host) and layout.is_up[host] { continue }
    needed = closet.groups[id].memory()
    if needed > free {
      if not @memory.awaited_here.is_empty() { @memory.crowded_out.add(id) }
    } else if @waits[id] is not none and @readiness(id, now) is :first_choice {
      @memory.awaited_here.push(id)
      free -= needed
    }
  }
}

// The more important groups that this one has to leave room for, beside their latest disks.
fn Node.awaited_before(self, id: GroupId) -> List<GroupId> {
  @memory.awaited_here.filter(other => other < id)
}

fn Node.leaves_room_for(self, closet: Closet, id: GroupId, others: [GroupId]) -> Bool {
  kept = others.sum(other => {
    if other != id and @replicas[other].phase is :idle { closet.groups[other].memory() } else { 0 }
  })

  kept == 0 or closet.groups[id].memory() + kept <= @free_memory(closet)
}

// What's left by the groups that this node is asking for, running, stopping or moving away.
fn Node.free_memory(self, closet: Closet) -> Int {
  var free = Int(closet.hosts[@me].memory)
  for id, replica in @replicas {
    if replica.phase is not :idle { free -= closet.groups[id].memory() }
  }

  free
}

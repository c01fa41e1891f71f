// The memory that a node keeps for groups with a `wait-for-disk`, besides what its plans give them.
part of node

// A waiting group may be planned for another host, or this one may be holding back. It can still
// come back to its latest disks, so less important groups have to leave it the room.
fn Node.review_latest_disks(edit self, closet: Closet, layout: Layout, now: Int) {
  if not @has_waits { return }
  @memory.awaited_here.clear()
  @memory.crowded_out.clear()
  var free = @free_memory(closet)
  for id, place in layout.places {
    if place is some(host) and layout.is_up[host] { continue }
    needed = closet.groups[id].memory()
    if needed > free {
      if not @memory.awaited_here.is_empty() { @memory.crowded_out.add(id) }
    } else if @waits[id] is not none and @readiness(id, now) is :has_latest {
      @memory.awaited_here.push(id)
      free -= needed
    }
  }
}

// The more important groups that this one has to leave room for, beside their latest disks.
fn Node.awaited_before(self, id: GroupId) -> List<GroupId> {
  @memory.awaited_here.filter(other => other < id and @replicas[other].phase is :idle)
}

fn Node.leaves_room_for(self, closet: Closet, id: GroupId, others: [GroupId]) -> Bool {
  if others.is_empty() { return true }
  kept = others.sum(other => closet.groups[other].memory())
  closet.groups[id].memory() + kept <= @free_memory(closet)
}

// What's left by the groups that this node is asking for, running, stopping or moving away.
fn Node.free_memory(self, closet: Closet) -> Int {
  var free = Int(closet.hosts[@me].memory)
  for id, replica in @replicas {
    if replica.phase is not :idle { free -= closet.groups[id].memory() }
  }

  free
}

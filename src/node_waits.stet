// A node's part in waiting for a group's latest disks. src/disk_wait.stet tells how it's counted.
part of node

// What's left of the group's wait, by the slowest count among this node and those in touch with it.
fn Node.downtime_left(self, id: GroupId, now: Int) -> Int {
  wait = @waits[id] else return 0
  var left = wait.left_for(@me, now)
  for reply in @memory.replies {
    if reply is some(latest) { left = max(left, latest.standings[id].wait_left) }
  }

  left
}

// How long before this node may start the group from its copies by itself.
fn Node.wait_left(self, id: GroupId, now: Int) -> Int {
  wait = @waits[id] else return 0
  max(@downtime_left(id, now), @memory.booted_at + wait.length - now)
}

// It mustn't ask for the votes yet, since that would keep them from the host with the latest disks.
// It does ask in the wait's last heartbeat, as the start only comes at the next.
fn Node.is_waiting(self, id: GroupId, now: Int) -> Bool {
  @wait_left(id, now) > @steadiness.longest_gap()
    and not @may_have_latest[id]
    and not @replicas[id].has_order(now)
}

// A node's part in waiting for a group's latest disks. src/disk_wait.stet tells how it's counted.
part of node

// What's left of the group's wait, by the slowest count among this node and those in touch with it.
fn Node.downtime_left(self, id: GroupId, now: Int) -> Int {
  wait = @waits[id] else return 0
  var left = wait.left_for(@me, now)
  for reply in @memory.replies {
    if reply is some(latest) { left = max(left, latest.standings[id].wait_left) }
  }

  left
}

// How long before this node may start the group from its copies by itself.
fn Node.wait_left(self, id: GroupId, now: Int) -> Int {
  wait = @waits[id] else return 0
  max(@downtime_left(id, now), @memory.booted_at + wait.length - now)
}

fn Node.skips_wait(self, id: GroupId, now: Int) -> Bool {
  @may_have_latest[id] or @replicas[id].has_order(now)
}

// How long the wait would hold up a start here.
fn Node.delay(self, id: GroupId, now: Int) -> Int {
  if @waits[id] is none or @skips_wait(id, now) { 0 } else { @wait_left(id, now) }
}

// It mustn't ask for the votes yet, since that would keep them from the host with the latest disks.
// It does ask in the wait's last heartbeat, as the start only comes at the next.
fn Node.is_waiting(self, id: GroupId, now: Int) -> Bool {
  @delay(id, now) > @steadiness.longest_gap()
}

// A group stays planned for the host that would have had it without its wait.
fn Node.follow_kept_rooms(edit self, now: Int) {
  for id, wait in @waits {
    if wait is none { continue }
    host = @room_keeper(id) else continue
    until = now + @replicas[id].lease.timing.counted_takeover()
    @memory.fallbacks[id] = Fallback { host, until }
  }
}

fn Node.room_keeper(self, id: GroupId) -> HostId? {
  for host in 0..@memory.replies.size {
    keeps_room = if host == @me {
      @memory.keeps_room_for.has(id)
    } else {
      @heard(host, id)?.keeps_room == true
    }

    if keeps_room { return host }
  }

  none
}

// A silent host's promises may be renewed by a voter's reboot, so the room is kept through those.
fn Node.give_up_rooms(edit self, layout: Layout) {
  @memory.keeps_room_for.retain(id => layout.places[id] is some(host) and not layout.is_up[host])
}

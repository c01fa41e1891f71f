// When a node that keeps failing lets the others have its groups. src/steadiness.stet keeps the
// record of its failures.
part of node

// A node with no majority has been failing for a lease. Staying in a minority isn't a new failure.
fn Node.review_last_heartbeat(edit self, closet: Closet, now: Int) {
  answers = @memory.replies.count(reply => reply?.asked_at == @steadiness.last_heartbeat)
  if not is_majority(1 + answers, closet.hosts.size) and not @is_in_minority() {
    @steadiness.note_lost_poll()
    if @memory.has_majority_since is none { @steadiness.note_failure(now - closet.timing.lease) }
  }

  @steadiness.note_heartbeat(now)
}

// Giving up the latest disks is only worth it if the others could outlast this node's next failure.
pub inline fn Node.stands_aside(self, id: GroupId, now: Int) -> Bool {
  @steadiness.stands_aside(id, now) and (not @ranks_first(id) or @may_be_spared())
}

fn Node.may_be_spared(self) -> Bool {
  for host in 0..@memory.replies.size {
    if host != @me and @may_have_majority(host, without: @me) { return true }
  }

  false
}

// A former host that stands aside, and can't hear all the others, may only seem to be the last
// resort. Asking would tie up the votes that its successor needs.
fn Node.should_hold_back(self, closet: Closet, layout: Layout, id: GroupId, now: Int) -> Bool {
  @stands_aside(id, now)
    and layout.is_up.has(false)
    and @steadiness.awaits_takeover(id, now, @may_be_due_elsewhere(closet, id, now))
}

// The wait is over, and the group's successor may be a host that this node can't hear.
fn Node.may_be_due_elsewhere(self, closet: Closet, id: GroupId, now: Int) -> Bool {
  if @waits[id] is none or @wait_left_for_group(id, now) > @steadiness.longest_gap() {
    return false
  }

  for host in 0..closet.hosts.size {
    if not @is_up(host)
        and @may_have_majority(host, without: @me)
        and obstacle.to_relying_on(closet, closet.groups[id], host) is none {
      return true
    }
  }

  false
}

fn Node.dependents(self) -> List<(HostId, HostId)> {
  var pairs = List<(HostId, HostId)>()
  for host in 0..@memory.replies.size {
    for other in 0..@memory.replies.size {
      if host != other and not @may_have_majority(host, without: other) {
        pairs.push((host, other))
      }
    }
  }

  pairs
}

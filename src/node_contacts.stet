// Whom a node is in touch with, whom the others are, and which hosts have their votes.
part of node

// A host is in touch if it has answered a recent poll, which shows that both directions work.
fn Node.review_contacts(edit self, closet: Closet, now: Int) -> List<Notice> {
  claim every notice in result { notice is not :start(_, _) }

  var notices = List<Notice>()
  for host, edit reply in @memory.replies {
    is_in_touch = reply is some(latest) and now < latest.asked_at + closet.timing.lease
    if not is_in_touch { reply = none }
    if is_in_touch != replace(edit @memory.was_in_touch[host], is_in_touch) {
      notices.push(if is_in_touch { :in_touch(host) } else { :lost_touch(host) })
    }
  }

  has_majority =
    is_majority(1 + @memory.replies.count(reply => reply is not none), closet.hosts.size)
  @memory.has_majority_since = if has_majority { @memory.has_majority_since else now } else { none }
  notices
}

fn Node.is_up(self, host: HostId) -> Bool { host == @me or @memory.replies[host] is not none }

fn Node.heard(self, host: HostId, id: GroupId) -> Standing? {
  if @memory.replies[host] is some(reply) { reply.standings[id] } else { none }
}

fn Node.is_settled(self, timing: Timing, now: Int) -> Bool {
  @memory.has_majority_since is some(since) and now - since >= timing.lease
}

// It can't start anything, so the hosts that it does reach mustn't leave groups to it. A node that
// has heard from nobody may have only just come back, and is still worth waiting for.
fn Node.is_in_minority(self) -> Bool {
  @memory.has_majority_since is none and @memory.was_in_touch.has(true)
}

fn Node.may_have_majority(self, host: HostId, without: HostId) -> Bool {
  var reached = 1
  for other in 0..@memory.replies.size {
    if other != host and other != without and @may_be_in_touch(host, other) { reached += 1 }
  }

  is_majority(reached, @memory.replies.size)
}

// It goes by the word of either host. Two that are both silent may well hear each other.
fn Node.may_be_in_touch(self, host: HostId, other: HostId) -> Bool {
  @says_in_touch(host, other) else @says_in_touch(other, host) else true
}

// A host that hasn't heard from this node yet may have only just come back, and can't say.
fn Node.says_in_touch(self, host: HostId, other: HostId) -> Bool? {
  if host == @me { return @is_up(other) }
  reply = try @memory.replies[host]
  if reply.contacts[@me] { reply.contacts[other] } else { none }
}

// The hosts that this voter, and those in touch with it, are bound to.
fn Node.promised_to(self, id: GroupId, now: Int) -> List<HostId> {
  var hosts = @memory.replies.filter_map(reply => (try reply).standings[id].bound_to)
  if @bound_to(id, now) is some(host) { hosts.push(host) }
  hosts
}

fn Node.bound_to(self, id: GroupId, now: Int) -> HostId? {
  @replicas[id].lease.bound_to(now) else @reserved_for(id, now)
}

// A node's part in waiting for a group's latest disks. src/disk_wait.stet tells how it's counted.
//
// A node has three counts of what's left. Each builds on the one before.
// - `wait_left_for_group`: until the group has been down for its wait, whichever host starts it.
// - `wait_left_for_copies`: until this node may use a copy, which also counts from its own boot.
// - `wait_left_for_start`: the same, or nothing if it has an order or its disks are vouched for.
part of node

// Rule 9, as far as a node can tell. The wait has passed since it booted, and is over by its own
// count and by that of every voter that's in touch.
spec fn Node.has_waited(self, id: GroupId, now: Int) -> Bool {
  opaque
  @waits.get(id) is some(some(wait))
    and now - @memory.booted_at >= wait.length
    and wait.is_over_for(@me, now)
    and @voters_have_waited(id)
}

spec fn Node.voters_have_waited(self, id: GroupId) -> Bool {
  every reply in @memory.replies {
    if reply is some(latest) {
      latest.waits is some(all) and all.get(id) is some(some(voter)) and voter.left <= 0
    }
  }
}

fn Node.wait_news(self, asker: HostId, now: Int) -> Frozen<List<WaitNews?>>? {
  if not @has_waits { return none }
  news = List.filled_by(@waits.size, id => {
    wait = try @waits[id]
    some(WaitNews {
      left: wait.left_for(asker, now),
      left_since_boot: @memory.booted_at + wait.length - now,
      has_planned_room: @has_planned_room(id),
      skips_wait: @skips_wait(id, now),
      has_majority: @memory.has_majority_since is not none,
    })
  })

  Frozen.of(news)
}

fn Reply.news_of(self, id: GroupId) -> WaitNews {
  if @waits is some(all) and all[id] is some(news) { return news }
  panic("all the nodes wait for the same groups")
}

fn Node.try_to_start(edit self, id: GroupId, now: Int) -> Basis? {
  claim if result is some(:young_copies) {
    @closet.groups.get(id)?.wait() == 0 or (old self).has_waited(id, now)
  }

  @replicas[id].try_to_start(now, has_waited: @wait_left_for_copies(id, now) == 0)
}

// It goes by the slowest count among this node and those in touch with it.
fn Node.wait_left_for_group(self, id: GroupId, now: Int) -> Int {
  claim result >= 0
  claim if @waits.get(id) is some(some(wait)) {
    (result == 0) == (wait.is_over_for(@me, now) and @voters_have_waited(id))
  }

  wait = @waits[id] else return 0
  var left = wait.left_for(@me, now)
  for reply in @memory.replies {
    if reply is some(latest) { left = max(left, latest.news_of(id).left) }
  }

  left
}

fn Node.wait_left_for_copies(self, id: GroupId, now: Int) -> Int {
  claim (result == 0) == (@waits.get(id) is some(none) or @has_waited(id, now))

  wait = @waits[id] else return 0
  max(@wait_left_for_group(id, now), @memory.booted_at + wait.length - now)
}

fn Node.skips_wait(self, id: GroupId, now: Int) -> Bool {
  @is_vouched_for[id] or @replicas[id].has_order(now)
}

fn Node.is_subject_to_wait(self, id: GroupId, now: Int) -> Bool {
  @waits[id] is not none and not @skips_wait(id, now)
}

fn Node.wait_left_for_start(self, id: GroupId, now: Int) -> Int {
  if @is_subject_to_wait(id, now) { @wait_left_for_copies(id, now) } else { 0 }
}

// When the wait should be over. Unlike `wait_left_for_start`, this counts down what the voters last
// said, so the readiness that a node announces is still what it finds at its next heartbeat.
fn Node.earliest_start(self, id: GroupId, now: Int) -> Int {
  wait = @waits[id] else return now
  if @skips_wait(id, now) { return now }
  var start = max(now + wait.left_for(@me, now), @memory.booted_at + wait.length)
  for reply in @memory.replies {
    if reply is some(latest) {
      start = max(start, latest.asked_at + latest.news_of(id).left)
    }
  }

  start
}

// It mustn't ask for the votes yet, since that would keep them from the host with the latest disks.
// It does ask in the wait's last heartbeat, as the start only comes at the next.
fn Node.is_waiting(self, id: GroupId, now: Int) -> Bool {
  @wait_left_for_start(id, now) > @steadiness.longest_gap()
}

// If two nodes ask at once, each one's votes begin the other's wait again, so both give way. They
// would then ask at once again, so the one that's listed later lets the other get ahead. That takes
// a heartbeat to ask, and another to be heard of.
fn Node.note_split_votes(edit self, id: GroupId, now: Int) {
  if @waits[id] is not none and @promised_to(id, now).any(host => host < @me) {
    @memory.chances_to_miss[id] = 2
  }
}

fn Node.misses_chance(edit self, id: GroupId, now: Int) -> Bool {
  if @skips_wait(id, now) { return false }
  edit left = @memory.chances_to_miss.get(id) else return false
  left -= 1
  left >= 0
}

fn Node.forget_split_votes(edit self) {
  for id in @memory.chances_to_miss.keys() {
    if @replicas[id].is_live() or @has_heard_of_run(id, @memory.booted_at) {
      _ = @memory.chances_to_miss.swap_remove(id)
    }
  }
}

// The plans take no notice of waits, so that a waiting group has its room. A host that needn't
// wait can still go first.
fn Node.ask_ahead_of_waits(edit self, closet: Closet, layout: Layout, places: [HostId?], now: Int) {
  proved require closet == @closet

  claim @only_plans(old @replicas)

  if not @has_waits { return }
  for id, place in places {
    if place is some(host)
        and layout.places[id] is none
        and @goes_before(host, id, now)
        and @may_ask(closet, layout, id, now)
        and (@is_vouched_for[id] or @obstacle(closet, id, now) is none)
        and @can_add(closet, id, kept: []) {
      @replicas[id].begin_asking()
    }
  }
}

// The latest disks go before a host that's waiting, and an order goes before both.
fn Node.goes_before(self, host: HostId, id: GroupId, now: Int) -> Bool {
  if @waits[id] is none { return false }
  reply = @memory.replies[host] else return false
  news = reply.news_of(id)

  // This isn't the host's own count, which may still include this node's last request for votes.
  left = max(@wait_left_for_group(id, now), news.left_since_boot)
  if left <= @steadiness.longest_gap() or news.skips_wait { return false }
  @replicas[id].has_order(now) or (@is_vouched_for[id] and not @hears_of_shortcut(id, @me))
}

// Some other host than `besides` could start the group without waiting. One with no majority may
// only think so, if it has been away.
fn Node.hears_of_shortcut(self, id: GroupId, besides: HostId) -> Bool {
  for host, reply in @memory.replies {
    latest = reply else continue
    news = latest.news_of(id)
    if host != besides and news.has_majority and news.skips_wait { return true }
  }

  false
}

// The old host of a failed move can't hold up one that needn't wait, even if it can't hear it.
fn Node.overrides_reservation(self, id: GroupId, host: HostId, now: Int) -> Bool {
  has_shortcut = host != @me and @memory.has_majority_since is not none and @skips_wait(id, now)
  @wait_left_for_group(id, now) > @steadiness.longest_gap()
    and (has_shortcut or @hears_of_shortcut(id, host))
}

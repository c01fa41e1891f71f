// What the nodes say to each other: a poll at every heartbeat, and a reply to each.
part of node

pub data VolumeId { group: GroupId, index: Size }

pub type Remark =
  | wants_shipment(GroupId)
  | reserves(GroupId)               // It's moving the group away.
  | takes_over(GroupId)             // It's asking for the group, and only has ordinary copies.
  | has_waited(GroupId, left: Int)  // It isn't running a group that has a `wait-for-disk`.

// `heard_at` gives each host the `sent_at` of its latest reply, to show that this got through.
pub data Poll {
  sent_at: Int,
  heard_at: Frozen<List<Int?>>,
  wants_votes: List<GroupId>,
  wants_copies: List<VolumeId>,
  remarks: List<Remark> = [],
}

// `standings` and `histories` have an entry for each group. So does `waits`, unless no group has a
// wait.
pub data Reply {
  asked_at: Int,
  sent_at: Int,
  votes: List<(GroupId, Vote)>,
  standings: List<Standing>,
  histories: Frozen<List<History>>,
  is_drained: Bool,
  contacts: List<Bool>,  // by host, whether the sender is in touch with it
  waits: Frozen<List<WaitNews?>>?,
}

// What a node tells the others about one group. It guides their plans, and may be out of date.
pub data Standing {
  phase: Phase,
  readiness: Readiness,
  stands_aside: Bool,
  has_order: Bool,
  awaits_move: Bool,  // it's ready for the group to move here
  bound_to: HostId?,
  has_promised: Bool,  // it's bound by a promise, and not just by a reservation
  turn: Int,
  ran_in: Int,
}

pub fn Node.poll(self, now: Int) -> Poll {
  var poll = Poll {
    sent_at: now,
    heard_at: Frozen.of(@memory.heard_at),
    wants_votes: [],
    wants_copies: [],
  }

  for group, replica in @replicas {
    if replica.wants_votes() { poll.wants_votes.push(group) }
    if replica.phase is :asking and not @is_vouched_for[group] and not replica.has_last_copy() {
      poll.remarks.push(:takes_over(group))
    }

    if replica.departure is not none { poll.remarks.push(:reserves(group)) }
    if replica.arrival is not none { poll.remarks.push(:wants_shipment(group)) }
    if @waits[group] is some(wait) and wait.own_left(now) is some(left) {
      poll.remarks.push(:has_waited(group, left))
    }

    for index in 0..replica.volumes.size {
      if replica.wants_copy(index, now) { poll.wants_copies.push(VolumeId { group, index }) }
    }
  }

  poll
}

pub fn Node.answer(edit self, from: HostId, poll: Poll, now: Int) -> Reply {
  claim every id, before in old @replicas {
    @replicas[id].lease == before.lease or @replicas[id].lease.has_voted(before.lease, from, now)
  }

  // Each vote is backed by a new promise, and is timed from the poll.
  claim every (id, vote) in result.votes {
    id < @replicas.size
      and @replicas[id].lease.has_voted((old @replicas)[id].lease, from, now)
      and @replicas[id].lease.stands_behind(vote, poll.sent_at)
  }

  for remark in poll.remarks {
    if remark is :reserves(id) { @reserve(id, from, now) }
    if remark is :has_waited(id, left) and edit @waits[id] is some(wait) {
      wait.note_outcome(from, poll.sent_at, left, now)
    }
  }

  var votes = List<(GroupId, Vote)>()
  for id in poll.wants_votes {
    if @bound_to(id, now) is some(host) and host != from and poll.remarks.has(:takes_over(id)) {
      continue
    }

    vote = @replicas[id].vote(from, poll.sent_at, now) else continue
    votes.push((id, vote))
    if edit @waits[id] is some(wait) { wait.note_vote(from, poll.sent_at, now) }
  }

  @steadiness.note_awake(now)
  if poll.heard_at[@me] is some(then) { @steadiness.note_contact(then) }
  standings = List.filled_by(@replicas.size, id => @standing(id, now))
  Reply {
    asked_at: poll.sent_at,
    sent_at: now,
    votes,
    standings,
    histories: @histories,
    is_drained: @is_drained,
    contacts: List.filled_by(@memory.replies.size, host => @is_up(host)),
    waits: @wait_news(from, now),
  }
}

// A node that stands aside doesn't hold the others up with a promise that a reboot has renewed,
// or with a phase that it has had no heartbeat to end.
fn Node.standing(self, id: GroupId, now: Int) -> Standing {
  stands_aside = @stands_aside(id, now)
  next_heartbeat = @steadiness.next_heartbeat()
  held = @replicas[id].lease
  hides_phase = stands_aside and now > next_heartbeat and not held.may_be_running(now)
  hides_promise = stands_aside and held.promise.until == @memory.booted_at + held.timing.safe_wait()
  promised = if hides_promise { none } else { held.bound_to(now) }
  Standing {
    phase: if hides_phase { :idle } else { @replicas[id].phase },
    readiness: if @is_in_minority() {
      :unready
    } else {
      @readiness_to_ask(id, now, next_heartbeat)
    },
    stands_aside,
    has_order: @replicas[id].has_order(now),
    awaits_move: @replicas[id].arrival is some(arrival) and arrival.is_ready(held.timing, now),
    bound_to: promised else @reserved_for(id, now),
    has_promised: promised is not none,
    turn: held.promise.turn,
    ran_in: held.ran_in(),
  }
}

pub fn Node.receive(edit self, from: HostId, take reply: Reply) {
  claim every id, before in old @replicas { @replicas[id].lease.has_collected(before.lease, from) }

  // A vote counts only for the group that it was given for.
  claim every id, before in old @replicas {
    held = @replicas[id].lease.voters.get(from)?.vote
    held == before.lease.voters.get(from)?.vote
      or (held is some(vote) and reply.votes.has((id, vote)))
  }

  for (id, vote) in reply.votes { @replicas[id].collect(from, vote) }
  is_overtaken = @memory.replies[from] is some(held) and held.asked_at > reply.asked_at
  if from == @me or is_overtaken { return }

  @steadiness.note_contact(reply.asked_at)
  for id, standing in reply.standings {
    if standing.phase is :running { @steadiness.note_running_elsewhere(id, reply.asked_at) }
    if reply.histories[id].last_run.is_after(@histories[id].last_run) {
      @histories.edit_value(all => all[id].note_run(reply.histories[id].last_run))
    }
  }

  @memory.heard_at[from] = reply.sent_at
  @memory.replies[from] = reply
}

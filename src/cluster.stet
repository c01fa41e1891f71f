// All the nodes and their clocks, with the proof that their leases are safe.
//
// The simulation keeps its nodes here, so these methods are all that can happen to them. The proof
// covers them in any order: a message may be lost, repeated or delayed for any time, a node may
// skip heartbeats, and each clock may change speed within the limit.
import ./closet { Closet, GroupId }
import ./handover { Shipment }
import ./history { RunMark }
import ./lease { HostId }
import ./lease_safety { Election, LastRun }
import ./node { Node, Notice, Poll, Reply, VolumeId }
import ./units { Nanoseconds, million }

pub spec data SentPoll { from: HostId, poll: Poll }
pub spec data SentReply { from: HostId, to: HostId, reply: Reply }

pub type Cluster {
  pub readonly nodes: List<Node>,
  pub readonly clocks: List<Nanoseconds>,
  pub readonly closet: ProofOnly<Closet>,
  pub readonly kept_time: ProofOnly<Bool> = proof_only(true),  // no clock has passed the limit yet
  pub readonly polls: ProofOnly<List<SentPoll>> = proof_only([]),  // every one that was ever sent
  pub readonly replies: ProofOnly<List<SentReply>> = proof_only([]),
  last_runs: ProofOnly<List<LastRun>>,  // by group
}
  claim @clocks.size == @nodes.size and @last_runs.size == @closet.groups.size
  claim every host, member in @nodes { member.me == host and member.closet == @closet }
  claim every method { @closet == old @closet and @nodes.size == old @nodes.size }
  claim every method {
    (old @polls).is_prefix_of(@polls) and (old @replies).is_prefix_of(@replies)
  }

  // Only time and a reboot take away the right to run.
  claim every method except [pass_time, reboot] {
    every host: HostId {
      every id: GroupId {
        if (old self).may_run(host, id) { @may_run(host, id) }
      }
    }
  }

  // The leases are sound, no poll is from the future, and every vote that was sent is honored.
  claim if @kept_time {
    every id in 0..@closet.groups.size { @election(id).is_sound() }
  }
  claim if @kept_time {
    every sent in @polls {
      sent.from < @clocks.size and sent.poll.sent_at * million <= @clocks[sent.from]
    }
  }
  claim if @kept_time {
    every sent in @replies {
      every (id, vote) in sent.reply.votes {
        id < @closet.groups.size and @election(id).honors(sent.from, sent.to, vote)
      }
    }
  }

// One group's leases. This has no `require`, so that steps can use it in the middle of a change.
spec fn Cluster.election(self, id: GroupId) -> Election {
  is_group = every member in @nodes { id < member.replicas.size }
  Election {
    timing: @closet.timing,
    leases: if is_group { @nodes.map(member => member.replicas[id].lease) } else { [] },
    clocks: @clocks,
    last_run: @last_runs.get(id) else LastRun { host: 0, witnesses: [] },
  }
}

pub fn Cluster.reading(self, host: HostId) -> Int { @clocks[host] / million }

// The host's watchdog hasn't yet killed the group.
pub spec fn Cluster.may_run(self, host: HostId, id: GroupId) -> Bool {
  @clocks.get(host) is some(clock) and @may_run_at(host, id, clock / million)
}

pub spec fn Cluster.may_run_at(self, host: HostId, id: GroupId, reading: Int) -> Bool {
  @nodes.get(host) is some(member)
    and member.replicas.get(id) is some(replica)
    and replica.lease.deadline is some(deadline)
    and reading < deadline
}

// Rule 1: at no moment may two machines be running a group.
pub proof fn has_one_runner(cluster: Cluster, id: GroupId, a: HostId, b: HostId) {
  require cluster.kept_time, cluster.may_run(a, id), cluster.may_run(b, id)

  claim a == b

  lease_safety.has_one_holder(cluster.election(id), a, b)
}

spec fn first_election(
  closet: Closet,
  nodes: [Node],
  clocks: [Nanoseconds],
  id: GroupId,
  home: HostId,
) -> Election {
  require every member in nodes { id < member.replicas.size }

  Election {
    timing: closet.timing,
    leases: nodes.map(member => member.replicas[id].lease),
    clocks,
    last_run: LastRun { host: home, witnesses: closet.hosts.map(_ => true) },
  }
}

pub fn Cluster.new(closet: Closet, take clocks: List<Nanoseconds>) -> Cluster {
  require clocks.size == closet.hosts.size
  require every group in closet.groups { group.home < closet.hosts.size }

  nodes = List.filled_by(clocks.size, me => Node(closet, me, clocks[me] / million))
  prove every id, group in closet.groups {
    first_election(closet, nodes, clocks, id, group.home).is_sound()
  } by {
    lease_safety.at_first(first_election(closet, nodes, clocks, id, group.home))
  }

  Cluster {
    nodes,
    clocks,
    closet: proof_only(closet),
    last_runs: proof_only(
      closet.groups.map(group => LastRun {
        host: group.home,
        witnesses: closet.hosts.map(_ => true),
      })
    ),
  }
}

// Some true milliseconds pass, after which the clocks show `clocks`.
pub fn Cluster.pass_time(edit self, passed: ProofOnly<Int>, take clocks: List<Nanoseconds>) {
  require clocks.size == @clocks.size

  spec is_punctual = lease_safety.keep_time(@closet.timing, @clocks, clocks, passed)
  proof if @kept_time and is_punctual {
    prove every id in 0..@closet.groups.size {
      Election { ..@election(id), clocks }.follows(@election(id))
    } by {
      lease_safety.after_time(@election(id), clocks, passed)
    }
  }

  @kept_time = proof_only(@kept_time and is_punctual)
  @clocks = clocks
}

pub fn Cluster.tick(edit self, closet: Closet, host: HostId) -> List<Notice> {
  proved require closet == @closet

  claim every notice in result {
    if notice is :start(id, _) { @may_run(host, id) }
  }

  // Rule 3: a node only starts from its own disks as the latest if it was the last to run the
  // group.
  claim every notice in result {
    if @kept_time and notice is :start(id, :latest_disks) { (old @last_runs).get(id)?.host == host }
  }

  // Rules 7 and 8: a last copy only counts as the latest disks if the move's old host was the last.
  claim every notice in result {
    if @kept_time and notice is :start(id, :last_copy) { (old self).ran_last_at_origin(host, id) }
  }

  now = @reading(host)
  notices = @nodes[host].tick(closet, now)

  // A group is only left running if this heartbeat has started it or renewed its lease.
  @last_runs = proof_only(
    range_list(0, @last_runs.size).map(id => {
      if @nodes[host].replicas[id].phase is :running {
        (old self).election(id).run_by(host)
      } else {
        @last_runs[id]
      }
    })
  )
  prove every id in 0..@closet.groups.size {
    if @kept_time { @election(id).follows((old self).election(id)) }
  } by {
    if @nodes[host].replicas[id].phase is :running {
      lease_safety.after_hold((old self).election(id), @election(id), host)
    } else {
      prove @election(id) == (old self).election(id)
    }
  }

  prove every id, replica in (old @nodes)[host].replicas {
    if @kept_time and replica.allows(:latest_disks, now) { (old @last_runs)[id].host == host }
  } by {
    lease_safety.knows_who_ran_last((old self).election(id), host)
  }

  prove every id, replica in (old @nodes)[host].replicas {
    if @kept_time and replica.allows(:last_copy, now) { (old self).ran_last_at_origin(host, id) }
  } by {
    if replica.arrival is some(arrival) {
      lease_safety.inherits_from_last_runner((old self).election(id), host, arrival.from)
    }
  }

  notices
}

// The group is moving to the host, from the one that last ran it.
pub spec fn Cluster.ran_last_at_origin(self, host: HostId, id: GroupId) -> Bool {
  @nodes.get(host) is some(member)
    and member.replicas.get(id)?.arrival is some(arrival)
    and @last_runs.get(id)?.host == arrival.from
}

pub fn Cluster.poll(edit self, host: HostId) -> Poll {
  poll = @nodes[host].poll(@reading(host))
  @polls = proof_only(@polls + [SentPoll { from: host, poll }])
  poll
}

// A poll arrives, which may have been sent at any time in the past.
pub fn Cluster.answer(edit self, from: HostId, to: HostId, poll: Poll) -> Reply {
  proved require @polls.has(SentPoll { from, poll })

  now = @reading(to)
  reply = @nodes[to].answer(from, poll, now)
  prove every id in 0..@closet.groups.size {
    if @kept_time { @election(id).follows((old self).election(id)) }
  } by {
    if @nodes[to].replicas[id].lease != (old @nodes)[to].replicas[id].lease {
      lease_safety.after_vote((old self).election(id), @election(id), to, from, poll.sent_at)
    } else {
      prove @election(id) == (old self).election(id)
    }
  }

  prove every (id, vote) in reply.votes {
    if @kept_time { @election(id).honors(to, from, vote) }
  }

  @replies = proof_only(@replies + [SentReply { from: to, to: from, reply }])
  reply
}

// A reply arrives, and may arrive again.
pub fn Cluster.receive(edit self, from: HostId, to: HostId, take reply: Reply) {
  proved require @replies.has(SentReply { from, to, reply })

  @nodes[to].receive(from, reply)
  prove every id in 0..@closet.groups.size {
    if @kept_time { @election(id).follows((old self).election(id)) }
  } by {
    lease_safety.after_collect((old self).election(id), @election(id), from, to)
  }
}

pub fn Cluster.reboot(edit self, closet: Closet, host: HostId) {
  proved require closet == @closet

  now = @reading(host)
  @nodes[host].reboot(closet, now)
  prove every id in 0..@closet.groups.size {
    if @kept_time { @election(id).follows((old self).election(id)) }
  } by {
    lease_safety.after_reboot((old self).election(id), @election(id), host)
  }
}

pub fn Cluster.accept_copy(
  edit self,
  host: HostId,
  volume: VolumeId,
  asked_at: Int,
  run: RunMark,
) -> Bool {
  is_accepted = @nodes[host].accept_copy(volume, asked_at, run)
  prove every id in 0..@closet.groups.size { @election(id) == (old self).election(id) }
  is_accepted
}

pub fn Cluster.order_restore(edit self, host: HostId, id: GroupId) {
  now = @reading(host)
  @nodes[host].order_restore(id, now)
  prove every other in 0..@closet.groups.size { @election(other) == (old self).election(other) }
}

// The owner takes an order back as they gave it, at the machine and not over the network.
pub fn Cluster.end_restores(edit self, id: GroupId) {
  claim every member in @nodes { member.replicas.get(id)?.ordered_until is none }

  for edit member in @nodes { member.end_restore(id) }
  prove every other in 0..@closet.groups.size { @election(other) == (old self).election(other) }
}

pub fn Cluster.order_move(edit self, id: GroupId, from: HostId, to: HostId) {
  (now_there, now_here) = (@reading(from), @reading(to))
  @nodes[from].order_departure(id, to, now_there)
  @nodes[to].order_arrival(id, from, now_here)
  prove every other in 0..@closet.groups.size { @election(other) == (old self).election(other) }
}

pub fn Cluster.accept_shipment(
  edit self,
  from: HostId,
  to: HostId,
  shipment: Shipment,
  runs: [RunMark],
) -> Bool {
  now = @reading(to)
  is_accepted = @nodes[to].accept_shipment(from, shipment, runs, now)
  prove every id in 0..@closet.groups.size { @election(id) == (old self).election(id) }
  is_accepted
}

pub fn Cluster.set_drained(edit self, host: HostId, is_drained: Bool) {
  @nodes[host].set_drained(is_drained)
  prove every id in 0..@closet.groups.size { @election(id) == (old self).election(id) }
}

// The rules that each machine follows. A node knows only its own clock and what it's sent.
//
// At every heartbeat it polls all the nodes, itself included, and their replies bring it votes and
// news. It keeps a group running while a majority votes for that, and it asks for the groups that
// run nowhere if the plan gives them to it. If it keeps failing, it stands aside for the others.
//
// This file has a node's state and its heartbeat. Each part has one of its jobs.
part node_aside
part node_contacts
part node_disks
part node_messages
part node_moves
part node_plans
part node_rooms
part node_waits

import ./closet { Closet, GroupId }
import ./disk_wait { DiskWait, WaitNews }
import ./handover { Arrival, Departure, Shipment, Stage }
import ./history { History, RunMark }
import ./lease { HostId, Vote, is_majority }
import ./obstacle { Obstacle }
import ./plan { Layout, Plan, Readiness, Room, View }
import ./replica { Basis, Phase, Replica }
import ./steadiness { Steadiness }
import ./timing { Timing }

// What a node has decided or noticed at a heartbeat.
pub type Notice =
  | lost_touch(HostId)
  | in_touch(HostId)
  | start(GroupId, Basis)
  | stop(GroupId)
  | stop_to_move(GroupId)

// What a node loses with its power.
data Memory {
  booted_at: Int,
  replies: List<Reply?>,  // the latest from each other host, while it's recent
  heard_at: List<Int?>,
  was_in_touch: List<Bool>,
  has_majority_since: Int? = none,
  planned_for: Layout? = none,
  plans: List<Plan> = [],  // for losing each host
  fallbacks: List<Fallback>,
  reservations: List<Reservation?>,  // by group
  rooms: Rooms = Rooms {},
  chances_to_miss: Map<GroupId, Int> = Map(),  // after the votes were split
}

fn Memory.new(closet: Closet, now: Int) -> Memory {
  Memory {
    booted_at: now,
    replies: List.filled(closet.hosts.size, none),
    heard_at: List.filled(closet.hosts.size, none),
    was_in_touch: closet.hosts.map(_ => false),
    fallbacks: closet.groups.map(_ => Fallback { host: none, until: now }),
    reservations: List.filled(closet.groups.size, none),
  }
}

pub type Node {
  pub readonly me: HostId,
  pub readonly replicas: List<Replica>,
  pub readonly is_drained: Bool = false,
  pub readonly histories: Frozen<List<History>>,  // by group; the replies share it
  is_vouched_for: List<Bool>,                     // by group; see src/node_disks.stet
  waits: List<DiskWait?>,                         // by group

  // Whether any group has a wait. Each test of this is only for speed: without a wait, the code
  // that it skips would find nothing to do.
  has_waits: Bool,

  steadiness: Steadiness,
  memory: Memory,
  pub readonly closet: ProofOnly<Closet>,
}
  claim @me < @closet.hosts.size and @replicas.size == @closet.groups.size
  claim @memory.replies.get(@me) is some(none)  // It keeps no reply from itself.
  claim every method { @me == old @me and @closet == old @closet }

  // Each group that has a `wait-for-disk` has a count of that length.
  claim @waits.size == @closet.groups.size and every id, group in @closet.groups {
    (@waits[id]?.length else 0) == @closet.timing.counted_wait(group.wait())
  }

  // Rule 6. Its host has room for all the groups that it's asking for, running or stopping, and it
  // has their devices.
  claim has_room(@closet, @me, @replicas)
  claim every id, replica in @replicas { replica.phase is :idle or @closet.has_devices(@me, id) }

spec fn has_room(closet: Closet, me: HostId, replicas: [Replica]) -> Bool {
  places: [HostId?] = replicas.map(replica => if replica.phase is :idle { none } else { some(me) })
  closet.hosts.get(me) is some(host) and plan.load(closet, places, me) <= host.memory
}

pub fn Node.new(closet: Closet, me: HostId, now: Int) -> Node {
  require me < closet.hosts.size

  claim result.me == me and result.closet == closet
  claim every id, group in closet.groups {
    result.replicas[id].lease.is_new(closet.timing, closet.hosts.size, me, group.home, now)
  }

  Node {
    me,
    replicas: closet.groups.map(group => Replica(closet, group, me, now)),
    histories: Frozen.of(closet.groups.map(group => History(group, closet.hosts.size))),
    is_vouched_for: closet.groups.map(group => group.home == me),
    waits: closet.groups.map(group => {
      if group.wait() == 0 { return none }
      some(DiskWait(closet.timing, group.wait(), closet.hosts.size, now))
    }),
    has_waits: closet.groups.any(group => group.wait() > 0),
    steadiness: Steadiness(closet, now),
    memory: Memory(closet, now),
    closet: proof_only(closet),
  }
}

pub fn Node.reboot(edit self, closet: Closet, now: Int) {
  proved require closet == @closet

  claim every replica in @replicas { replica.phase is :idle and replica.ordered_until is none }
  claim every id, before in old @replicas { @replicas[id].lease.has_rebooted(before.lease, now) }

  for edit replica in @replicas { replica.reboot(now) }
  @steadiness.note_failure(now)
  @memory = Memory(closet, now)
}

pub fn Node.order_restore(edit self, id: GroupId, now: Int) { @replicas[id].order_restore(now) }

pub fn Node.end_restore(edit self, id: GroupId) { @replicas[id].end_restore() }

// Makes this heartbeat's decisions. The caller then sends `poll` to every node.
pub fn Node.tick(edit self, closet: Closet, now: Int) -> List<Notice> {
  proved require closet == @closet

  claim every id, before in old @replicas {
    after = @replicas[id]
    if after.phase is :running {
      after.lease.has_held(before.lease, now)
    } else {
      after.lease == before.lease
    }
  }

  // Rule 2, for each start that the node announces.
  claim every notice in result {
    if notice is :start(id, basis) {
      id < @replicas.size
        and @replicas[id].phase is :running
        and (old @replicas)[id].allows(basis, now)
    }
  }

  @review_last_heartbeat(closet, now)
  var notices = @review_contacts(closet, now)
  for id in 0..@replicas.size {
    invariant every later in id..@replicas.size { @replicas[later] == (old @replicas)[later] }

    // The groups that are done meet the first claim.
    invariant every done in 0..id {
      after = @replicas[done]
      before = (old @replicas)[done].lease
      if after.phase is :running {
        after.lease.has_held(before, now)
      } else {
        after.lease == before
      }
    }

    // The starts so far meet the second, and no later group's turn can undo that.
    invariant every notice in notices {
      if notice is :start(done, basis) {
        done < id and @replicas[done].phase is :running and (old @replicas)[done].allows(basis, now)
      }
    }

    if @review_group(id, now) is some(notice) { notices.push(notice) }
  }

  @review_moves(closet, now)
  if @memory.has_majority_since is none { return notices }
  @review_plans(closet, now)
  @ask_for_arrivals(closet, now)
  notices
}

// Acts on the votes that it holds for one group.
inline fn Node.review_group(edit self, id: GroupId, now: Int) -> Notice? {
  if @memory.has_majority_since is not none { @is_vouched_for[id] = @forecast_ran_last(id, now) }
  notice = @start_or_stop(id, now)
  if @replicas[id].is_live() { @is_vouched_for[id] = true }
  if @replicas[id].phase is :running {
    @steadiness.note_running_here(id, now)
    if edit @waits[id] is some(wait) { wait.note_running(now) }
  } else if @replicas[id].phase is :asking and @should_give_way(id, now) {
    @replicas[id].stop_asking()
    @note_split_votes(id, now)
  }

  notice
}

inline fn Node.start_or_stop(edit self, id: GroupId, now: Int) -> Notice? {
  if @replicas[id].renew_or_stop(now) { return @stop_notice(id) }
  basis = try @try_to_start(id, now)
  @steadiness.note_start(id, now)
  @histories.edit_value(all => all[id].note_start(@replicas[id].lease, now))
  :start(id, basis)
}

// No lease has changed, and nothing has started or stopped.
spec fn Node.only_plans(self, earlier: [Replica]) -> Bool {
  @replicas.size == earlier.size and every id, before in earlier {
    @replicas[id].lease == before.lease
      and (@replicas[id].phase is :running) == (before.phase is :running)
  }
}

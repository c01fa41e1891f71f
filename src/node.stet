// The rules that each machine follows. A node knows only its own clock and what it's sent.
//
// At every heartbeat it polls all the nodes, itself included, and their replies bring it votes and
// news. It keeps a group running while a majority votes for that, and it asks for the groups that
// run nowhere if the plan gives them to it. If it keeps failing, it stands aside for the others.
part node_moves, node_rooms, node_waits

import ./closet { Closet, GroupId }
import ./disk_wait { DiskWait, WaitNews }
import ./handover { Arrival, Departure, Shipment, Stage }
import ./history { History, RunMark }
import ./lease { HostId, Vote, is_majority }
import ./obstacle { Obstacle }
import ./plan { Layout, Plan, Readiness, View }
import ./replica { Basis, Phase, Replica }
import ./steadiness { Steadiness }
import ./timing { Timing }

pub data VolumeId { group: GroupId, index: Size }

pub type Remark =
  | wants_shipment(GroupId)
  | reserves(GroupId)               // It's moving the group away.
  | takes_over(GroupId)             // It's asking for the group, and only has ordinary copies.
  | has_waited(GroupId, left: Int)  // It isn't running a group that has a `wait-for-disk`.

// `heard_at` gives each host the `sent_at` of its latest reply, to show that this got through.
pub data Poll {
  sent_at: Int,
  heard_at: Frozen<List<Int?>>,
  wants_votes: List<GroupId>,
  wants_copies: List<VolumeId>,
  remarks: List<Remark> = [],
}

// `standings` and `histories` have an entry for each group. So does `waits`, unless no group has a
// wait.
pub data Reply {
  asked_at: Int,
  sent_at: Int,
  votes: List<(GroupId, Vote)>,
  standings: List<Standing>,
  histories: Frozen<List<History>>,
  is_drained: Bool,
  contacts: List<Bool>,  // by host, whether the sender is in touch with it
  waits: Frozen<List<WaitNews?>>?,
}

// What a node tells the others about one group. It guides their plans, and may be out of date.
pub data Standing {
  phase: Phase,
  readiness: Readiness,
  stands_aside: Bool,
  has_order: Bool,
  awaits_move: Bool,  // it's ready for the group to move here
  bound_to: HostId?,
  has_promised: Bool,  // it's bound by a promise, and not just by a reservation
  turn: Int,
  ran_in: Int,
}

// What a node has decided or noticed at a heartbeat.
pub type Notice =
  | lost_touch(HostId)
  | in_touch(HostId)
  | start(GroupId, Basis)
  | stop(GroupId)
  | stop_to_move(GroupId)

// Where the prepared plan sends a group. It lapses, in case the nodes prepared different plans.
data Fallback { host: HostId?, until: Int }

// A moving group's votes lapse, but its old host hasn't failed. So a voter refuses takeovers for as
// long as it would have if that host had gone on asking.
data Reservation { host: HostId, until: Int }

// What a node loses with its power.
data Memory {
  booted_at: Int,
  replies: List<Reply?>,  // the latest from each other host, while it's recent
  heard_at: List<Int?>,
  was_in_touch: List<Bool>,
  has_majority_since: Int? = none,
  planned_for: Layout? = none,
  plans: List<Plan> = [],  // for losing each host
  fallbacks: List<Fallback>,
  reservations: List<Reservation?>,  // by group
  keeps_room_for: Set<GroupId> = Set(),
  chances_to_miss: Map<GroupId, Int> = Map(),  // after the votes were split
  awaited_here: List<GroupId> = [],            // They're waiting, and their latest disks are here.
  crowded_out: Set<GroupId> = Set(),           // They don't fit beside those.
}

fn Memory.new(closet: Closet, now: Int) -> Memory {
  Memory {
    booted_at: now,
    replies: List.filled(closet.hosts.size, none),
    heard_at: List.filled(closet.hosts.size, none),
    was_in_touch: closet.hosts.map(_ => false),
    fallbacks: closet.groups.map(_ => Fallback { host: none, until: now }),
    reservations: List.filled(closet.groups.size, none),
  }
}

pub type Node {
  pub readonly me: HostId,
  pub readonly replicas: List<Replica>,
  pub readonly is_drained: Bool = false,
  pub readonly histories: Frozen<List<History>>,  // by group; the replies share it
  may_have_latest: List<Bool>,  // by group; it's only a guess, which the lease has to confirm
  waits: List<DiskWait?>,  // by group
  has_waits: Bool,
  steadiness: Steadiness,
  memory: Memory,
  pub readonly closet: ProofOnly<Closet>,
}
  claim @me < @closet.hosts.size and @replicas.size == @closet.groups.size
  claim @memory.replies.get(@me) is some(none)  // It keeps no reply from itself.
  claim every method { @me == old @me and @closet == old @closet }

  // Each group that has a `wait-for-disk` has a count of that length.
  claim @waits.size == @closet.groups.size and every id, group in @closet.groups {
    (@waits[id]?.length else 0) == @closet.timing.counted_wait(group.wait())
  }

  // Rule 6. Its host has room for all the groups that it's asking for, running or stopping, and it
  // has their devices.
  claim has_room(@closet, @me, @replicas)
  claim every id, replica in @replicas { replica.phase is :idle or @closet.has_devices(@me, id) }

spec fn has_room(closet: Closet, me: HostId, replicas: [Replica]) -> Bool {
  places: [HostId?] = replicas.map(replica => if replica.phase is :idle { none } else { some(me) })
  closet.hosts.get(me) is some(host) and plan.load(closet, places, me) <= host.memory
}

pub fn Node.new(closet: Closet, me: HostId, now: Int) -> Node {
  require me < closet.hosts.size

  claim result.me == me and result.closet == closet
  claim every id, group in closet.groups {
    result.replicas[id].lease.is_new(closet.timing, closet.hosts.size, me, group.home, now)
  }

  Node {
    me,
    replicas: closet.groups.map(group => Replica(closet, group, me, now)),
    histories: Frozen.of(closet.groups.map(group => History(group, closet.hosts.size))),
    may_have_latest: closet.groups.map(group => group.home == me),
    waits: closet.groups.map(group => {
      if group.wait() == 0 { return none }
      some(DiskWait(closet.timing, group.wait(), closet.hosts.size, now))
    }),
    has_waits: closet.groups.any(group => group.wait() > 0),
    steadiness: Steadiness(closet, now),
    memory: Memory(closet, now),
    closet: proof_only(closet),
  }
}

pub fn Node.reboot(edit self, closet: Closet, now: Int) {
  proved require closet == @closet

  claim every replica in @replicas { replica.phase is :idle and replica.ordered_until is none }
  claim every id, before in old @replicas { @replicas[id].lease.has_rebooted(before.lease, now) }

  for edit replica in @replicas { replica.reboot(now) }
  @steadiness.note_failure(now)
  @memory = Memory(closet, now)
}

pub fn Node.poll(self, now: Int) -> Poll {
  var poll = Poll {
    sent_at: now,
    heard_at: Frozen.of(@memory.heard_at),
    wants_votes: [],
    wants_copies: [],
  }

  for group, replica in @replicas {
    if replica.wants_votes() { poll.wants_votes.push(group) }
    if replica.phase is :asking and not @may_have_latest[group] and not replica.has_last_copy() {
      poll.remarks.push(:takes_over(group))
    }

    if replica.departure is not none { poll.remarks.push(:reserves(group)) }
    if replica.arrival is not none { poll.remarks.push(:wants_shipment(group)) }
    if @waits[group] is some(wait) and wait.own_left(now) is some(left) {
      poll.remarks.push(:has_waited(group, left))
    }

    for index in 0..replica.volumes.size {
      if replica.wants_copy(index, now) { poll.wants_copies.push(VolumeId { group, index }) }
    }
  }

  poll
}

pub fn Node.answer(edit self, from: HostId, poll: Poll, now: Int) -> Reply {
  claim every id, before in old @replicas {
    @replicas[id].lease == before.lease or @replicas[id].lease.has_voted(before.lease, from, now)
  }

  // Each vote is backed by a new promise, and is timed from the poll.
  claim every (id, vote) in result.votes {
    id < @replicas.size
      and @replicas[id].lease.has_voted((old @replicas)[id].lease, from, now)
      and @replicas[id].lease.stands_behind(vote, poll.sent_at)
  }

  for remark in poll.remarks {
    if remark is :reserves(id) { @reserve(id, from, now) }
    if remark is :has_waited(id, left) and edit @waits[id] is some(wait) {
      wait.note_outcome(from, poll.sent_at, left, now)
    }
  }

  var votes = List<(GroupId, Vote)>()
  for id in poll.wants_votes {
    if @bound_to(id, now) is some(host) and host != from and poll.remarks.has(:takes_over(id)) {
      continue
    }

    vote = @replicas[id].vote(from, poll.sent_at, now) else continue
    votes.push((id, vote))
    if edit @waits[id] is some(wait) { wait.note_vote(from, poll.sent_at, now) }
  }

  @steadiness.note_awake(now)
  if poll.heard_at[@me] is some(then) { @steadiness.note_contact(then) }
  standings = List.filled_by(@replicas.size, id => @standing(id, now))
  Reply {
    asked_at: poll.sent_at,
    sent_at: now,
    votes,
    standings,
    histories: @histories,
    is_drained: @is_drained,
    contacts: List.filled_by(@memory.replies.size, host => @is_up(host)),
    waits: @wait_news(from, now),
  }
}

pub fn Node.receive(edit self, from: HostId, take reply: Reply) {
  claim every id, before in old @replicas { @replicas[id].lease.has_collected(before.lease, from) }

  // A vote counts only for the group that it was given for.
  claim every id, before in old @replicas {
    held = @replicas[id].lease.voters.get(from)?.vote
    held == before.lease.voters.get(from)?.vote
      or (held is some(vote) and reply.votes.has((id, vote)))
  }

  for (id, vote) in reply.votes { @replicas[id].collect(from, vote) }
  is_overtaken = @memory.replies[from] is some(held) and held.asked_at > reply.asked_at
  if from == @me or is_overtaken { return }

  @steadiness.note_contact(reply.asked_at)
  for id, standing in reply.standings {
    if standing.phase is :running { @steadiness.note_running_elsewhere(id, reply.asked_at) }
    if reply.histories[id].last_run.is_after(@histories[id].last_run) {
      @histories.edit_value(all => all[id].note_run(reply.histories[id].last_run))
    }
  }

  @memory.heard_at[from] = reply.sent_at
  @memory.replies[from] = reply
}

// Only a disk that's in use is sure to be current.
pub fn Node.may_send_copy(self, volume: VolumeId, now: Int) -> Bool {
  @replicas[volume.group].lease.may_be_running(now)
}

pub fn Node.accept_copy(edit self, volume: VolumeId, asked_at: Int, run: RunMark) -> Bool {
  if not @replicas[volume.group].accept_copy(volume.index, asked_at) { return false }
  @note_copy(volume, run)
  true
}

// Most copies come from the same run as the one before, and editing would copy all the histories.
fn Node.note_copy(edit self, volume: VolumeId, run: RunMark) {
  if @histories[volume.group].disks[volume.index] == run { return }
  @histories.edit_value(all => all[volume.group].note_copy(volume.index, run))
}

pub fn Node.order_restore(edit self, id: GroupId, now: Int) { @replicas[id].order_restore(now) }

pub fn Node.end_restore(edit self, id: GroupId) { @replicas[id].end_restore() }

// Makes this heartbeat's decisions. The caller then sends `poll` to every node.
pub fn Node.tick(edit self, closet: Closet, now: Int) -> List<Notice> {
  proved require closet == @closet

  claim every id, before in old @replicas {
    after = @replicas[id]
    if after.phase is :running {
      after.lease.has_held(before.lease, now)
    } else {
      after.lease == before.lease
    }
  }

  // Rule 2, for each start that the node announces.
  claim every notice in result {
    if notice is :start(id, basis) {
      id < @replicas.size
        and @replicas[id].phase is :running
        and (old @replicas)[id].allows(basis, now)
    }
  }

  @review_last_heartbeat(closet, now)
  var notices = @review_contacts(closet, now)
  for id in 0..@replicas.size {
    invariant every later in id..@replicas.size { @replicas[later] == (old @replicas)[later] }

    // Without these two, the search takes over a minute.
    invariant every done in 0..id {
      after = @replicas[done]
      before = (old @replicas)[done].lease
      if after.phase is :running {
        after.lease.has_held(before, now)
      } else {
        after.lease == before
      }
    }

    invariant every notice in notices {
      if notice is :start(done, basis) {
        done < id and @replicas[done].phase is :running and (old @replicas)[done].allows(basis, now)
      }
    }

    if @memory.has_majority_since is not none {
      @may_have_latest[id] = @seems_to_have_run_last(id, now)
    }

    if @replicas[id].renew_or_stop(now) { notices.push(@stop_notice(id)) }

    if @try_to_start(id, now) is some(basis) {
      notices.push(:start(id, basis))
      @steadiness.note_start(id, now)
      @histories.edit_value(all => all[id].note_start(@replicas[id].lease, now))
    }

    if @replicas[id].phase is :running {
      @steadiness.note_running_here(id, now)
      if edit @waits[id] is some(wait) { wait.note_running(now) }
    }

    if @replicas[id].is_live() { @may_have_latest[id] = true }
    if @replicas[id].phase is :asking and @should_give_way(id, now) {
      @replicas[id].stop_asking()
      @note_split_votes(id, now)
    }
  }

  @review_moves(closet, now)
  if @memory.has_majority_since is none { return notices }
  layout = @layout(now)
  @review_latest_disks(closet, layout, now)
  @forget_split_votes()
  if layout.places.has(none) {
    view = @view(layout, now)
    @prepare_plans(closet, view.expected_layout(), now)
    @follow_kept_rooms(now)
    @give_up_rooms(view.layout)
    @ask_for_orphans(closet, view, now)
  } else {
    @prepare_plans(closet, layout, now)
    @give_up_rooms(layout)
  }

  @ask_for_arrivals(closet, now)
  notices
}

// Why this node can't start a group, or none if it only lacks the votes.
pub fn Node.obstacle(self, closet: Closet, id: GroupId, now: Int) -> Obstacle? {
  group = closet.groups[id]
  if obstacle.missing_device(group, closet.hosts[@me]) is some(device) { return :no_device(device) }
  if @readiness(id, now) is :unready and @replicas[id].copy_obstacle(now) is some(found) {
    return found
  }

  if @memory.has_majority_since is none { return :no_majority }

  var others = Plan { places: @layout(now).places }
  for waiting in @memory.keeps_room_for { others.places[waiting] = @me }
  for waiting in @awaited_before(id) { others.places[waiting] = @me }
  others.places[id] = none

  // The plan may have kept a room where another group's latest disks are.
  free = max(others.free_memory(closet)[@me], 0)
  if group.memory() > free { return :no_room(group.memory(), free) }
  if @delay(id, now) > 0 { :waiting(group.wait()) } else { none }
}

// A node with no majority has been failing for a lease. Staying in a minority isn't a new failure.
fn Node.review_last_heartbeat(edit self, closet: Closet, now: Int) {
  answers = @memory.replies.count(reply => reply?.asked_at == @steadiness.last_heartbeat)
  if not is_majority(1 + answers, closet.hosts.size) and not @is_in_minority() {
    @steadiness.note_lost_poll()
    if @memory.has_majority_since is none { @steadiness.note_failure(now - closet.timing.lease) }
  }

  @steadiness.note_heartbeat(now)
}

// A host is in touch if it has answered a recent poll, which shows that both directions work.
fn Node.review_contacts(edit self, closet: Closet, now: Int) -> List<Notice> {
  claim every notice in result { notice is not :start(_, _) }

  var notices = List<Notice>()
  for host, edit reply in @memory.replies {
    is_in_touch = reply is some(latest) and now < latest.asked_at + closet.timing.lease
    if not is_in_touch { reply = none }
    if is_in_touch != replace(edit @memory.was_in_touch[host], is_in_touch) {
      notices.push(if is_in_touch { :in_touch(host) } else { :lost_touch(host) })
    }
  }

  has_majority =
    is_majority(1 + @memory.replies.count(reply => reply is not none), closet.hosts.size)
  @memory.has_majority_since = if has_majority { @memory.has_majority_since else now } else { none }
  notices
}

// What `Lease.ran_last` would find if this node asked for votes, going by the latest replies.
fn Node.seems_to_have_run_last(self, id: GroupId, now: Int) -> Bool {
  voters = @replicas[id].lease.voters
  var loyal = 0, stood_by = 0
  for host, voter in voters {
    standing = if host == @me { @standing(id, now) } else { @heard(host, id) else continue }
    if standing.turn == voter.turn_at_last_run { loyal += 1 }
    if standing.ran_in <= voter.turn_at_last_run { stood_by += 1 }
  }

  is_majority(loyal, voters.size) or stood_by == voters.size
}

// Of two nodes that ask at once, the one that's listed first goes on, so votes can't stay split.
// One that stands aside gives way at each heartbeat, and asks again if it's still the last resort.
fn Node.should_give_way(self, id: GroupId, now: Int) -> Bool {
  if @memory.has_majority_since is none or @readiness(id, now) is :unready { return true }
  if @stands_aside(id, now) or @is_waiting(id, now) { return true }
  for host in 0..@memory.replies.size {
    rival = @heard(host, id) else continue
    if rival.phase is :running or (rival.phase is :asking and host < @me) { return true }
  }

  // A rival that it can't hear still shows in the voters' promises.
  @promised_to(id, now).any(host => host < @me and not @is_up(host))
}

fn Node.prepare_plans(edit self, closet: Closet, layout: Layout, now: Int) {
  if @memory.planned_for != layout {
    @memory.plans = plan.prepare(closet, layout)
    @memory.planned_for = layout
  }

  // A group keeps its fallback from before its host fell silent. That only begins to lapse once the
  // group has no place, since a host that comes back briefly can start the safe wait again.
  until = now + closet.timing.counted_takeover()
  for id, place in layout.places {
    host = place else continue
    @memory.fallbacks[id].until = until
    if layout.is_up[host] { @memory.fallbacks[id].host = @memory.plans[host].places[id] }
  }
}

fn Node.fallbacks(self, now: Int) -> List<HostId?> {
  @memory.fallbacks.map(fallback => if now < fallback.until { fallback.host } else { none })
}

fn Node.ask_for_orphans(edit self, closet: Closet, view: View, now: Int) {
  proved require closet == @closet, @is_own_share(view.layout.places)

  claim @only_plans(old @replicas)

  places = plan.rescue(closet, view, @fallbacks(now)).places

  // The plan began from what this node has, which fits, and it only added what fits.
  prove plan.load(closet, view.layout.places, @me) <= closet.hosts[@me].memory
  for id, place in places {
    // The node only has groups that the plan gives it.
    invariant every at, replica in @replicas { replica.phase is :idle or places[at] == @me }
    invariant @only_plans(old @replicas)

    if place == @me and @may_ask(closet, view.layout, id, now) {
      if @replicas[id].phase is :idle and (@is_waiting(id, now) or @misses_chance(id, now)) {
        @memory.keeps_room_for.add(id)
        continue
      }

      @replicas[id].begin_asking()
      proof share_fits(closet, @me, @replicas, places)  // Without this, the search takes a minute.
    }
  }

  @ask_ahead_of_waits(closet, view.layout, places, now)
}

// A node that has only just found a majority isn't settled. It doesn't turn to its copies yet,
// since the host with the latest disks may be about to answer.
fn Node.may_ask(self, closet: Closet, layout: Layout, id: GroupId, now: Int) -> Bool {
  (@is_settled(closet.timing, now) or @may_have_latest[id])
    and not @should_hold_back(closet, layout, id, now)
    and @promised_to(id, now).all(host => host == @me)
    and @leaves_room_for(closet, id, @awaited_before(id))
}

// No lease has changed, and nothing has started or stopped.
spec fn Node.only_plans(self, earlier: [Replica]) -> Bool {
  @replicas.size == earlier.size and every id, before in earlier {
    @replicas[id].lease == before.lease
      and (@replicas[id].phase is :running) == (before.phase is :running)
  }
}

// Giving up the latest disks is only worth it if the others could outlast this node's next failure.
pub inline fn Node.stands_aside(self, id: GroupId, now: Int) -> Bool {
  @steadiness.stands_aside(id, now) and (not @ranks_as_latest(id) or @may_be_spared())
}

fn Node.may_be_spared(self) -> Bool {
  for host in 0..@memory.replies.size {
    if host != @me and @may_have_majority(host, without: @me) { return true }
  }

  false
}

fn Node.may_have_majority(self, host: HostId, without: HostId) -> Bool {
  var reached = 1
  for other in 0..@memory.replies.size {
    if other != host and other != without and @may_be_in_touch(host, other) { reached += 1 }
  }

  is_majority(reached, @memory.replies.size)
}

// It goes by the word of either host. Two that are both silent may well hear each other.
fn Node.may_be_in_touch(self, host: HostId, other: HostId) -> Bool {
  @says_in_touch(host, other) else @says_in_touch(other, host) else true
}

// A host that hasn't heard from this node yet may have only just come back, and can't say.
fn Node.says_in_touch(self, host: HostId, other: HostId) -> Bool? {
  if host == @me { return @is_up(other) }
  reply = try @memory.replies[host]
  if reply.contacts[@me] { reply.contacts[other] } else { none }
}

// A former host that stands aside, and can't hear all the others, may only seem to be the last
// resort. Asking would tie up the votes that its successor needs.
fn Node.should_hold_back(self, closet: Closet, layout: Layout, id: GroupId, now: Int) -> Bool {
  @stands_aside(id, now)
    and layout.is_up.has(false)
    and @steadiness.awaits_takeover(id, now, @may_be_due_elsewhere(closet, id, now))
}

// `places` gives this node just the groups that it has.
spec fn Node.is_own_share(self, places: [HostId?]) -> Bool {
  places.size == @replicas.size
    and every id, replica in @replicas { (places[id] == @me) == (replica.phase is not :idle) }
}

fn Node.layout(self, now: Int) -> Layout {
  claim @is_own_share(result.places)

  Layout {
    is_up: List.filled_by(@memory.replies.size, host => @is_up(host)),
    places: List.filled_by(@replicas.size, id => @place_of(id, now)),
  }
}

fn Node.view(self, take layout: Layout, now: Int) -> View {
  hosts = @memory.replies.size
  var standing_aside = Set<(HostId, GroupId)>()
  for id in 0..@replicas.size {
    if @stands_aside(id, now) { standing_aside.add((@me, id)) }
    for host in 0..hosts {
      if @heard(host, id)?.stands_aside == true { standing_aside.add((host, id)) }
    }
  }

  var drained = List<HostId>()
  for host, reply in @memory.replies {
    is_drained = if host == @me { @is_drained } else { reply?.is_drained == true }
    if is_drained { drained.push(host) }
  }

  var view = View {
    layout,
    readiness: List.filled_by(hosts, host => List.filled_by(@replicas.size, id => {
      if host == @me {
        @readiness_to_ask(id, now, asks_at: now)
      } else {
        @heard(host, id)?.readiness else Readiness.unready
      }
    })),
    standing_aside,
    drained,
    dependents: if standing_aside.is_empty() { [] } else { @dependents() },
  }

  view.outdone = @outdone_disks(view.layout, now)
  view.at_risk = @groups_at_risk(view, now)
  view
}

fn Node.dependents(self) -> List<(HostId, HostId)> {
  var pairs = List<(HostId, HostId)>()
  for host in 0..@memory.replies.size {
    for other in 0..@memory.replies.size {
      if host != other and not @may_have_majority(host, without: other) {
        pairs.push((host, other))
      }
    }
  }

  pairs
}

// The owner's order is for a host's disks as they are, so nothing outdoes those.
fn Node.outdone_disks(self, layout: Layout, now: Int) -> Map<(HostId, GroupId), List<HostId>> {
  var outdone = Map<(HostId, GroupId), List<HostId>>()
  for id, place in layout.places {
    if place is not none { continue }
    for host in 0..layout.is_up.size {
      held = @history_at(host, id) else continue
      left_by = held.left_behind_on(host) else continue
      if @heard(host, id)?.has_order else @replicas[id].has_order(now) { continue }
      for other in 0..layout.is_up.size {
        if @history_at(other, id) is some(theirs) and theirs.is_newer_than(left_by) {
          outdone.get_or_insert((host, id), []).push(other)
        }
      }
    }
  }

  outdone
}

fn Node.history_at(self, host: HostId, id: GroupId) -> read History? {
  if host == @me { return @histories[id] }
  if @memory.replies[host] is some(reply) { reply.histories[id] } else { none }
}

// This node's own groups come first, so that its plans count all the memory that it has in use.
// A group stays with a silent host until the safe wait for that host is over.
fn Node.place_of(self, id: GroupId, now: Int) -> HostId? {
  claim (result == @me) == (@replicas.get(id) is some(replica) and replica.phase is not :idle)

  if @replicas[id].phase is not :idle { return @me }
  for host in 0..@memory.replies.size {
    if @heard(host, id) is some(standing) and standing.phase is not :idle { return host }
  }

  @promised_to(id, now).first_where(host => not @is_up(host))
}

// The hosts that this voter, and those in touch with it, are bound to.
fn Node.promised_to(self, id: GroupId, now: Int) -> List<HostId> {
  var hosts = @memory.replies.filter_map(reply => (try reply).standings[id].bound_to)
  if @bound_to(id, now) is some(host) { hosts.push(host) }
  hosts
}

fn Node.bound_to(self, id: GroupId, now: Int) -> HostId? {
  @replicas[id].lease.bound_to(now) else @reserved_for(id, now)
}

fn Node.reserved_for(self, id: GroupId, now: Int) -> HostId? {
  kept = try @memory.reservations[id]
  if now < kept.until and not @overrides_reservation(id, kept.host, now) { kept.host } else { none }
}

fn Node.is_up(self, host: HostId) -> Bool { host == @me or @memory.replies[host] is not none }

fn Node.heard(self, host: HostId, id: GroupId) -> Standing? {
  if @memory.replies[host] is some(reply) { reply.standings[id] } else { none }
}

// Copies are judged by their age when the wait is over.
fn Node.readiness(self, id: GroupId, now: Int) -> Readiness {
  if @may_have_latest[id] { return :has_latest }
  replica = @replicas[id]
  earliest_start = @earliest_start(id, now)
  takeover_ends = @steadiness.takeover_ends(id, after_wait: @is_subject_to_wait(id, now))
  latest_start = max(takeover_ends, earliest_start + @steadiness.longest_gap())
  will_last = replica.basis_in_copies(latest_start) is not none
  if not will_last and replica.basis_in_copies(earliest_start) is none { return :unready }
  if @ranks_as_latest(id) {
    :has_latest
  } else if will_last {
    :has_copies
  } else {
    :has_aging_copies
  }
}

// As far as it knows, the group last ran on its disks, or on those that its last copy was made
// from. Unless the votes confirm that, they're still held to the rules for copies.
inline fn Node.ranks_as_latest(self, id: GroupId) -> Bool {
  @may_have_latest[id]
    or @histories[id].last_run.host == @me
    or (@replicas[id].has_last_copy() and @histories[id].is_up_to_date())
}

// A host that stands aside is only passed over by a node that's settled itself, and whose copies
// will last until the start, which is a heartbeat after the asking.
inline fn Node.readiness_to_ask(self, id: GroupId, now: Int, asks_at: Int) -> Readiness {
  if @has_waits and @memory.crowded_out.has(id) { return :unready }
  passes_over = not @may_have_latest[id]
    and @histories[id].last_run.host != @me
    and @memory.replies.any(reply => reply is some(latest) and latest.standings[id].stands_aside)
  if not passes_over { return @readiness(id, now) }
  if not @is_settled(@replicas[id].lease.timing, now) { return :unready }
  @readiness(id, asks_at + @steadiness.longest_gap())
}

fn Node.is_settled(self, timing: Timing, now: Int) -> Bool {
  @memory.has_majority_since is some(since) and now - since >= timing.lease
}

// It can't start anything, so the hosts that it does reach mustn't leave groups to it. A node that
// has heard from nobody may have only just come back, and is still worth waiting for.
fn Node.is_in_minority(self) -> Bool {
  @memory.has_majority_since is none and @memory.was_in_touch.has(true)
}

// A node that stands aside doesn't hold the others up with a promise that a reboot has renewed,
// or with a phase that it has had no heartbeat to end.
fn Node.standing(self, id: GroupId, now: Int) -> Standing {
  stands_aside = @stands_aside(id, now)
  next_heartbeat = @steadiness.next_heartbeat()
  held = @replicas[id].lease
  hides_phase = stands_aside and now > next_heartbeat and not held.may_be_running(now)
  hides_promise = stands_aside and held.promise.until == @memory.booted_at + held.timing.safe_wait()
  promised = if hides_promise { none } else { held.bound_to(now) }
  Standing {
    phase: if hides_phase { :idle } else { @replicas[id].phase },
    readiness: if @is_in_minority() {
      :unready
    } else {
      @readiness_to_ask(id, now, next_heartbeat)
    },
    stands_aside,
    has_order: @replicas[id].has_order(now),
    awaits_move: @replicas[id].arrival is some(arrival) and arrival.is_ready(held.timing, now),
    bound_to: promised else @reserved_for(id, now),
    has_promised: promised is not none,
    turn: held.promise.turn,
    ran_in: held.ran_in(),
  }
}

// A node has room for its groups if they're among those of a plan that fits.
proof fn share_fits(closet: Closet, me: HostId, replicas: [Replica], places: [HostId?]) {
  require me < closet.hosts.size, plan.load(closet, places, me) <= closet.hosts[me].memory
  require places.size == replicas.size
  require every id, replica in replicas { replica.phase is :idle or places[id] == me }

  claim has_room(closet, me, replicas)
}

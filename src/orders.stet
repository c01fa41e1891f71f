// The owner's orders. Each is answered at once, and is given at the machines that it concerns.
//
// Which machines are on, and where groups are running or moving, come from the true state. Only a
// node knows which rooms it keeps and whether it stands aside, so `kept_memory` asks the nodes.
// What holds up a `restore` is its node's own word too.
part of simulation

import ./moves { Refusal, Site }

fn Simulation.restore(edit self, id: GroupId, host: HostId) {
  // No node learns of an order for a group that's running anywhere.
  claim every runner: HostId {
    if (old @referee).is_running(runner, id) { identical(@cluster, old @cluster) }
  }

  if not @gets_order(host) { return }
  if @referee.runner(id) is some(runner) { return @record(:order_refused(host, id, runner)) }
  @cluster.order_restore(host, id)
  found = @cluster.nodes[host].obstacle(@closet, id, @reading(host)) else return
  @record(:order_blocked(host, found))
}

fn Simulation.gets_order(edit self, host: HostId) -> Bool {
  power = @machines[host].power
  if power is not :on { @record(:order_missed(host, power)) }
  power is :on
}

fn Simulation.drain(edit self, host: HostId) {
  if not @gets_order(host) { return }
  @cluster.set_drained(host, true)
  groups = @referee.running_on(host)
    .sorted()
    .filter(id => { @active_host(id) == host and @referee.moves[id] is none })

  var sites = List.filled_by(@machines.size, other => @site(other, groups))
  places = moves.fit(@closet, groups, host, sites)

  // The reasons for staying count all of this drain's moves, even those that are announced later.
  for index, place in places {
    if place is some(to) and edit sites[to] is :open(free) {
      free -= @closet.groups[groups[index]].memory()
    }
  }

  for index, id in groups {
    if places[index] is some(to) {
      @begin_move(id, host, to)
    } else {
      @record(:stays(id, host, moves.reasons_to_stay(@closet, id, host, sites)))
    }
  }
}

fn Simulation.refill(edit self, host: HostId) {
  if not @gets_order(host) { return }
  @cluster.set_drained(host, false)
  for id in 0..@closet.groups.size {
    if @closet.groups[id].home == host and @active_host(id) is some(runner) and runner != host {
      @move(id, host)
    }
  }
}

fn Simulation.move(edit self, id: GroupId, to: HostId) {
  if @try_to_move(id, to) is some(refusal) { @record(:move_refused(id, to, refusal)) }
}

fn Simulation.try_to_move(edit self, id: GroupId, to: HostId) -> Refusal? {
  claim if result is not none { identical(self, old self) }

  from = @active_host(id) else return :not_running
  if @referee.moves[id] is not none { return :already_moving }
  if from == to { return :already_there }
  if moves.obstacle_at(@closet, id, to, @site(to, [id])) is some(found) { return :blocked(found) }
  @begin_move(id, from, to)
  none
}

fn Simulation.begin_move(edit self, id: GroupId, from: HostId, to: HostId) {
  ends_at = @now + @closet.timing.move_limit()
  @cluster.order_move(id, from, to)
  @referee.begin_move(id, to, ends_at)
  @schedule(ends_at, :review_move(id))
  @record(:moving(id, from, to))
}

fn Simulation.end_move(edit self, id: GroupId) {
  if @referee.end_move(id) is some(move) { @record(:no_longer_moving(id, move.to)) }
}

// Where the group is running, unless it's stopping or its host is frozen.
fn Simulation.active_host(self, id: GroupId) -> HostId? {
  for host, machine in @machines {
    phase = @cluster.nodes[host].replicas[id].phase
    if machine.power is :on and phase is :running and @referee.is_alive(host, id) { return host }
  }

  none
}

// The host, as somewhere to move these groups to.
fn Simulation.site(self, host: HostId, groups: [GroupId]) -> Site {
  match @machines[host].power {
    :off => :off
    :frozen => :frozen
    :on if @cluster.nodes[host].is_drained => :drained
    :on => {
      // Takeovers leave no room for moves, so more than all of the memory can be spoken for.
      free = @referee.free_memory(@closet, host) - @referee.memory_moving_to(@closet, host)
      :open(max(free - @kept_memory(host, groups), 0))
    }
  }
}

// What the host keeps for other groups than these. It may not have heard that one has restarted,
// and then only needs the room if the group is back on a host that stands aside.
fn Simulation.kept_memory(self, host: HostId, groups: [GroupId]) -> Int {
  var memory = 0
  for id in @cluster.nodes[host].rooms_kept_from_moves(@closet, @reading(host)) {
    if groups.has(id) or @referee.moves[id]?.to == host { continue }
    if @referee.runner(id) is some(runner)
        and not @cluster.nodes[runner].stands_aside(id, @reading(runner)) {
      continue
    }

    memory += @closet.groups[id].memory()
  }

  memory
}

// The owner's orders. Each is answered at once from the true state, and is given at the machines
// that it concerns.
part of simulation

import ./moves { Refusal, Site }

fn Simulation.restore(edit self, id: GroupId, host: HostId) {
  // No node learns of an order for a group that's running anywhere.
  claim every runner: HostId {
    if (old @referee).is_running(runner, id) { identical(@cluster, old @cluster) }
  }

  power = @machines[host].power
  if power is not :on { return @record(:order_missed(host, power)) }
  if @referee.runner(id) is some(runner) { return @record(:order_refused(host, id, runner)) }
  @cluster.order_restore(host, id)
  found = @cluster.nodes[host].obstacle(@closet, id, @reading(host)) else return
  @record(:order_blocked(host, found))
}

fn Simulation.move(edit self, id: GroupId, to: HostId) {
  if @try_to_move(id, to) is some(refusal) { @record(:move_refused(id, to, refusal)) }
}

fn Simulation.try_to_move(edit self, id: GroupId, to: HostId) -> Refusal? {
  claim if result is not none { identical(self, old self) }

  from = @active_host(id) else return :not_running
  if @referee.moves[id] is not none { return :already_moving }
  if from == to { return :already_there }
  if moves.obstacle_at(@closet, id, to, @site(to)) is some(found) { return :blocked(found) }
  @begin_move(id, from, to)
  none
}

fn Simulation.begin_move(edit self, id: GroupId, from: HostId, to: HostId) {
  ends_at = @now + @closet.timing.move_limit()
  @cluster.order_move(id, from, to)
  @referee.begin_move(id, to, ends_at)
  @schedule(ends_at, :review_move(id))
  @record(:moving(id, from, to))
}

fn Simulation.end_move(edit self, id: GroupId) {
  if @referee.end_move(id) is some(move) { @record(:no_longer_moving(id, move.to)) }
}

// Where the group is running, unless it's stopping or its host is frozen.
fn Simulation.active_host(self, id: GroupId) -> HostId? {
  for host, machine in @machines {
    phase = @cluster.nodes[host].replicas[id].phase
    if machine.power is :on and phase is :running and @referee.is_alive(host, id) { return host }
  }

  none
}

fn Simulation.site(self, host: HostId) -> Site {
  match @machines[host].power {
    :off => :off
    :frozen => :frozen
    :on => :open(@referee.free_memory(@closet, host) - @referee.memory_moving_to(@closet, host))
  }
}

// A node's part in the moves that its owner has ordered. src/handover.stet tells how one goes.
part of node

// A moving group's votes lapse, but its old host hasn't failed. So a voter refuses takeovers for as
// long as it would have if that host had gone on asking.
data Reservation { host: HostId, until: Int }

pub fn Node.set_drained(edit self, is_drained: Bool) { @is_drained = is_drained }

pub fn Node.order_departure(edit self, id: GroupId, to: HostId, now: Int) {
  @replicas[id].order_departure(to, now)
}

pub fn Node.order_arrival(edit self, id: GroupId, from: HostId, now: Int) {
  @replicas[id].order_arrival(from, now)
}

// A node that has been frozen sends nothing, since the group may have run elsewhere meanwhile.
pub fn Node.shipment(self, id: GroupId, to: HostId, asked_at: Int, now: Int) -> Shipment? {
  // A last copy is made after the watchdog's deadline, and any other from disks that are in use.
  claim if result is some(sent) {
    @replicas.get(id) is some(replica) and sent.is_last != replica.lease.may_be_running(now)
  }

  replica = @replicas[id]
  departure = try replica.departure
  if departure.to != to or now > @steadiness.next_heartbeat() { return none }
  if replica.hands_over(to, now) {
    return Shipment { group: id, asked_at, age: replica.counted_age(now), is_last: true }
  }

  if not replica.lease.may_be_running(now) { return none }
  Shipment { group: id, asked_at, age: 0, is_last: false }
}

// `runs` gives the run that each of the disks comes from.
pub fn Node.accept_shipment(
  edit self,
  from: HostId,
  shipment: Shipment,
  runs: [RunMark],
  now: Int,
) -> Bool {
  if not @replicas[shipment.group].accept_shipment(from, shipment, now) { return false }
  for index, run in runs { @note_copy(VolumeId { group: shipment.group, index }, run) }
  true
}

// A host that never heard that its move finished can't displace one that's moving the group on.
fn Node.reserve(edit self, id: GroupId, host: HostId, now: Int) {
  held = @replicas[id].lease
  if @reserved_for(id, now) is some(other) and other != host and held.promise.to != host { return }
  @memory.reservations[id] = Reservation { host, until: now + held.timing.safe_wait() }
}

fn Node.reserved_for(self, id: GroupId, now: Int) -> HostId? {
  kept = try @memory.reservations[id]
  if now < kept.until and not @overrides_reservation(id, kept.host, now) { kept.host } else { none }
}

fn Node.stop_notice(self, id: GroupId) -> Notice {
  is_on_purpose = @replicas[id].is_letting_go() and @memory.has_majority_since is not none
  if is_on_purpose { :stop_to_move(id) } else { :stop(id) }
}

fn Node.review_moves(edit self, closet: Closet, now: Int) {
  claim @only_plans(old @replicas)

  kept = @rooms_kept_from_arrivals(closet, now)
  for id in 0..@replicas.size {
    if @replicas[id].departure is some(departure) {
      if departure.stage is :taking_back(_)
          and @is_waiting(id, now)
          and @hears_of_shortcut(id, @me) {
        @replicas[id].follow_departure(none, now)
        continue
      }

      @replicas[id].follow_departure(@next_stage(closet.timing, id, departure, now), now)
      if @replicas[id].departure is not none {
        @steadiness.note_moving(id, now)
      } else if @memory.has_majority_since is not none and not @replicas[id].is_live() {
        @steadiness.note_running_elsewhere(id, now)
      }

      if @should_take_back(id, now) and not @is_waiting(id, now) { @replicas[id].take_back() }
    }

    if @replicas[id].arrival is some(arrival) {
      fits = @fits(closet, id, kept, :after_departures)

      // A last copy ranks first, so the plans would give it even a kept room.
      gives_up = arrival.has_last_copy and not fits and @fits(closet, id, [], :after_departures)
      @replicas[id].follow_arrival(
        is_still_coming: not gives_up and @is_still_coming(closet.timing, id, arrival, now),
        can_host: fits and @memory.has_majority_since is not none,
      )
    }
  }
}

// It's none once the move no longer concerns this node, and the usual rules apply.
fn Node.next_stage(self, timing: Timing, id: GroupId, departure: Departure, now: Int) -> Stage? {
  replica = @replicas[id]
  if @memory.has_majority_since is none { return none }
  if not replica.is_live() and @has_heard_of_run(id, departure.ordered_at) { return none }

  // Its disks may only count as a copy, and then have to wait. It keeps the group reserved
  // meanwhile, or a host with an older copy could get it.
  if @wait_left_for_copies(id, now) > 0 and @should_take_back(id, now) { return :taking_back(now) }

  // If the votes haven't come back by now, the group is running somewhere out of earshot.
  if departure.stage is :taking_back(since)
      and now > since + 2 * timing.counted_takeover()
      and not replica.may_only_seem_old(now) {
    return none
  }

  is_ready = @memory.replies[departure.to] is some(reply)
    and reply.asked_at > departure.ordered_at
    and handover.is_fresh(timing, reply.asked_at, now)
    and reply.standings[id].awaits_move
  departure.next_stage(timing, replica.phase, is_ready, now)
}

// A new host that fails with the group stopped gives up. If it kept freezing, it could otherwise
// seem ready until the move's end, and then tie up the votes for a safe wait more.
fn Node.is_still_coming(self, timing: Timing, id: GroupId, arrival: Arrival, now: Int) -> Bool {
  is_over = arrival.has_last_copy
    and arrival.copied_at is some(then)
    and (@has_heard_of_run(id, then) or @steadiness.failed_at > then)
  arrival.is_open(timing, now) and not is_over
}

fn Node.has_heard_of_run(self, id: GroupId, since: Int) -> Bool {
  @memory.replies.any(reply => {
    reply is some(latest) and latest.asked_at > since and latest.standings[id].phase is :running
  })
}

// It only asks if it could win. Otherwise it would tie up votes that the new host may be running
// on.
fn Node.should_take_back(self, id: GroupId, now: Int) -> Bool {
  voters = 1 + @memory.replies.count(reply => reply is not none)
  @replicas[id].departure?.stage is some(:taking_back(_))
    and is_majority(voters - @promised_to(id, now).count(host => host != @me), @memory.replies.size)
}

// This comes after the takeovers, which leave no room for unfinished moves.
fn Node.ask_for_arrivals(edit self, closet: Closet, now: Int) {
  proved require closet == @closet

  claim @only_plans(old @replicas)

  kept = @rooms_kept_from_arrivals(closet, now)
  for id in 0..@replicas.size {
    arrival = @replicas[id].arrival else continue
    if arrival.has_last_copy
        and arrival.is_ready(closet.timing, now)
        and @are_votes_free(id, now)
        and @can_add(closet, id, kept) {
      @replicas[id].begin_asking()
    }
  }
}

// No voter that's in touch has promised another host. A reservation doesn't bar a last copy.
fn Node.are_votes_free(self, id: GroupId, now: Int) -> Bool {
  for host in 0..@memory.replies.size {
    if @heard(host, id) is some(voter) and voter.has_promised and voter.bound_to != @me {
      return false
    }
  }

  (@replicas[id].lease.bound_to(now) else @me) == @me
}

// A node's disks: how they're copied, and how they rank against the other hosts'.
//
// A node has three grounds for taking its disks to be a group's best. Each includes the one before.
// - `is_vouched_for`: the voters' replies suggest that the votes would show its disks to be the
//   latest. It then acts as if neither `max-age` nor the wait applied. That's only a guess, and
//   `Lease.ran_last` decides at the start.
// - `was_last_host`: or else the last run that it has heard of was its own.
// - `ranks_first`: or else it has a move's last copy of that run.
// Without the first, its disks are still held to the rules for copies. So `readiness` only offers
// them as the `:first_choice` if they're young enough.
part of node

// What `Lease.ran_last` would find if this node asked for votes, going by the latest replies. A
// heartbeat with a majority keeps the answer in `is_vouched_for`.
fn Node.forecast_ran_last(self, id: GroupId, now: Int) -> Bool {
  voters = @replicas[id].lease.voters
  var loyal = 0, stood_by = 0
  for host, voter in voters {
    standing = if host == @me { @standing(id, now) } else { @heard(host, id) else continue }
    if standing.turn == voter.turn_at_last_run { loyal += 1 }
    if standing.ran_in <= voter.turn_at_last_run { stood_by += 1 }
  }

  is_majority(loyal, voters.size) or stood_by == voters.size
}

inline fn Node.was_last_host(self, id: GroupId) -> Bool {
  @is_vouched_for[id] or @histories[id].last_run.host == @me
}

inline fn Node.ranks_first(self, id: GroupId) -> Bool {
  @was_last_host(id) or (@replicas[id].has_last_copy() and @histories[id].is_up_to_date())
}

// Copies are judged by their age when the wait is over.
fn Node.readiness(self, id: GroupId, now: Int) -> Readiness {
  if @is_vouched_for[id] { return :first_choice }
  replica = @replicas[id]
  earliest_start = @earliest_start(id, now)
  takeover_ends = @steadiness.takeover_ends(id, after_wait: @is_subject_to_wait(id, now))
  latest_start = max(takeover_ends, earliest_start + @steadiness.longest_gap())
  will_last = replica.basis_in_copies(latest_start) is not none
  if not will_last and replica.basis_in_copies(earliest_start) is none { return :unready }
  if @ranks_first(id) { :first_choice } else if will_last { :has_copies } else { :has_aging_copies }
}

// A host that stands aside is only passed over by a node that's settled itself, and whose copies
// will last until the start, which is a heartbeat after the asking.
inline fn Node.readiness_to_ask(self, id: GroupId, now: Int, asks_at: Int) -> Readiness {
  if @is_crowded_out(id) { return :unready }

  // The last host only takes its own group back. One with a last copy ranks first too, but it would
  // still take the group from another, which may be the old host that's standing aside.
  passes_over = not @was_last_host(id)
    and @memory.replies.any(reply => reply is some(latest) and latest.standings[id].stands_aside)
  if not passes_over { return @readiness(id, now) }
  if not @is_settled(@replicas[id].lease.timing, now) { return :unready }
  @readiness(id, asks_at + @steadiness.longest_gap())
}

// The owner's order is for a host's disks as they are, so nothing outdoes those.
fn Node.outdone_disks(self, layout: Layout, now: Int) -> Map<(HostId, GroupId), List<HostId>> {
  var outdone = Map<(HostId, GroupId), List<HostId>>()
  for id, place in layout.places {
    if place is not none { continue }
    for host in 0..layout.is_up.size {
      held = @history_at(host, id) else continue
      left_by = held.left_behind_on(host) else continue
      if @heard(host, id)?.has_order else @replicas[id].has_order(now) { continue }
      for other in 0..layout.is_up.size {
        if @history_at(other, id) is some(theirs) and theirs.is_newer_than(left_by) {
          outdone.get_or_insert((host, id), []).push(other)
        }
      }
    }
  }

  outdone
}

fn Node.history_at(self, host: HostId, id: GroupId) -> read History? {
  if host == @me { return @histories[id] }
  if @memory.replies[host] is some(reply) { reply.histories[id] } else { none }
}

// Only a disk that's in use is sure to be current.
pub fn Node.may_send_copy(self, volume: VolumeId, now: Int) -> Bool {
  @replicas[volume.group].lease.may_be_running(now)
}

pub fn Node.accept_copy(edit self, volume: VolumeId, asked_at: Int, run: RunMark) -> Bool {
  if not @replicas[volume.group].accept_copy(volume.index, asked_at) { return false }
  @note_copy(volume, run)
  true
}

// Most copies come from the same run as the one before, and editing would copy all the histories.
fn Node.note_copy(edit self, volume: VolumeId, run: RunMark) {
  if @histories[volume.group].disks[volume.index] == run { return }
  @histories.edit_value(all => all[volume.group].note_copy(volume.index, run))
}

// What a node knows of a group's runs: which was the last, and which of them its disks come from.
// That only guides the plans, since a run may have been heard of by nobody.
//
// The record survives a reboot, as the disks' dates do.
import ./closet { Group }
import ./lease { HostId, Lease, is_majority }

// One run. `started_at` is by its host's clock, and `turns` has the turn that each voter was in.
pub data RunMark { host: HostId, started_at: Int, turns: Frozen<List<Int>> }

// This compares no two clocks. A majority backed the later run, and each of those voters had
// changed sides since it backed any run on another host.
pub fn RunMark.is_after(self, other: RunMark) -> Bool {
  if @host == other.host { return @started_at > other.started_at }
  var later = 0
  for voter, turn in @turns.value {
    if turn > other.turns[voter] { later += 1 }
  }

  is_majority(later, @turns.size)
}

pub type History {
  pub readonly last_run: RunMark,
  pub readonly disks: List<RunMark>,  // for each service that has a disk
}

pub fn History.new(group: Group, hosts: Size) -> History {
  first = RunMark { host: group.home, started_at: 0, turns: Frozen.of(List.filled(hosts, 1)) }
  disks = group.services.count(service => service.storage is not none)
  History { last_run: first, disks: List.filled(disks, first) }
}

// The group has just started here, on this lease.
pub fn History.note_start(edit self, held: Lease, now: Int) {
  turns = Frozen.of(held.voters.map(voter => voter.turn_at_last_run))
  @last_run = RunMark { host: held.me, started_at: now, turns }
  for edit disk in @disks { disk = copy @last_run }
}

pub fn History.note_run(edit self, run: RunMark) {
  if run.is_after(@last_run) { @last_run = run }
}

// A disk has been overwritten with one from this run.
pub fn History.note_copy(edit self, index: Size, run: RunMark) {
  @disks[index] = run
  @note_run(run)
}

// No run is known to have come after any of the disks.
pub fn History.is_up_to_date(self) -> Bool { not @disks.any(disk => @last_run.is_after(disk)) }

// The run that left one of these disks on `host`, which has them, if the group has since moved on.
pub fn History.left_behind_on(self, host: HostId) -> read RunMark? {
  if @last_run.host == host { none } else { @disks.first_where(disk => disk.host == host) }
}

pub fn History.is_newer_than(self, run: RunMark) -> Bool { @disks.all(disk => disk.is_after(run)) }

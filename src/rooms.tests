// The memory that's kept for a waiting group, tried from end to end.
import random
import ./closet { Closet, GroupId }
import ./event { Action, Event }
import ./faults
import ./lease { HostId }
import ./plan { prepare_at_home }
import ./playback { answer, outcome, play, play_script, try_several }
import ./protection { is_protected }
import ./referee { Run }
import ./simulation { Simulation }
import ./samples { closet_named, with_voters }

test "a less important group doesn't take the room beside a waiting group's latest disks" {
  script = each(
    "10m crash nuc; 11m boot nuc; 11m10s crash nuc; 11m10s crash pi; 11m20s boot nuc",
    "10m crash nuc; 10m crash mini; 10m crash pi; 11m boot nuc; 11m boot mini; 11m boot pi;"
      + "11m10s crash nuc; 11m10s crash mini; 11m10s crash pi; 11m20s boot nuc; 11m20s boot mini",
  )

  // With two more voters, the others have a majority without nuc.
  sample = with_voters(closet_named("room"), each(0, 2))
  expect outcome(play_script(sample, script, "12m30s"), "photos") == "on nuc, losing 0s"
  expect outcome(play_script(sample, script, "14m"), "game") == "on mini, losing 0s"
}

test "a move that's under way gives up the room that a waiting group comes to need" {
  world = play_script(closet_named("room"), "10m crash nuc; 10m10s move game mini", "21m")
  expect outcome(world, "game") == "on pi, losing 0s"
  expect outcome(world, "photos") == "on mini, losing 50m"
}

test "a refill counts a kept room as used" {
  var sample = closet_named("room")
  sample.groups[1].home = 1
  expect answer(sample, "1m move game pi; 10m crash nuc; 12m refill mini")
    == "game can't move to mini, since mini has only 2G left, of 4G needed"
}

test "a room is kept while its group is back on a host that stands aside, except from that group" {
  relapse = "10m crash nuc; 11m boot nuc; 11m10s crash nuc; 11m20s boot nuc"
  expect outcome(play_script(closet_named("room"), relapse, "11m30s"), "photos")
    == "on nuc, losing 0s"
  expect answer(closet_named("room"), "{relapse}; 11m30s move game mini")
    == "game can't move to mini, since mini has only 2G left, of 4G needed"
  expect answer(closet_named("room"), "{relapse}; 11m30s drain nuc")
    == "photos is moving from nuc to mini"
  expect answer(closet_named("room"), "{relapse}; 12m move game mini")
    == "game is moving from pi to mini"
}

test "a host that can't hear where a group is running keeps no room for it" {
  script = each("10m cut nuc mini", "10m crash nuc; 11m cut nuc mini; 11m boot nuc")
  world = play_script(closet_named("room"), "{script}; 12m move game mini", "13m")
  expect outcome(world, "game") == "on mini, losing 0s"
}

test "a move doesn't get a kept room by a reboot there, or by its old host's failure" {
  script = each(
    "10m crash nuc; 12m boot mini; 12m move game mini",
    "9m46s move game mini; 10m crash nuc; 10m20s crash pi",
  )
  world = play_script(with_voters(closet_named("room"), 2), script, "23m")
  expect outcome(world, "photos") == "on mini, losing 50m"
}

// Every disk has a wait that outlasts several failures, and the hosts have little memory to spare.
fn crowded_closet(edit rng: random.Rng) -> Closet {
  var sample = samples.lenient_closet(edit rng)
  for edit host in sample.hosts { host.memory = rng.below(4) }
  for edit group in sample.groups {
    sample.hosts[group.home].memory += group.memory()
    for edit service in group.services {
      edit storage = service.storage else continue
      if rng.chance(0.7) { storage.wait = rng.between(3, 6) * sample.timing.takeover() }
    }
  }

  sample
}

// The group's last run to have started by then.
fn run_at(world: Simulation, id: GroupId, at: Int) -> read Run {
  world.referee.runs[id].last_where(run => run.started <= at) else panic("every group has a run 0")
}

fn free_memory_at(world: Simulation, host: HostId, at: Int) -> Int {
  var free = Int(world.closet.hosts[host].memory)
  for id, group in world.closet.groups {
    run = run_at(world, id, at)
    if run.host == host and at < (run.ended else at + 1) { free -= group.memory() }
  }

  free
}

// The first group's home relapses while the others fail at random. A group that starts on a host
// must leave the room there for any more important one that's waiting, and last ran there.
fn try_return_beside(seed: Int) {
  var rng = random.new(seed)
  sample = crowded_closet(edit rng)
  home = sample.groups[0].home
  var events = faults.random_outages(sample, home, 3, edit rng)
  relapse = events[4].at
  events.push(Event { at: relapse, action: :crash(rng.below(sample.hosts.size)) })
  events += faults.random_upheaval(sample, edit rng).filter(planned => planned.at > relapse)
  world = play(sample, events, relapse + 8 * sample.timing.takeover(), seed)
  for entry in world.log {
    :started(host, id, _, _) = entry.happening else continue
    free = free_memory_at(world, host, entry.at)
    for waiting, group in sample.groups[..id] {
      last = run_at(world, waiting, entry.at)
      ended = last.ended else continue
      if last.host == host and ended <= entry.at < ended + group.wait() {
        expect not (free < group.memory() <= free + sample.groups[id].memory())
      }
    }
  }
}

test "no start takes the room beside the latest disks of a more important group that's waiting" (
  seed: Int,
) {
  set_time_limit(120s)
  try_several(seed, 10, try_return_beside)
}

// One machine crashes for good, and from then on the owner orders moves, drains and refills.
fn try_moves_during_waits(seed: Int) {
  var rng = random.new(seed)
  sample = crowded_closet(edit rng)
  (takeover, lost) = (sample.timing.takeover(), sample.groups[0].home)
  end = 2 * takeover + samples.longest_wait(sample)
  var events: List<Event> = [Event { at: takeover, action: :crash(lost) }]
  for _ in 0..20 {
    (host, id) = (rng.below(sample.hosts.size), rng.below(sample.groups.size))
    move = Action.move(id, host, sample.groups[id].services[0].name)
    orders: List<Action> = [move, move, move, :drain(host), :refill(host)]
    at = rng.between(takeover, if rng.chance(0.5) { 2 * takeover } else { end })
    events.push(Event { at, action: orders[rng.below(orders.size)] })
  }

  world = play(sample, events, end, seed)
  plans = prepare_at_home(sample)
  for id, group in sample.groups {
    if group.home == lost and group.wait() > 0 and is_protected(sample, plans, id) {
      expect world.referee.runs[id].size > 2
    }
  }
}

test "no move, drain or refill during its wait keeps a protected group down" (seed: Int) {
  set_time_limit(120s)
  try_several(seed, 10, try_moves_during_waits)
}

test "a move doesn't take the room beside a waiting group's latest disks" {
  try_return_beside(11244)
}

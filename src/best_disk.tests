// Which disk a group restarts from after several machines have failed, tried from end to end.
import random
import ./closet { Closet, GroupId }
import ./faults
import ./lease { HostId }
import ./playback { is_in_touch, outcome, play, play_script, stands_aside, try_several }
import ./samples { closet_named, three_hosts, without_waits }
import ./simulation { Simulation }

test "a group restarts where it last ran, even if that host can't be sure of it" {
  (script, seed) = ("10m crash nuc; 12h crash pi; 12h5m boot nuc", each(1, 2))
  expect outcome(play_script(closet_named("late"), script, "12h16m", seed), "photos")
    == "on mini, losing 0s"
  expect outcome(play_script(without_waits(closet_named("late")), script, "12h6m", seed), "photos")
    == "on mini, losing 0s"
}

test "a disk that the group left behind is passed over for a newer copy" {
  world = play_script(
    closet_named("two_copies"),
    "10m crash nuc; 12h crash mini; 12h5m boot nuc",
    "12h6m",
  )
  expect outcome(world, "photos").starts_with("on pi")
}

// It moves to b, which then loses its majority, and gets it back from a host that never backed it.
const unsure = "1m crash a; 20m crash c; 25m boot a"

fn kept_for(limits: Str) -> Closet {
  three_hosts(["s; on a; memory 1G; {limits}; copy b 0s ago every 2m; copy c 0s ago every 5m"])
}

test "a host that can't be sure of its disk is held to max-age and the wait" {
  patient = kept_for("max-age 1h; wait-for-disk 10m")
  expect outcome(play_script(patient, unsure, "30m20s"), "s") == "down"
  expect outcome(play_script(patient, unsure, "31m"), "s") == "on b, losing 0s"
  expect outcome(play_script(kept_for("max-age 4m"), unsure, "40m"), "s") == "down"
}

test "the host where a group last ran comes first if it's drained or has rebooted, but not before an order" {
  script = "{unsure}; {each("22m drain b", "22m boot b")}"
  expect outcome(play_script(kept_for("max-age 1h"), script, "26m"), "s") == "on b, losing 0s"

  patient = kept_for("max-age 1h; wait-for-disk 10m")
  expect outcome(play_script(patient, "{script}; 26m restore s a", "27m"), "s").starts_with("on a")
}

test "a left-behind disk still beats an older copy or a drained host's, and can be ordered" {
  (extra, host) = each(
    ("0s heal", "c"),
    ("0s stall-copies", "a"),
    ("10m drain c", "a"),
    ("25m5s restore s a", "a"),
  )
  world = play_script(kept_for("max-age 1h"), "1m crash a; 20m crash b; 25m boot a; {extra}", "26m")
  expect outcome(world, "s").starts_with("on {host}")
}

// A start that lacked the latest data, from `host`'s copies. `scenes` are the cluster a few
// heartbeats before that host asked for the votes, just before it did, and at the start.
data Takeover { id: GroupId, host: HostId, last_host: HostId, scenes: List<Simulation> }

// The takeovers of a random upheaval, but for those that began before its latest event was known.
fn random_takeovers(seed: Int) -> List<Takeover> {
  var rng = random.new(seed), sample = samples.lenient_closet(edit rng), found = List<Takeover>()
  if rng.chance(0.5) { samples.add_waits(edit sample, edit rng) }
  events = faults.random_upheaval(sample, edit rng)
  end = simulation.settled_after(sample, events[events.size - 1].at)
  world = play(sample, events, end, seed)

  heartbeat = sample.timing.longest(sample.timing.heartbeat)
  for id, runs in world.referee.runs {
    for index in 2..runs.size {
      (run, last_host) = (runs[index], runs[index - 1].host)
      times = [run.started - 6 * heartbeat, run.started - 2 * heartbeat, run.started]
      if times[0] < 0 or events.any(planned => times[0] <= planned.at <= run.started) { continue }
      if run.sources.all(source => source.age is none) { continue }
      scenes = times.map(time => simulation.run(sample, events, time, seed))
      if scenes[1].cluster.nodes[run.host].replicas[id].phase is not :idle { continue }
      found.push(Takeover { id, host: run.host, last_host, scenes })
    }
  }

  found
}

// All along, the other host was in touch, and lacked nothing but the votes and the end of a wait.
fn Takeover.could_go_to(self, other: HostId) -> Bool {
  other != @host and @scenes.all(scene => {
    found = scene.cluster.nodes[other].obstacle(scene.closet, @id, scene.reading(other))
    scene.machines[other].power is :on
      and is_in_touch(scene, @host, other)
      and is_in_touch(scene, other, @host)
      and found is none | some(:waiting(_))
  })
}

fn Takeover.is_steady(self, other: HostId) -> Bool {
  not @scenes.any(scene => stands_aside(scene, other, @id))
}

// At some point, the hosts that the new one was in touch with made a majority without the last one.
fn Takeover.could_do_without_last_host(self) -> Bool {
  @scenes.any(scene => {
    var reached = 1
    for other in 0..scene.machines.size {
      if other != @host and other != @last_host and is_in_touch(scene, @host, other) {
        reached += 1
      }
    }

    2 * reached > scene.machines.size
  })
}

// The group had left one of the disks behind, and all of the other host's are from later runs.
fn Takeover.had_older_disk_than(self, other: HostId) -> Bool {
  scene = @scenes[0]
  theirs = scene.referee.snapshots(@id, other, scene.now)
  scene.referee.snapshots(@id, @host, scene.now).any(used => {
    scene.referee.runs[@id][used.run].host == @host and theirs.all(kept => kept.run > used.run)
  })
}

// Another group that's down may have the better claim to the host's memory.
fn Takeover.has_room_to_spare(self, other: HostId) -> Bool {
  scene = @scenes[0]
  var needed = 0
  for id, group in scene.closet.groups {
    if scene.referee.runner(id) is none { needed += group.memory() }
  }

  needed <= scene.referee.free_memory(scene.closet, other)
}

fn try_upheaval(seed: Int) {
  for takeover in random_takeovers(seed) {
    for other, member in takeover.scenes[0].cluster.nodes {
      if not takeover.could_go_to(other) { continue }
      if other == takeover.last_host { expect takeover.could_do_without_last_host() }
      if not takeover.is_steady(other) { continue }
      expect other != takeover.last_host
      if member.is_drained or not takeover.has_room_to_spare(other) { continue }
      expect not takeover.had_older_disk_than(other)
    }
  }
}

test "no takeover passes over the host where its group last ran, or newer data for a left-behind disk" (
  seed: Int,
) {
  set_time_limit(120s)
  try_several(seed, 10, try_upheaval)
}

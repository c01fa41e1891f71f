// Which disk a group restarts from after several machines have failed, tried from end to end.
import random
import ./closet { GroupId }
import ./lease { HostId }
import ./simulation { Simulation }
import ./samples {
  is_in_touch, stands_aside, late_closet, outcome, play_until, third_closet, without_waits,
}

test "a group restarts where it last ran, even if that host can't be sure of it" {
  (script, seed) = ("10m crash nuc; 12h crash pi; 12h5m boot nuc", each(1, 2))
  expect outcome(play_until(late_closet(), script, "12h16m", seed), "photos")
    == "on mini, losing 0s"
  expect outcome(play_until(without_waits(late_closet()), script, "12h6m", seed), "photos")
    == "on mini, losing 0s"
}

test "a disk that the group left behind is passed over for a newer copy" {
  world = play_until(third_closet(), "10m crash nuc; 12h crash mini; 12h5m boot nuc", "12h6m")
  expect outcome(world, "photos").starts_with("on pi")
}

// A start that lacked the latest data, from `host`'s copies. `scenes` are the cluster a few
// heartbeats before that host asked for the votes, just before it did, and at the start.
data Takeover { id: GroupId, host: HostId, last_host: HostId, scenes: List<Simulation> }

// The takeovers of a random upheaval, but for those that began before its latest event was known.
fn random_takeovers(seed: Int) -> List<Takeover> {
  var rng = random.new(seed), sample = samples.lenient_closet(edit rng), found = List<Takeover>()
  if rng.chance(0.5) { samples.add_waits(edit sample, edit rng) }
  events = samples.random_upheaval(sample, edit rng)
  end = simulation.settled_after(sample, events[events.size - 1].at)
  world = simulation.run(sample, events, end, seed)
  expect world.referee.violations == []

  heartbeat = sample.timing.longest(sample.timing.heartbeat)
  for id, runs in world.referee.runs {
    for index in 2..runs.size {
      (run, last_host) = (runs[index], runs[index - 1].host)
      times = [run.started - 6 * heartbeat, run.started - 2 * heartbeat, run.started]
      if times[0] < 0 or events.any(planned => times[0] <= planned.at <= run.started) { continue }
      if run.sources.all(source => source.age is none) { continue }
      scenes = times.map(time => simulation.run(sample, events, time, seed))
      if scenes[1].cluster.nodes[run.host].replicas[id].phase is not :idle { continue }
      found.push(Takeover { id, host: run.host, last_host, scenes })
    }
  }

  found
}

// All along, the other host was in touch, and lacked nothing but the votes and the end of a wait.
fn Takeover.could_go_to(self, other: HostId) -> Bool {
  other != @host and @scenes.all(scene => {
    found = scene.cluster.nodes[other].obstacle(scene.closet, @id, scene.reading(other))
    scene.machines[other].power is :on
      and is_in_touch(scene, @host, other)
      and is_in_touch(scene, other, @host)
      and found is none | some(:waiting(_))
  })
}

fn Takeover.is_steady(self, other: HostId) -> Bool {
  not @scenes.any(scene => stands_aside(scene, other, @id))
}

// The group had left one of the disks behind, and all of the other host's are from later runs.
fn Takeover.had_older_disk_than(self, other: HostId) -> Bool {
  scene = @scenes[0]
  theirs = scene.referee.snapshots(@id, other, scene.now)
  scene.referee.snapshots(@id, @host, scene.now).any(used => {
    scene.referee.runs[@id][used.run].host == @host and theirs.all(kept => kept.run > used.run)
  })
}

fn try_upheaval(seed: Int) {
  for takeover in random_takeovers(seed) {
    for other, member in takeover.scenes[0].cluster.nodes {
      if not takeover.could_go_to(other) or not takeover.is_steady(other) { continue }
      expect other != takeover.last_host
      expect member.is_drained or not takeover.had_older_disk_than(other)
    }
  }
}

test "no takeover passes over the host where its group last ran, or newer data for a left-behind disk" (
  seed: Int,
) {
  set_time_limit(120s)
  var seeds = random.new(seed)
  for _ in 0..10 { try_upheaval(seeds.below(1_000_000_000)) }
}

// When a host stands aside, tried from end to end.
import random
import ./closet { DiskCopy }
import ./event { Action, Event }
import ./faults { random_fault }
import ./lease { HostId }
import ./playback { outcome, play, play_script, stands_aside, try_several }
import ./samples { closet_named, random_closet, with_voters, without_waits }
import ./units { second }

test "a host that stayed up keeps its services if the others flicker" {
  script = "5m crash mini; 10m crash pi; 10m30s boot pi; 10m35s crash pi; 11m boot mini"
  world = play_script(closet_named("home"), script, "11m30s", each(1..=4))
  for name in ["home-assistant", "photos", "cameras", "minecraft"] {
    expect outcome(world, name) == "on nuc, losing 0s"
  }
}

test "a host only stands aside for one that has a majority without it" {
  sample = with_voters(closet_named("late"), 1)
  relapse = "10m crash nuc; 10m30s boot nuc; 10m33s crash nuc; 11m boot nuc"
  (links, expected) =
    each(("0s heal", "on mini, losing 50m"), ("0s cut mini pi", "on nuc, losing 0s"))
  world = play_script(without_waits(sample), "{links}; {relapse}", "13m")
  expect outcome(world, "photos") == expected
}

test "a wait doesn't make a host hold back for a machine that nobody hears" {
  var sample = with_voters(closet_named("late"), 2)
  sample.hosts[2].memory = 8192
  if edit sample.groups[0].services[0].storage is some(storage) {
    storage.copies.push(DiskCopy { ..storage.copies[0], host: 2 })
  }

  script =
    "5m crash pi; 5m isolate mini; 10m crash voter0; 10m30s boot voter0; 10m35s crash voter0;"
      + "21m30s heal; 21m30s boot voter0"
  expect outcome(play_script(sample, script, "21m40s"), "photos") == "on nuc, losing 0s"
}

// One machine stays up. The others come and go, but too few at a time to be a majority without it.
// The last ones to come stay, and are a majority with it.
fn try_flickers(seed: Int) {
  var rng = random.new(seed), sample = samples.lenient_closet(edit rng)
  if rng.chance(0.5) { samples.add_waits(edit sample, edit rng) }
  (keeper, hosts, takeover) = (sample.groups[0].home, sample.hosts.size, sample.timing.takeover())
  var others = List.filled_by(hosts, host => HostId(host)).filter(host => host != keeper)
  var events = List<Event>(), at = 0
  for _ in 0..rng.between(2, 5) {
    scales = [sample.timing.lease, takeover, 3 * takeover + samples.longest_wait(sample)]
    at += rng.below(scales[rng.below(3)])
    events += others.map(host => Event { at, action: :crash(host) })
    at += rng.below(scales[rng.below(3)])
    rng.shuffle(edit others)
    events += others[..hosts / 2].map(host => Event { at, action: :boot(host) })
  }

  world = play(sample, events, at + takeover, seed)
  for id, group in sample.groups {
    if group.home != keeper { continue }
    expect world.referee.runs[id].all(run => run.host == keeper)
    expect world.referee.runner(id) == keeper
  }
}

test "a host that every majority needs keeps its groups, and soon restarts them, wait or no wait" (
  seed: Int,
) {
  try_flickers(seed)
}

// Standing aside may cost data, so one failure is never a reason, however long it lasts.
fn try_one_fault(seed: Int) {
  var rng = random.new(seed)
  sample = random_closet(edit rng)
  lost = sample.groups[0].home
  at = rng.below(30 * second)
  away = rng.below(2 * sample.timing.takeover())
  end = at + away + rng.below(2 * sample.timing.lease)
  world = play(sample, random_fault(sample, lost, edit rng).events(at, away), end, seed)
  for host in 0..sample.hosts.size { expect not stands_aside(world, host, 0) }
}

test "no machine stands aside after just one failure" (seed: Int) {
  try_several(seed, 5, try_one_fault)
}

// Rule 5: protected services come back when one machine fails, however it does. This is tried on
// random closets from end to end.
import random
import ./closet { Closet }
import ./event { Event }
import ./faults { Fault, random_fault, random_outage, random_outages }
import ./lease { HostId }
import ./obstacle
import ./plan { prepare_at_home }
import ./playback { longest_outage, play, try_several }
import ./protection { is_protected }
import ./samples { lenient_closet, longest_wait, random_closet, strict_closet }
import ./simulation { Simulation }
import ./units { second }

// The other machines' groups never stopped, and each protected group is running.
fn expect_recovery(world: Simulation, lost: HostId) {
  plans = prepare_at_home(world.closet)
  for id, group in world.closet.groups {
    runs = world.referee.runs[id]
    last = runs[runs.size - 1]
    if group.home != lost { expect last.started == 0 and last.ended is none }
    if is_protected(world.closet, plans, id) { expect last.ended is none }
  }
}

// Each protected group is running where the plan said.
fn expect_as_planned(world: Simulation, lost: HostId) {
  plans = prepare_at_home(world.closet)
  for id, place in plans[lost].places {
    if is_protected(world.closet, plans, id) {
      expect place is some(host) and world.referee.running_on(host).has(id)
    }
  }
}

// One machine fails, and stays away.
fn try_one_failure(seed: Int) {
  var rng = random.new(seed)
  sample = random_closet(edit rng)
  lost = rng.below(sample.hosts.size)
  at = rng.below(130 * second)
  events = Fault.draw(sample, lost, faults.silences, edit rng).for_good(at)
  world = play(sample, events, at + sample.timing.takeover(), seed)
  expect_recovery(world, lost)
  expect_as_planned(world, lost)
}

test "protected groups survive any one failure" (seed: Int) {
  try_several(seed, 5, try_one_failure)
}

test "a fast clock doesn't drop its prepared plan while a slow voter is still waiting" {
  try_one_failure(each(1370, 3225, 3851))
}

test "a group that has only just started has a fallback" { try_one_failure(2124) }

// A machine with no groups of its own is drained, before or during another's failure.
fn try_drained_survivor(seed: Int, has_waits: Bool) {
  var rng = random.new(seed), sample = random_closet(edit rng)
  if has_waits { samples.add_waits(edit sample, edit rng) }
  lost = sample.groups[0].home
  at = rng.below(130 * second)
  var events: List<Event> = [Event { at, action: :crash(lost) }]
  for host in 0..sample.hosts.size {
    if sample.groups.any(group => group.home == host) or rng.chance(0.3) { continue }
    events.push(Event { at: rng.below(at + sample.timing.lease / 2), action: :drain(host) })
  }

  world = play(sample, events, at + sample.timing.takeover() + longest_wait(sample), seed)
  expect_recovery(world, lost)
  nodes = world.cluster.nodes
  for id in 0..sample.groups.size {
    if not (world.referee.runner(id) is some(runner) and nodes[runner].is_drained) { continue }
    for host, member in nodes {
      expect host == lost
        or member.is_drained
        or obstacle.to_relying_on(sample, sample.groups[id], host) is not none
        or world.referee.free_memory(sample, host) < sample.groups[id].memory()
    }
  }
}

test "protected groups come back as soon with hosts drained, but not on those if others will do" (
  seed: Int,
) {
  has_waits = each(false, true)
  try_several(seed, 5, drawn => try_drained_survivor(drawn, has_waits))
}

test "a drained host isn't passed over for a copy that's about to be too old" {
  try_drained_survivor(each(73, 2720, 3302, 7104, 20032), has_waits: false)
  try_drained_survivor(each(6662, 14086), has_waits: true)
}

// One machine stops hearing the others, but they still hear it.
fn try_deafness(seed: Int) {
  var rng = random.new(seed)
  sample = random_closet(edit rng)
  lost = rng.below(sample.hosts.size)
  at = rng.below(130 * second)
  events = Fault(sample, lost, :deafness).for_good(at)
  world = play(sample, events, at + sample.timing.slowest_takeover(), seed)
  expect_recovery(world, lost)
  expect_as_planned(world, lost)
}

test "protected groups survive a machine that goes deaf" (seed: Int) {
  try_several(seed, 5, try_deafness)
}

test "a protected group's copy and its fallback outlast the wait for a deaf machine" {
  try_deafness(each(13, 59, 6343))
}

// One machine's links fail at once, each in neither direction, one or both.
fn try_bad_links(seed: Int) {
  var rng = random.new(seed)
  sample = random_closet(edit rng)
  lost = rng.below(sample.hosts.size)
  at = rng.below(130 * second)
  var events = List<Event>()
  for other in 0..sample.hosts.size {
    if rng.chance(0.4) { events.push(Event { at, action: :block(other, lost) }) }
    if rng.chance(0.4) { events.push(Event { at, action: :block(lost, other) }) }
  }

  expect_recovery(play(sample, events, at + sample.timing.slowest_takeover(), seed), lost)
}

test "protected groups survive a machine that loses any of its links" (seed: Int) {
  try_several(seed, 5, try_bad_links)
}

fn try_outage(seed: Int) {
  var rng = random.new(seed)
  sample = random_closet(edit rng)
  lost = rng.below(sample.hosts.size)
  at = rng.below(130 * second)
  events = random_outage(sample, lost, at, edit rng)
  end = events[events.size - 1].at + sample.timing.takeover()
  expect_recovery(play(sample, events, end, seed), lost)
}

test "protected groups survive a machine that fails and comes back at any moment" (seed: Int) {
  try_several(seed, 5, try_outage)
}

// An outage that moves nothing leaves the groups as protected as they were.
fn try_later_failure(seed: Int) {
  var rng = random.new(seed)
  sample = random_closet(edit rng)
  away = rng.below(sample.hosts.size)
  at = rng.below(130 * second)
  outage = random_outage(sample, away, at, edit rng)
  later = outage[outage.size - 1].at + sample.timing.takeover()
  settled = play(sample, outage, later, seed)
  for id, group in sample.groups {
    if not settled.referee.running_on(group.home).has(id) { return }
  }

  lost = rng.below(sample.hosts.size)
  events = outage + [Event { at: later, action: :crash(lost) }]
  world = play(sample, events, later + sample.timing.takeover(), seed)
  expect_as_planned(world, lost)
}

test "groups are still protected after an outage that moved nothing" (seed: Int) {
  try_several(seed, 5, try_later_failure)
}

fn try_relapses(seed: Int, stays_away: Bool) {
  var rng = random.new(seed)
  sample = lenient_closet(edit rng)
  lost = rng.below(sample.hosts.size)
  rounds = rng.between(2, 4)
  var events = random_outages(sample, lost, rounds, edit rng)
  if stays_away { events.pop() }
  end = events[events.size - 1].at + sample.timing.takeover()
  expect_recovery(play(sample, events, end, seed), lost)
}

test "protected groups survive a machine that keeps failing, if their copies last" (seed: Int) {
  try_relapses(seed, stays_away: each(true, false))
}

// A lenient closet, and a machine in it that runs a protected group.
fn protected_home(edit rng: random.Rng, has_waits: Bool) -> (Closet, HostId) {
  loop {
    var sample = lenient_closet(edit rng)
    if has_waits { samples.add_waits(edit sample, edit rng) }
    id = rng.below(sample.groups.size)
    home = sample.groups[id].home
    if is_protected(sample, prepare_at_home(sample), id) { return (sample, home) }
  }
}

// The other machines' groups never stopped, and no protected group was down for long. That may
// include this many of its waits, since a failure between asking and starting can cost a second.
fn expect_short_outages(world: Simulation, lost: HostId, waits: Int) {
  plans = prepare_at_home(world.closet)
  for id, group in world.closet.groups {
    if group.home != lost { expect longest_outage(world, id) == 0 }
    if is_protected(world.closet, plans, id) {
      timing = world.closet.timing
      expect longest_outage(world, id)
        <= 3 * timing.takeover() + waits * timing.longest_wait(group.wait())
    }
  }
}

// How long a machine is away, and then back. Some rhythms keep in step with its heartbeat, so that
// it answers the others and yet never gets to act.
fn random_rhythm(sample: Closet, edit rng: random.Rng) -> (Int, Int) {
  heartbeat = sample.timing.heartbeat
  scales = [heartbeat, 4 * heartbeat, sample.timing.lease, sample.timing.takeover()]
  away = rng.between(1, scales[rng.below(4)])
  back = rng.between(heartbeat / 10, scales[rng.below(3)])
  (away, if rng.chance(0.3) { (away + back).round_up(heartbeat) - away } else { back })
}

// One machine fails and returns without end. Its fault and its rhythm may change as it goes.
fn try_rhythm(seed: Int, waits: Int) {
  var rng = random.new(seed)
  (sample, lost) = protected_home(edit rng, has_waits: waits > 0)
  variety = [0.0, 0.2, 1.0][rng.below(3)]
  var events = List<Event>(), at = rng.below(130 * second)
  var fault = random_fault(sample, lost, edit rng), rhythm = random_rhythm(sample, edit rng)
  end = at + 6 * sample.timing.takeover() + 2 * longest_wait(sample)
  while at < end {
    (away, back) = rhythm
    events += fault.events(at, away)
    at += away + back
    if rng.chance(variety) { fault = random_fault(sample, lost, edit rng) }
    if rng.chance(variety) { rhythm = random_rhythm(sample, edit rng) }
  }

  // With one rhythm throughout, a machine that has asked in vain is soon heard from again.
  allowed = if variety == 0.0 { min(waits, 1) } else { waits }
  expect_short_outages(play(sample, events, end, seed), lost, allowed)
}

test "no rhythm of failures keeps a protected group down for three takeovers" (seed: Int) {
  try_several(seed, 5, drawn => try_rhythm(drawn, waits: 0))
}

// When one of the groups from `home` would first start after `since`.
fn next_start(sample: Closet, events: [Event], home: HostId, since: Int, seed: Int) -> Int? {
  world = play(sample, events, since + 2 * sample.timing.takeover() + longest_wait(sample), seed)
  start = world.log.first_where(entry => {
    entry.at > since and entry.happening is :started(_, id, _, _) and sample.groups[id].home == home
  })

  start?.at
}

// One machine returns just as the others are taking over, and fails just before each restart.
fn try_worst_moments(seed: Int, waits: Int) {
  var rng = random.new(seed)
  (sample, lost) = protected_home(edit rng, has_waits: waits > 0)
  heartbeat = sample.timing.heartbeat
  fault = random_fault(sample, lost, edit rng)
  var events = List<Event>(), at = rng.below(30 * second)
  for _ in 0..6 {
    takeover = next_start(sample, events + fault.for_good(at), lost, at, seed) else break
    away = max(takeover - at - rng.between(heartbeat, 6 * heartbeat), 0)
    events += fault.events(at, away)
    restart = next_start(sample, events, lost, at + away, seed) else break
    lead = if rng.chance(0.5) { 1 } else { rng.between(1, 3 * heartbeat) }
    at = max(restart - lead, at + away)
  }

  end = at + 4 * sample.timing.takeover() + 2 * longest_wait(sample)
  expect_short_outages(play(sample, events, end, seed), lost, waits)
}

test "failures at the worst moments don't keep a protected group down for longer" (seed: Int) {
  set_time_limit(120s)
  try_several(seed, 5, drawn => try_worst_moments(drawn, waits: 0))
}

// One machine returns with any of its links still broken, to ask just as its successor does.
fn try_partial_return(seed: Int, waits: Int) {
  var rng = random.new(seed)
  (sample, lost) = protected_home(edit rng, has_waits: waits > 0)
  failure = Event { at: rng.below(30 * second), action: :isolate(lost) }
  takeover =
    next_start(sample, [failure], lost, failure.at, seed) else panic("a protected group moves")
  at = takeover - rng.between(2 * sample.timing.heartbeat, 3 * sample.timing.heartbeat)
  var events: List<Event> = [failure, Event { at, action: :heal }]
  for other in 0..sample.hosts.size {
    if rng.chance(0.2) { events.push(Event { at, action: :block(other, lost) }) }
    if rng.chance(0.2) { events.push(Event { at, action: :block(lost, other) }) }
  }

  end = at + 3 * sample.timing.takeover() + 2 * longest_wait(sample)
  expect_short_outages(play(sample, events, end, seed), lost, waits)
}

test "protected groups survive a machine that returns with broken links" (seed: Int) {
  try_several(seed, 5, drawn => try_partial_return(drawn, waits: 0))
}

test "an unsteady machine only keeps a protected group down for longer by its wait, or two" (
  seed: Int,
) {
  set_time_limit(120s)
  try_rhythm(seed, waits: 2)
  try_worst_moments(seed, waits: 2)
  try_partial_return(seed, waits: 1)
}

test "a group that goes back to an unsteady host during its wait doesn't lose its room" {
  try_rhythm(each(448, 34056), waits: 1)
}

test "two hosts that have split the votes during a wait don't keep asking at once" {
  try_partial_return(each(13176, 23239), waits: 1)
}

// One machine fails up to four times, and may stay away until its disks are too old to be copies.
// A return just as a wait ends can split the votes, so the limit may grow by `waits` of them.
fn try_return(seed: Int, has_waits: Bool, waits: Int = 0) {
  var rng = random.new(seed), sample = strict_closet(edit rng)
  if has_waits { samples.add_waits(edit sample, edit rng) }
  lost = rng.below(sample.hosts.size)
  takeover = sample.timing.takeover()
  rounds = rng.between(1, 4)
  var events = random_outages(sample, lost, rounds, edit rng)
  last = events.size - 1
  if rng.chance(0.5) { events[last].at += 2 * takeover }
  end = events[last].at + takeover + waits * longest_wait(sample)
  world = play(sample, events, end, seed)
  expect_recovery(world, lost)
  for runs in world.referee.runs { expect runs[runs.size - 1].ended is none }
}

test "every group runs again once its machine is back, protected or not" (seed: Int) {
  has_waits = each(false, true)
  try_several(seed, 5, drawn => try_return(drawn, has_waits, waits: 1))
}

test "an unsteady host doesn't wait for a copy that's about to be too old" {
  try_return(each(336, 10758, 48509), has_waits: false)
  try_return(11995, has_waits: true)
  try_return(24281, has_waits: true, waits: 1)
}

// Storms, tried on random closets.
import ./playback { expect_lossless_moves, play }
import ./samples { lenient_closet, longest_wait, random_closet }

test "no storm breaks a rule" (seed: Int) {
  var rng = random.new(seed)
  expect report(random_closet(edit rng), 1, seed).text.starts_with("No rule was broken")
}

test "no storm breaks a rule or cuts a wait short" (seed: Int) {
  var rng = random.new(seed), sample = lenient_closet(edit rng)
  samples.add_waits(edit sample, edit rng)
  expect report(sample, 1, seed).text.starts_with("No rule was broken")
}

test "storms draw moves, drains and refills" {
  storms = List.filled_by(5, seed => random_events(samples.closet_named("home"), seed))
  actions = storms.flat_map(events => events.map(planned => planned.action))
  expect actions.any(action => action is :move(_, _, _))
  expect actions.any(action => action is :drain(_)) and actions.any(action => action is :refill(_))
}

fn try_moves_in_a_storm(seed: Int, has_waits: Bool = false) {
  var rng = random.new(seed), sample = lenient_closet(edit rng)
  if has_waits { samples.add_waits(edit sample, edit rng) }
  events = random_events(sample, seed)
  end = simulation.settled_after(sample, events[events.size - 1].at)
  world = play(sample, events, end, seed)
  expect_lossless_moves(world)
}

test "in a storm, a move only loses data if the machine with the latest data fails" (seed: Int) {
  try_moves_in_a_storm(seed, has_waits: each(false, true))
}

test "a host that never heard that its move finished doesn't take the group during the next" {
  try_moves_in_a_storm(27561)
}

// After a storm, every machine is back. A group may have lost its room, but not just its votes.
fn try_calm(seed: Int, has_orders: Bool = false, has_waits: Bool = false) {
  var rng = random.new(seed), sample = lenient_closet(edit rng)
  if has_waits { samples.add_waits(edit sample, edit rng) }
  var events = if has_orders { random_events(sample, seed) } else { random_faults(sample, seed) }
  at = events[events.size - 1].at + second
  events.push(Event { at, action: :heal })
  for host in 0..sample.hosts.size { events.push(Event { at, action: :boot(host) }) }
  end = at + 10 * sample.timing.takeover() + longest_wait(sample)
  world = play(sample, events, end, seed)
  for id in 0..sample.groups.size {
    if world.referee.runner(id) is not none { continue }
    for host, member in world.cluster.nodes {
      expect member.obstacle(sample, id, world.reading(host)) is some(found)
        and found is not :waiting(_)
    }
  }
}

test "after a storm, every group runs that some machine could run" (seed: Int) {
  try_calm(seed, has_orders: each(true, false))
}

test "after a storm and a wait, every group runs that some machine could run" (seed: Int) {
  try_calm(seed, has_orders: true, has_waits: true)
}

test "no room is kept for good, just because a host has more latest disks than memory" {
  try_calm(each(13078, 15283), has_orders: true, has_waits: true)
}

test "two hosts that both stand aside don't split the votes for good" {
  try_calm(each(13010, 15389))
}

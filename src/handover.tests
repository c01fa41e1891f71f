// Moves, tried on random closets from end to end.
import random
import ./closet { Closet }
import ./event { Action, Event }
import ./samples { longest_outage, random_closet }
import ./simulation { Simulation }
import ./units { day, minute, second }

// An order that's accepted, to move group 0 away from its home.
data Trial { sample: Closet, from: HostId, to: HostId, at: Int, seed: Int }

// Every disk has this max-age. Some copies are older than that, and are never refreshed.
fn Trial.draw(max_age: units.Milliseconds, edit rng: random.Rng) -> Trial {
  loop {
    var sample = random_closet(edit rng)
    for edit group in sample.groups {
      for edit service in group.services {
        edit storage = service.storage else continue
        storage.max_age = max_age
        for edit kept in storage.copies {
          if rng.chance(0.2) {
            kept = closet.DiskCopy { host: kept.host, age: 2 * day, interval: none }
          }
        }
      }
    }

    to = rng.below(sample.hosts.size)
    at = rng.below(20 * second)
    trial = Trial { sample, from: sample.groups[0].home, to, at, seed: rng.below(1_000_000) }
    if trial.play([], at).referee.moves[0] is not none { return trial }
  }
}

fn Trial.order(self, to: HostId) -> Action { :move(0, to, @sample.groups[0].services[0].name) }

fn Trial.play(self, events: [Event], end: Int) -> Simulation {
  world = simulation.run(@sample, events + [Event { at: @at, action: @order(@to) }], end, @seed)
  expect world.referee.violations == []
  world
}

fn expect_nothing_lost(world: Simulation) {
  for run in world.referee.runs[0] { expect run.sources.all(source => source.lost == 0) }
}

fn expect_finished(world: Simulation, to: HostId) {
  expect world.referee.runner(0) == to and world.referee.moves[0] is none
  expect not world.log.any(entry => entry.happening is :no_longer_moving(_, _))
  expect_nothing_lost(world)
}

fn try_several(seed: Int, attempt: fn(Int)) {
  var seeds = random.new(seed)
  for _ in 0..3 { attempt(seeds.below(1_000_000_000)) }
}

// The group moves away, and is sent back as soon as it has started.
fn try_round_trip(seed: Int) {
  var rng = random.new(seed)
  trial = Trial.draw(0, edit rng)
  limit = 3 * trial.sample.timing.takeover()
  away = trial.play([], trial.at + limit)
  expect_finished(away, trial.to)

  back = Event { at: away.referee.runs[0][2].started + 1, action: trial.order(trial.from) }
  world = trial.play([back], back.at + limit)
  expect_finished(world, trial.from)
  for id in 1..trial.sample.groups.size { expect longest_outage(world, id) == 0 }
}

test "a healthy move always finishes, whatever the settings and the max-age" (seed: Int) {
  try_several(seed, try_round_trip)
}

fn try_default_settings(seed: Int) {
  var rng = random.new(seed), trial = Trial.draw(0, edit rng)
  trial.sample.timing = Timing {}
  for edit host in trial.sample.hosts { host.clock_error = 1000 * rng.between(-1, 1) }
  reboots = List.filled(rng.below(2), Event { at: trial.at, action: :boot(trial.to) })
  world = trial.play(reboots, trial.at + minute)
  expect_finished(world, trial.to)
  expect world.referee.downtime(0, world.now) <= 15 * second
}

test "by default a move takes a minute and 15s of downtime at most, even to a host that has just booted" (
  seed: Int,
) {
  try_several(seed, try_default_settings)
}

fn try_dead_link(seed: Int) {
  var rng = random.new(seed)
  trial = Trial.draw(day, edit rng)
  links: List<Action> = [:block(trial.from, trial.to), :block(trial.to, trial.from)]
  fault = Event { at: trial.at, action: links[rng.below(2)] }
  ends_at = trial.at + 3 * trial.sample.timing.takeover()
  world = trial.play([fault, Event { at: ends_at, action: :heal }], 2 * ends_at)
  expect longest_outage(world, 0) == 0
  endings = world.log.filter(entry => entry.happening is :no_longer_moving(_, _))
  expect endings.map(entry => entry.at) == [ends_at]
}

test "a link that's already dead costs no downtime, and the move ends for good" (seed: Int) {
  try_several(seed, try_dead_link)
}

// Moves, tried on random closets from end to end.
import random
import ./closet { Closet }
import ./event { Action, Event }
import ./faults { Fault }
import ./playback { expect_lossless_moves, longest_outage, try_several }
import ./samples { random_closet }
import ./simulation { Simulation }
import ./units { day, minute, second }

const lenient = 7 * day  // a max-age that every copy meets, even by the slowest clock

// An order that's accepted, to move group 0 away from its home.
data Trial { sample: Closet, from: HostId, to: HostId, at: Int, seed: Int }

// Every disk has this max-age. Some copies are older than that, and are never refreshed.
fn Trial.draw(max_age: units.Milliseconds, edit rng: random.Rng) -> Trial {
  loop {
    var sample = random_closet(edit rng)
    for edit group in sample.groups {
      for edit service in group.services {
        edit storage = service.storage else continue
        storage.max_age = max_age
        for edit kept in storage.copies {
          if rng.chance(0.2) {
            kept = closet.DiskCopy { host: kept.host, age: 2 * day, interval: none }
          }
        }
      }
    }

    to = rng.below(sample.hosts.size)
    at = rng.below(20 * second)
    trial = Trial { sample, from: sample.groups[0].home, to, at, seed: rng.below(1_000_000) }
    if trial.play([], at).referee.moves[0] is not none { return trial }
  }
}

// Gives the moving group a wait, if it has a disk.
fn Trial.add_wait(edit self, edit rng: random.Rng) {
  wait = rng.between(1, 4 * @sample.timing.takeover())
  for edit service in @sample.groups[0].services {
    if edit service.storage is some(storage) { storage.wait = wait }
  }
}

fn Trial.order(self, to: HostId) -> Action { :move(0, to, @sample.groups[0].services[0].name) }

fn Trial.play(self, events: [Event], end: Int) -> Simulation {
  playback.play(@sample, events + [Event { at: @at, action: @order(@to) }], end, @seed)
}

fn expect_nothing_lost(world: Simulation) {
  for run in world.referee.runs[0] { expect run.sources.all(source => source.lost == 0) }
}

fn expect_finished(world: Simulation, to: HostId) {
  expect world.referee.runner(0) == to and world.referee.moves[0] is none
  expect not world.log.any(entry => entry.happening is :no_longer_moving(_, _))
  expect_nothing_lost(world)
}

// The group moves away, and is sent back as soon as it has started.
fn try_round_trip(seed: Int) {
  var rng = random.new(seed)
  trial = Trial.draw(0, edit rng)
  limit = 3 * trial.sample.timing.takeover()
  away = trial.play([], trial.at + limit)
  expect_finished(away, trial.to)

  back = Event { at: away.referee.runs[0][2].started + 1, action: trial.order(trial.from) }
  world = trial.play([back], back.at + limit)
  expect_finished(world, trial.from)
  for id in 1..trial.sample.groups.size { expect longest_outage(world, id) == 0 }
}

test "a healthy move always finishes, whatever the settings and the max-age" (seed: Int) {
  try_several(seed, 3, try_round_trip)
}

fn try_default_settings(seed: Int) {
  var rng = random.new(seed), trial = Trial.draw(0, edit rng)
  trial.sample.timing = Timing {}
  for edit host in trial.sample.hosts { host.clock_error = 1000 * rng.between(-1, 1) }
  reboots = List.filled(rng.below(2), Event { at: trial.at, action: :boot(trial.to) })
  world = trial.play(reboots, trial.at + minute)
  expect_finished(world, trial.to)
  expect world.referee.downtime(0, world.now) <= 15 * second
}

test "by default a move takes a minute and 15s of downtime at most, even to a host that has just booted" (
  seed: Int,
) {
  try_several(seed, 3, try_default_settings)
}

fn try_dead_link(seed: Int) {
  var rng = random.new(seed)
  trial = Trial.draw(day, edit rng)
  links: List<Action> = [:block(trial.from, trial.to), :block(trial.to, trial.from)]
  fault = Event { at: trial.at, action: links[rng.below(2)] }
  ends_at = trial.at + 3 * trial.sample.timing.takeover()
  world = trial.play([fault, Event { at: ends_at, action: :heal }], 2 * ends_at)
  expect longest_outage(world, 0) == 0
  endings = world.log.filter(entry => entry.happening is :no_longer_moving(_, _))
  expect endings.map(entry => entry.at) == [ends_at]
}

test "a link that's already dead costs no downtime, and the move ends for good" (seed: Int) {
  try_several(seed, 3, try_dead_link)
}

// A moment of the healthy move. Half are in its last heartbeats, when the votes change sides.
fn Trial.midway(self, edit rng: random.Rng) -> Int {
  timing = @sample.timing
  start = @play([], @at + 2 * timing.takeover()).referee.runs[0][2].started
  rng.between(if rng.chance(0.5) { @at + 1 } else { start - 4 * timing.heartbeat }, start - 1)
}

// The new host, its link to the old one or the copying fails, and may recover.
fn Trial.random_failure(self, edit rng: random.Rng) -> List<Event> {
  fault = faults.random_move_fault(@sample, @from, @to, edit rng)
  scale = @sample.timing.takeover() / [1, 8][rng.below(2)]
  var events = List<Event>(), at = @midway(edit rng)
  for _ in 0..[1, 1, 12][rng.below(3)] {
    away = rng.below(scale)
    events += fault.events(at, away)
    at += away + rng.below(scale / 2)
  }

  if rng.chance(0.5) { events.pop() }
  events
}

// With five hosts, one may be out of the old host's reach, and so think the group is lost.
fn Trial.random_blind_spot(self, edit rng: random.Rng) -> List<Event> {
  other = rng.below(@sample.hosts.size)
  if @sample.hosts.size < 5 or other == @from or other == @to { return [] }
  [Event { at: 0, action: :cut(@from, other) }]
}

fn try_failure_midway(seed: Int, has_wait: Bool) {
  var rng = random.new(seed), trial = Trial.draw(lenient, edit rng)
  if has_wait { trial.add_wait(edit rng) }
  wait = samples.longest_wait(trial.sample)
  takeover = trial.sample.timing.takeover()
  events = trial.random_failure(edit rng) + trial.random_blind_spot(edit rng)
  runs = trial.play(events, trial.at + 6 * takeover + wait).referee.runs[0]
  stop = runs[1].ended else return
  expect runs.get(2) is some(next) and next.started - stop <= 3 * takeover + wait
  expect runs[2].sources.all(source => source.age is none)
  expect runs[2].host == trial.from
    or (runs[2].host == trial.to and runs[2].started < trial.at + 3 * takeover)
}

test "a move loses nothing, and is soon over, if the new host, the link or copying fails" (
  seed: Int,
) {
  try_several(seed, 3, drawn => try_failure_midway(drawn, has_wait: false))
}

test "a host that has lost touch with the old one doesn't take a moving group over" {
  try_failure_midway(each(89, 144, 146, 207, 797), has_wait: false)
}

test "a failed move loses nothing with a wait either, and takes longer by no more than that" (
  seed: Int,
) {
  try_several(seed, 3, drawn => try_failure_midway(drawn, has_wait: true))
}

test "a failed move's group stays reserved for its old host through a wait" {
  try_failure_midway(each(36, 94, 702, 3520), has_wait: true)
}

fn try_move_with_wait(seed: Int) {
  var rng = random.new(seed), trial = Trial.draw(lenient, edit rng)
  end = trial.at + 3 * trial.sample.timing.takeover()
  hasty = trial.play([], end)
  trial.add_wait(edit rng)
  expect trial.play([], end).log == hasty.log
}

test "a wait makes no difference to a healthy move" (seed: Int) { try_move_with_wait(seed) }

fn try_bad_network(seed: Int) {
  var rng = random.new(seed), trial = Trial.draw(lenient, edit rng)
  trial.sample.timing.lease = 10 * trial.sample.timing.heartbeat
  timing = trial.sample.timing
  actions: List<Action> = [:lose(rng.between(10, 50)), :delay(rng.below(timing.lease / 2))]
  fault = Event { at: trial.midway(edit rng), action: actions[rng.below(2)] }
  for entry in trial.play([fault], trial.at + 5 * timing.takeover()).log {
    // On such a network, the old host may come to fail too.
    if entry.happening is :lost_touch(host, _) and host == trial.from { return }
    if entry.happening is :started(_, 0, _, sources) {
      expect sources.all(source => source.lost == 0)
      return
    }
  }
}

test "a move loses nothing on a network that's slow or loses messages" (seed: Int) {
  try_several(seed, 3, try_bad_network)
}

// The old host may be unable to tell that its disk is the latest, and then max-age may stop it.
fn try_short_max_age(seed: Int) {
  var rng = random.new(seed)
  max_age = rng.below(5 * minute)
  trial = Trial.draw(max_age, edit rng)
  end = trial.at + 8 * trial.sample.timing.takeover()
  runs = trial.play(trial.random_failure(edit rng), end).referee.runs[0]
  if runs.get(2) is some(next) { expect next.sources.all(source => source.lost == 0) }
}

test "a failed move neither loses data nor excuses an old copy, however short the max-age" (
  seed: Int,
) {
  try_several(seed, 3, try_short_max_age)
}

// One machine keeps failing and returning, from some moment of the move on.
fn Trial.random_rhythm(self, host: HostId, end: Int, edit rng: random.Rng) -> List<Event> {
  fault = Fault.draw(@sample, host, faults.silences_reordered, edit rng)
  timing = @sample.timing
  scales = [timing.heartbeat, 4 * timing.heartbeat, timing.lease, timing.takeover(), end]
  away = rng.between(1, scales[rng.below(5)])
  back = rng.between(timing.heartbeat / 10, scales[rng.below(3)])
  var events = List<Event>(), at = @midway(edit rng)
  while at < end {
    events += fault.events(at, away)
    at += away + back
  }

  events
}

// The group is alone, so the move's other host always has the room and the copies for it.
fn try_unsteady_machine(seed: Int, has_wait: Bool) {
  var rng = random.new(seed), trial = Trial.draw(lenient, edit rng)
  trial.sample.groups.truncate(1)
  if has_wait { trial.add_wait(edit rng) }
  (takeover, wait) = (trial.sample.timing.takeover(), samples.longest_wait(trial.sample))
  host = if rng.chance(0.5) { trial.from } else { rng.below(trial.sample.hosts.size) }
  end = trial.at + 6 * takeover + 2 * wait
  world = trial.play(trial.random_rhythm(host, end, edit rng), end)
  expect longest_outage(world, 0) <= 3 * takeover + 2 * wait
  if host != trial.from and host != trial.to { expect_nothing_lost(world) }
}

test "however one machine keeps failing during a move, the group is soon running again" (
  seed: Int,
) {
  has_wait = each(false, true)
  try_several(seed, 3, drawn => try_unsteady_machine(drawn, has_wait))
}

test "a new host that keeps freezing doesn't keep the old one waiting" {
  try_unsteady_machine(31589, has_wait: false)
}

test "a new host that keeps rebooting doesn't prolong the old one's wait" {
  try_unsteady_machine(8061, has_wait: true)
}

// Moves follow one another closely, while links and machines fail.
fn try_chain(seed: Int, has_wait: Bool) {
  var rng = random.new(seed), trial = Trial.draw(lenient, edit rng), events = List<Event>()
  trial.sample.groups.truncate(1)
  if has_wait { trial.add_wait(edit rng) }
  (hosts, takeover) = (trial.sample.hosts.size, trial.sample.timing.takeover())
  end = trial.at + 5 * takeover
  for _ in 0..30 {
    events.push(Event { at: rng.between(trial.at + 1, end), action: trial.order(rng.below(hosts)) })
  }

  for _ in 0..rng.between(1, 6) {
    (one, other) = (rng.below(hosts), rng.below(hosts))
    actions: List<Action> = [
      :cut(one, other),
      :block(one, other),
      :boot(one),
      :crash(one),
      :freeze(one),
      :lose(20),
      :heal,
    ]
    events.push(Event { at: rng.below(end), action: actions[rng.below(actions.size)] })
  }

  expect_lossless_moves(trial.play(events, end + 2 * takeover + samples.longest_wait(trial.sample)))
}

test "moves that follow one another lose nothing, unless the machine with the latest data fails" (
  seed: Int,
) {
  has_wait = each(false, true)
  try_several(seed, 3, drawn => try_chain(drawn, has_wait))
}

test "a former host that has just booted doesn't end a failed move's wait" {
  try_chain(31897, has_wait: true)
}

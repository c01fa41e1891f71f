import random
import ./samples { random_closet, three_hosts }
import ./simulation
import ./storm
import ./units { hour, minute }

fn sample() -> Closet {
  three_hosts([
    "s; on a; memory 3G; max-age 1h; copy b 5m ago; copy c 9m ago",
    "t; on c; memory 3G; needs radio; stateless",
  ])
}

// Starts s, and returns its copy's age and what it lost, in minutes.
fn Referee.start_at(edit self, host: HostId, minutes: Int) -> (Int?, Int) {
  source = @start(sample(), 0, host, :young_copies, minutes * minute)[0]
  (source.age.map(age => age / minute), source.lost / minute)
}

test "a loss is measured along the history that each copy came from" {
  var record = Referee(sample())
  expect record.start_at(0, 0) == (none, 0)
  record.store(0, 0, 2, record.snapshot(0, 0, 8 * minute))
  record.end(0, 0, 10 * minute)
  expect record.start_at(1, 11) == (16, 15)

  // The copy on c has all that b started from, so only b's own two minutes are lost.
  record.end(0, 1, 13 * minute)
  expect record.start_at(2, 14) == (6, 2)
  record.end(0, 2, 15 * minute)
  expect record.start_at(2, 500) == (none, 0)
  expect record.violations.is_empty()

  // In the end, only the last two minutes on a and the two on b are missing.
  expect record.data_lost(0, 0, 10 * hour) == 4 * minute
  expect record.downtime(0, 10 * hour) == 487 * minute
}

test "each broken rule is noticed" {
  var record = Referee(sample())
  _ = record.start_at(0, 0)
  _ = record.start_at(1, 56)
  _ = record.start(sample(), 1, 1, :young_copies, hour)
  _ = record.start(sample(), 0, 2, :latest_disks, hour)
  expect record.violations == [
    "at 56m, s started on b while it was running on a",
    "at 56m, s started on b from a copy of s that was 1h1m old",
    "at 1h, t started on b without enough memory",
    "at 1h, t started on b without its radio",
    "at 1h, s started on c while it was running on a",
    "at 1h, s started on c while it was running on b",
    "at 1h, s started on c from a disk of s that it wrongly took for the latest",
  ]
}

test "a host's own disk is only a copy once the group has run elsewhere" {
  var record = Referee(sample())
  _ = record.start_at(1, 1)
  record.end(0, 1, 2 * hour)
  expect record.start_at(0, 121) == (121, 119)
  expect record.violations == ["at 2h1m, s started on a from a copy of s that was 2h1m old"]
}

test "a rule that's broken by a millisecond or a megabyte is noticed" {
  over = each(0, 1)
  tight = three_hosts([
    "s; on a; memory 3G; max-age 1h; copy b 0s ago",
    "t; on c; memory {1024 + over}M; stateless",
  ])
  var record = Referee(tight)
  for id in 0..2 { _ = record.start(tight, id, 1, :young_copies, hour + over) }
  expect record.violations.size == 2 * over
}

test "a wait that's cut short by a millisecond is noticed, unless there's an order or no loss" {
  (host, basis, early, is_broken) = each<(HostId, Basis, Int, Bool)>(
    (1, :young_copies, 0, false),
    (1, :young_copies, 1, true),
    (1, :owners_order, 1, false),
    (0, :latest_disks, 1, false),
  )
  patient = three_hosts(["s; on a; memory 1G; max-age 1h; wait-for-disk 10m; copy b 0s ago"])
  var record = Referee(patient)
  _ = record.start(patient, 0, 0, :latest_disks, 0)
  record.end(0, 0, minute)
  _ = record.start(patient, 0, host, basis, 11 * minute - early)
  expect record.violations.is_empty() != is_broken
}

test "the last host's disk isn't the latest once a copy has overwritten it" {
  var record = Referee(sample())
  _ = record.start_at(0, 0)
  stale = record.snapshot(0, 0, minute)
  record.end(0, 0, hour)
  record.store(0, 0, 0, stale)
  _ = record.start(sample(), 0, 0, :latest_disks, hour)
  expect record.violations
    == ["at 1h, s started on a from a disk of s that it wrongly took for the latest"]
}

test "a last copy is only the latest disk if it was made after the stop, and while its move lasts" {
  (is_after_stop, is_moving) = (each(true, false), each(true, false))
  var record = Referee(sample())
  _ = record.start_at(0, 0)
  record.begin_move(0, 1, 9 * hour)
  early = record.snapshots(0, 0, minute - 1)
  record.end(0, 0, minute)
  record.store(0, 0, 1, if is_after_stop { record.snapshots(0, 0, hour)[0] } else { early[0] })
  record.note_last_copy(0, 1)
  if not is_moving { _ = record.end_move(0) }
  sources = record.start(sample(), 0, 1, each<Basis>(:last_copy, :young_copies), 2 * hour)
  expect sources[0].is_last_copy == (is_after_stop and is_moving)
  expect record.violations.is_empty() == (is_after_stop and is_moving)
}

// Rule 2 rests on this. A start would only show a wrong date if the disk were close to its limit.
test "no node ever takes a disk for younger than it truly is" (seed: Int) {
  var rng = random.new(seed)
  drawn = random_closet(edit rng)
  events = storm.random_events(drawn, seed)
  end = rng.between(0, events[events.size - 1].at)
  world = simulation.run(drawn, events, end, seed)
  for host, member in world.cluster.nodes {
    for id, replica in member.replicas {
      is_in_use = world.referee.running_on(host).has(id)
      for index, disks in world.referee.disks[id] {
        volume = replica.volumes[index]
        expect volume.max_age == disks.max_age
        expect (volume.as_of is none) == (disks.by_host[host] is none)
        (some(then), some(snapshot)) = (volume.as_of, disks.by_host[host]) else continue
        true_age = if is_in_use { 0 } else { end - snapshot.at }
        expect true_age <= drawn.timing.longest(world.reading(host) - then)
      }
    }
  }
}

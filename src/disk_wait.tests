// Waits, tried from end to end.
import random
import ./closet { Closet, GroupId }
import ./event { Event }
import ./faults { Fault }
import ./plan { prepare_at_home }
import ./playback { events_of, longest_outage, play, play_script, restarts }
import ./protection { is_protected }
import ./referee { Run }
import ./run_report
import ./samples { add_waits, closet_of, longest_wait, random_closet, three_hosts, without_waits }
import ./simulation { Simulation }
import ./units { minute, second }

// Where the first group restarted in the first 40 minutes, when and on what basis.
fn timed_restarts(sample: Closet, script: Str) -> Text {
  restarts(play_script(sample, script, "40m"), with_minutes: true)
}

const patient = "s; on a; memory 3G; max-age 1d; wait-for-disk 10m;"
  + "copy b 0s ago every 2m; copy c 0s ago every 5m"

test "a host that boots in the middle of a wait counts from its boot" {
  sample = three_hosts([patient])
  expect timed_restarts(sample, "1m crash a; 5m boot b") == "b 15m young_copies"
  expect timed_restarts(sample, "1m crash a; 5m boot c") == "b 11m young_copies"
  expect timed_restarts(sample, "1m crash a; 1m crash b; 1m crash c; 20m boot c; 25m boot b")
    == "b 35m young_copies"
}

test "a host that's waiting keeps the group through a failure, unless it keeps failing" {
  sample = three_hosts([patient])
  expect timed_restarts(sample, "1m crash a; 5m freeze b; 6m thaw b") == "b 11m young_copies"
  expect timed_restarts(sample, "1m crash a; 5m boot b; 13m boot b") == "c 13m young_copies"
}

test "a host that boots late doesn't take a group from the one that's waiting for it" {
  sample = closet_of(
    "host a; memory 4G; host b; memory 4G; host c; memory 4G; host d; memory 1G;"
      + "host e; memory 1G; service {patient}"
  )
  script = "1m crash a; 1m crash b; 1m boot c; 1m boot d; 1m boot e; 5m boot b"
  expect timed_restarts(sample, script) == "c 11m young_copies"
}

test "the wait counts from the group's last run, even one that the host never heard of" {
  sample = three_hosts([patient])
  expect timed_restarts(sample, "0s cut a b; 5m crash a") == "b 15m young_copies"
  expect timed_restarts(sample, "1m crash a; 2m isolate b; 5m boot a; 8m crash a; 9m heal")
    == "a 5m latest_disks, b 18m young_copies"
}

test "an order skips the wait on any host, even if the old one keeps returning" {
  sample = three_hosts([patient])
  expect timed_restarts(sample, "1m crash a; 3m restore s b") == "b 3m owners_order"
  expect timed_restarts(sample, "1m crash a; 3m restore s c") == "c 3m owners_order"
  expect timed_restarts(sample, "1m crash a; 1m1s restore s c") == "c 1m owners_order"

  returns = List.filled_by(30, round => "{80 + 10 * round}s boot a; {83 + 10 * round}s crash a")
  expect timed_restarts(sample, "1m crash a; 3m restore s c; {returns.join(";")}")
    == "c 3m owners_order"
}

test "an order doesn't take the room of another group that's waiting" {
  sample = three_hosts([
    "s; on a; memory 3G; max-age 1d; wait-for-disk 10m; copy b 0s ago every 2m; copy c 0s ago",
    "t; on a; memory 1G; max-age 1d; wait-for-disk 10m; copy c 0s ago every 2m",
    "u; on c; memory 1G; stateless",
  ])
  expect timed_restarts(sample, "1m crash a; 3m restore s c") == "b 11m young_copies"
}

test "a host that stands aside takes its group back while the others are waiting" {
  sample = three_hosts([patient])
  relapse = "1m crash a; 2m boot a; 2m2s crash a"
  expect timed_restarts(sample, "{relapse}; 5m boot a") == "a 5m latest_disks"
  expect timed_restarts(
    sample,
    "{relapse}; 3m crash b; 3m crash c; 20m boot b; 20m boot c; 25m boot a",
  ) == "a 25m latest_disks"
}

test "a request for votes counts as a run, until its host says that nothing came of it" {
  sample = three_hosts([patient])
  start = play_script(sample, "1m crash a; 5m boot a", "6m").referee.runs[0][2].started / second
  in_vain = "1m crash a; 5m boot a; {start - 1}s crash a"
  expect timed_restarts(sample, in_vain) == "b 15m young_copies"
  expect timed_restarts(sample, "{in_vain}; 7m boot a; 7m2s crash a") == "b 11m young_copies"

  // To the others, this looks just like the first.
  expect timed_restarts(sample, "1m crash a; 5m boot a; {start - 1}s isolate a")
    == "a 5m latest_disks, b 15m young_copies"
}

test "a host that keeps returning and asking in vain only costs one wait" {
  (period, back) = (each(7, 17, 60), each(2, 3, 4, 5))
  returns = List.filled_by(20 * 60 / period, round => {
    at = 60 + (round + 1) * period
    "{at - back}s boot a; {at}s crash a"
  })

  world = play_script(three_hosts([patient]), "1m crash a; {returns.join(";")}", "20m")
  expect longest_outage(world, 0) <= 10 * minute + 3 * world.closet.timing.takeover()
}

// The group moves from a to c, and then `script` begins this many seconds after its start there.
fn around_a_move(seconds: Int, action: Str, script: Str) -> Text {
  sample = three_hosts([patient])
  start = play_script(sample, "1m move s c", "2m").referee.runs[0][2].started / second
  timed_restarts(sample, "1m move s c; {start + seconds}s {action}; {script}")
}

test "a failed move's old host waits if the group may have run elsewhere, and holds nobody up" {
  expect around_a_move(-20, "crash c", "0s heal") == "a 1m latest_disks"
  expect around_a_move(-1, "crash c", "0s heal") == "a 12m young_copies"
  expect around_a_move(-1, "crash c", "5m boot c") == "a 5m latest_disks"
  expect around_a_move(-1, "crash c", "5m restore s b") == "b 5m owners_order"
  expect around_a_move(-1, "crash c", "5m restore s a") == "a 5m owners_order"

  unheard = around_a_move(-1, "isolate c", each("5m heal", "5m heal; 5m cut a c"))
  expect unheard == "c 1m last_copy, c 5m latest_disks"
}

test "a last copy that has to wait still comes before older copies" {
  expect around_a_move(-4, "crash a", "0s heal") == "c 11m young_copies"
  expect around_a_move(-4, "crash a", "5m boot a") == "a 5m latest_disks"
}

// Host b has room for s or for u, and u doesn't wait.
fn rivals(copy_of_s: Str) -> Closet {
  three_hosts([
    "s; on a; memory 3G; max-age 1h; wait-for-disk 10m; copy b {copy_of_s}",
    "u; on a; memory 1G; max-age 1d; copy b 0s ago",
    "t; on b; memory 1G; stateless",
  ])
}

test "a waiting group keeps its room, and the report says who lacks it" {
  sample = rivals(each("0s ago every 5m", "0s ago"))
  report = run_report.report(play_script(sample, "1m crash a", "5m"))
  expect report.contains("s is down\n  a is off\n  b is waiting for the latest disk")
  expect report.contains("u is down\n  a is off\n  b has only 0M left, of 1G needed")
  expect timed_restarts(sample, "1m crash a") == "b 11m young_copies"
}

test "a group that goes back to an unsteady host keeps its room from one that's leaving" {
  sample = closet_of(
    "host a; memory 2G; host b; memory 1G; host c; memory 1G;"
      + "service s; on a; memory 1G; max-age 1d; wait-for-disk 10m; copy b 0s ago every 5m;"
      + "service u; on a; memory 1G; max-age 1d; copy b 0s ago; copy c 0s ago"
  )
  relapses = "60s crash a; 80s boot a; 84s crash a; {each(93..=110)}s boot a"
  expect play_script(sample, "{relapses}; 5m crash a", "17m").referee.runner(0) == 1
}

test "a move is refused the room that a waiting group is keeping" {
  sample = three_hosts([
    "s; on a; memory 3G; max-age 1d; wait-for-disk 10m; copy b 0s ago every 5m",
    "u; on a; memory 1G; max-age 1d; copy b 0s ago",
    "t; on b; memory 1G; stateless",
    "v; on c; memory 3G; stateless",
  ])
  events = events_of(sample, "1m crash a; 3m move v b")
  world = play(sample, events, each(210..=222) * second)
  expect not run_report.report(world).contains("only -")
  later = play(sample, events, 12 * minute)
  expect later.referee.runner(3) == 2 and later.referee.runner(0) == 1
}

test "a drained host is still the last resort after a wait" {
  sample = three_hosts([patient])
  expect timed_restarts(sample, "1m crash a; {each("0s", "5m")} drain b") == "c 11m young_copies"
  expect timed_restarts(sample, "0s drain b; 0s drain c; 1m crash a") == "b 11m young_copies"
}

test "a copy that won't outlast the wait is never used, and keeps no room" {
  sample = rivals("50m ago")
  early = play_script(sample, "1m crash a", "2m")
  expect early.referee.runner(1) == 1
  expect timed_restarts(sample, "1m crash a") == ""
}

// The machine falls silent or goes deaf, for good.
fn random_failure(sample: Closet, lost: HostId, edit rng: random.Rng) -> List<Event> {
  at = rng.below(130 * second)
  Fault.draw(sample, lost, faults.silences_reordered + [:deafness], edit rng).for_good(at)
}

fn first_restart(world: Simulation, id: GroupId) -> read Run? { world.referee.runs[id].get(2) }

// The copies only just last, so this also tries what `check` allows for the wait.
fn try_one_failure(seed: Int) {
  var rng = random.new(seed), sample = random_closet(edit rng)
  add_waits(edit sample, edit rng)
  (timing, lost, plans) = (sample.timing, sample.groups[0].home, prepare_at_home(sample))
  events = random_failure(sample, lost, edit rng)
  end = events[0].at + timing.slowest_takeover()
  world = play(sample, events, end + longest_wait(sample), seed)
  for id, group in sample.groups {
    if group.home != lost or not is_protected(sample, plans, id) { continue }
    expect first_restart(world, id) is some(run)
      and run.host == plans[lost].places[id]
      and run.started <= end + timing.longest_wait(group.wait())
  }
}

test "a protected group goes where the plan said, after its wait" (seed: Int) {
  try_one_failure(seed)
}

// The wait is long enough for the clocks' error in it to be more than a few takeovers.
fn try_default_end(seed: Int) {
  var rng = random.new(seed), sample = samples.lenient_closet(edit rng)
  sample.groups.truncate(1)
  edit storage = sample.groups[0].services[0].storage else return
  storage.wait = rng.below(30 * sample.timing.takeover())
  if not is_protected(sample, prepare_at_home(sample), 0) { return }
  events = random_failure(sample, sample.groups[0].home, edit rng)
  world = play(sample, events, simulation.settled_after(sample, events[0].at), seed)
  expect first_restart(world, 0) is not none
}

test "a protected group has restarted by the default end, whatever its wait and the clocks" (
  seed: Int,
) {
  try_default_end(seed)
}

// No copy is ever too old, so the waits are all that differs.
fn try_both_ways(seed: Int) {
  var rng = random.new(seed), sample = samples.lenient_closet(edit rng)
  add_waits(edit sample, edit rng)
  timing = sample.timing
  events = random_failure(sample, sample.groups[0].home, edit rng)
  end = events[0].at + 2 * timing.slowest_takeover() + longest_wait(sample)
  world = play(sample, events, end, seed)
  hasty = play(without_waits(sample), events, end, seed)
  for id, group in sample.groups {
    expect first_restart(world, id)?.host == first_restart(hasty, id)?.host
    (some(late), some(soon)) =
      (first_restart(world, id)?.started, first_restart(hasty, id)?.started) else continue

    // A start comes at a heartbeat, and a reply's delay can decide which.
    expect late - soon <= timing.longest_wait(group.wait()) + timing.healthy_delay()
  }
}

test "each group goes to the same host as without waits, later by at most its own" (seed: Int) {
  try_both_ways(seed)
}

// One machine fails up to four times, and is back for good before the wait is over. Its group
// restarts at the same moments as it would with no wait, and no copy that's young enough to take
// over from.
fn try_return_in_time(seed: Int) {
  var rng = random.new(seed), sample = samples.lenient_closet(edit rng)
  sample.groups.truncate(1)
  if sample.groups[0].services[0].storage is none { return }
  (timing, lost) = (sample.timing, sample.groups[0].home)
  rounds = rng.between(1, 4)
  events = faults.random_outages(sample, lost, rounds, edit rng)
  end = events[events.size - 1].at + timing.takeover()
  var lonely = copy sample
  if edit sample.groups[0].services[0].storage is some(storage) { storage.wait = end }
  if edit lonely.groups[0].services[0].storage is some(storage) { storage.max_age = 0 }

  runs = play(sample, events, end, seed).referee.runs[0]
  expect runs[runs.size - 1].host == lost and runs[runs.size - 1].ended is none
  expect runs == play(lonely, events, end, seed).referee.runs[0]
}

test "a wait never delays a restart from the latest disks" (seed: Int) { try_return_in_time(seed) }

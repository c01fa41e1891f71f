// Plays events for the other tests, and reads what came of them.
import random
import ./closet { Closet, GroupId }
import ./event { Event }
import ./lease { HostId }
import ./run_report
import ./simulation { Simulation }
import ./units { minute }

// Runs the simulation, and expects no rule to be broken.
pub fn play(sample: Closet, events: [Event], end: Int, seed: Int = 1) -> Simulation {
  world = simulation.run(sample, events, end, seed)
  expect world.referee.violations == []
  world
}

// A script is events with semicolons between them.
pub fn events_of(sample: Closet, script: Str) -> List<Event> {
  script.split(';').map(text => event.parse(sample, text))
}

// By default, it goes on for five minutes after the event that's listed last.
pub fn play_script(sample: Closet, script: Str, until: Str? = none, seed: Int = 1) -> Simulation {
  events = events_of(sample, script)
  end = if until is some(time) {
    event.parse_time(time)
  } else {
    events[events.size - 1].at + 5 * minute
  }

  play(sample, events, end, seed)
}

// Makes `count` attempts, each with its own seed. A test can pin one that failed by that seed.
pub fn try_several(seed: Int, count: Int, attempt: fn(Int)) {
  var seeds = random.new(seed)
  for _ in 0..count { attempt(seeds.below(1_000_000_000)) }
}

// The timeline's answer to the script's last event, at that moment and without the times.
pub fn answer(sample: Closet, script: Str) -> Text {
  events = events_of(sample, script)
  report = run_report.report(play(sample, events, events[events.size - 1].at))
  lines = report.cut_text("\n\n").0.lines()
  last = lines.find_last_where(line => line.contains("**")) else panic("every event is printed")
  lines[last + 1..].map(line => "{line[9..]}").join("\n")
}

// Where the first group restarted, and on what basis, as in "b young_copies, a latest_disks". With
// the minutes, each reads as "b 11m young_copies".
pub fn restarts(world: Simulation, with_minutes: Bool = false) -> Text {
  world.log
    .filter_map(entry => {
      :started(host, 0, basis, _) = entry.happening else return none
      time = if with_minutes { " {entry.at / minute}m" } else { "" }
      some("{world.closet.hosts[host].name}{time} {basis.name}")
    })
    .join(", ")
}

// Where the service is running, and what its latest start lost.
pub fn outcome(world: Simulation, name: Str) -> Text {
  id = world.closet.group_of(name) else panic("a test names one of its services")
  host = world.referee.runner(id) else return "down"
  runs = world.referee.runs[id]
  lost = runs[runs.size - 1].sources.map(source => source.lost).max() else 0
  "on {world.closet.hosts[host].name}, losing {units.time_text(lost)}"
}

// The longest that the group has been down at a stretch.
pub fn longest_outage(world: Simulation, id: GroupId) -> Int {
  var longest = 0, up_until = 0
  for run in world.referee.runs[id] {
    longest = max(longest, run.started - up_until)
    up_until = run.ended else world.now
  }

  max(longest, world.now - up_until)
}

// Whether the timeline last said that the host hears from the other.
pub fn is_in_touch(world: Simulation, host: HostId, other: HostId) -> Bool {
  var hears = true
  for entry in world.log {
    match entry.happening {
      :in_touch(one, two) => if (one, two) == (host, other) { hears = true }
      :lost_touch(one, two) => if (one, two) == (host, other) { hears = false }
      :action(:boot(booted)) => if booted == host { hears = false }
      else => {}
    }
  }

  hears
}

// What the host would tell another about the group.
pub fn stands_aside(world: Simulation, host: HostId, id: GroupId) -> Bool {
  now = world.reading(host)
  var asked = copy world.cluster.nodes[host]
  asked.answer(host, world.cluster.nodes[host].poll(now), now).standings[id].stands_aside
}

// Rule 7, read from the log. The first start after an order to move loses nothing, unless the old
// host has failed since, or the move ended with the group still running.
pub fn expect_lossless_moves(world: Simulation) {
  hosts = world.closet.hosts.size
  var keepers = Map<GroupId, HostId>(), contacts = List.filled(hosts, Int(hosts))
  var has_stopped = world.closet.groups.map(_ => false)
  for entry in world.log {
    var failed: HostId? = none
    match entry.happening {
      :moving(id, from, _) => keepers[id] = from
      :stopping(_, id) | :stopping_to_move(_, id) => has_stopped[id] = true
      :no_longer_moving(id, _) => if not has_stopped[id] { _ = keepers.swap_remove(id) }
      :started(_, id, _, sources) => {
        has_stopped[id] = false
        if keepers.swap_remove(id) is not none { expect sources.all(source => source.lost == 0) }
      }
      :action(:crash(host) | :freeze(host)) => failed = host
      :action(:boot(host)) => {
        failed = host
        contacts[host] = 1
      }
      :in_touch(host, _) => contacts[host] += 1
      :lost_touch(host, _) => {
        contacts[host] -= 1
        if 2 * contacts[host] <= hosts { failed = host }
      }
      else => {}
    }

    keepers.retain((_, keeper) => keeper != failed)
  }
}

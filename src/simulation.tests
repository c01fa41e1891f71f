import ./playback { events_of, longest_outage, play_script, restarts }
import ./samples { closet_named, closet_of, three_hosts }
import ./units { minute }

// Where s restarted, and on what basis. It starts on a, with a copy on b and a poorer one on c.
fn restarts_after(script: Str) -> Text {
  sample =
    three_hosts(["s; on a; memory 1G; max-age 10m; copy b 0s ago every 2m; copy c 0s ago every 5m"])
  restarts(play_script(sample, script))
}

test "a group moves however its host fails, and doesn't move back" {
  script =
    each("1m crash a; 5m boot a", "1m isolate a; 5m heal", "1m freeze a; 5m thaw a", "0s crash a")
  expect restarts_after(script) == "b young_copies"
}

test "a short hiccup stops nothing" {
  expect restarts_after(each("1m isolate a; 1m10s heal", "1m freeze a; 1m5s thaw a", "1m crash b"))
    == ""
}

test "a group stays down if its copies are too old, until its host or its owner steps in" {
  failure = "0s stall-copies; 20m crash a"
  expect restarts_after(failure) == ""
  expect restarts_after("{failure}; 2h boot a") == "a latest_disks"
  expect restarts_after("{failure}; 30m restore s c") == "c owners_order"
}

test "an owner's order doesn't override a host that's still running the group" {
  expect restarts_after("1m cut a c; 2m restore s c") == ""
}

test "an order for a running group doesn't excuse a later failure" {
  expect restarts_after("0s stall-copies; 2h restore s c; 2h10s crash a") == ""
}

test "an order is refused until the group has really stopped" {
  failure = "0s stall-copies; 20m {each("isolate a; 20m25s", "freeze a; 20m5s")} restore s c"
  expect restarts_after(failure) == ""
  expect restarts_after("{failure}; 20m33s restore s c") == "c owners_order"
}

test "an owner's order waits for a majority, but not through a reboot" {
  order = "0s stall-copies; 20m crash a; 29m isolate c; 30m restore s c"
  expect restarts_after("{order}; 30m2s heal") == "c owners_order"
  expect restarts_after("{order}; 30m1s boot c; 30m2s heal") == ""
}

test "an order ends at a start that its host never hears of" {
  order = "0s stall-copies; 20m crash a; 20m5s restore s c; 20m6s {each("isolate", "freeze")} c"
  expect restarts_after("{order}; 20m10s boot a; 20m20s crash a; 20m21s heal; 20m21s thaw c")
    == "a latest_disks"
}

test "a long power cut loses nothing" {
  expect restarts_after("1m crash a; 1m crash b; 1m crash c; 3h boot b; 3h boot c; 3h2m boot a")
    == "a latest_disks"
}

test "a host that stands aside isn't passed over for one that has only just come back" {
  outage = "60s crash a; 60s crash b; 70s boot a; 73s crash a; 120s boot a; 120s boot b"
  sample = three_hosts(["s; on a; memory 1G; max-age 10m; copy b 0s ago every 2m"])
  expect play_script(sample, outage).referee.running_on(0) == [0]
}

test "a host that was away doesn't restart from its own outdated disk" {
  expect restarts_after("1m crash a; 2m stall-copies; 1h crash b; 1h boot a") == "b young_copies"
}

test "a host with an outdated disk doesn't stand in the way of a young copy" {
  expect restarts_after("1m crash a; 1h crash b; 1h boot a") == "b young_copies, c young_copies"
}

test "a host that comes back gets copies, and can take over again" {
  expect restarts_after("1m crash a; 30m boot a; 1h crash b") == "b young_copies, a young_copies"
}

test "a group comes back with its host, if a copy grew too old in the middle of the takeover" {
  sample = three_hosts(["s; on a; memory 1G; max-age 10m; copy b 0s ago every 1h"])
  world = play_script(sample, "{each(565..=570)}s crash a; 30m boot a")
  expect world.referee.running_on(0) == [0]
  expect world.referee.data_lost(0, 0, world.now) == 0
}

fn four_hosts() -> Closet {
  closet_of(
    "host a; memory 1G; host b; memory 1G; host c; memory 1G; host d; memory 1G;"
      + "service s; on a; memory 1G; stateless"
  )
}

test "a group moves off a host that can only reach a minority" {
  expect play_script(four_hosts(), "1m cut a c; 1m cut a d").referee.running_on(1) == [0]
}

test "a host that returns without its link to its successor doesn't split the votes for good" {
  script = "60s isolate a; 91s heal; 91s cut a b"
  world = play_script(four_hosts(), script, seed: each(3, 12))
  expect longest_outage(world, 0) <= 3 * world.closet.timing.takeover()
}

// Host b has room for u or for p. Only p is protected, since u's copy is never refreshed.
fn rivals() -> Closet {
  three_hosts([
    "u; on a; memory 3G; max-age 1d; copy b 0s ago",
    "p; on a; memory 1G; max-age 1d; copy b 0s ago every 5m",
    "t; on b; memory 1G; stateless",
  ])
}

test "a host that fails again while it asks for a protected group doesn't cost it its room" {
  world =
    play_script(rivals(), "60s crash a; 85s boot a; {each(86..=91)}s crash a", seed: each(1, 2))
  expect world.referee.running_on(1).sorted() == [1, 2]
}

// From 10m on, a host is away and back for these many seconds, 60 times over. It ends up away.
fn in_a_loop(failure: Str, repair: Str, away: Int, back: Int) -> Text {
  var script = "600s {failure}"
  for round in 1..=60 {
    at = 600 + round * (away + back)
    script.add("; {at - back}s {repair}; {at}s {failure}")
  }

  script
}

test "a host that keeps failing and returning doesn't hold its protected groups down" {
  both: List<Str> = ["home-assistant", "photos"]
  (script, seed, names) = each<(Text, Int, List<Str>)>(
    (in_a_loop("crash nuc", "boot nuc", away: 15, back: 2), 1, both),
    (in_a_loop("freeze nuc", "thaw nuc", away: 15, back: 1), 1, both),
    (in_a_loop("isolate nuc", "heal", away: 15, back: 1), 7, both),
    // Here nuc keeps running, but pi never reaches it, so home-assistant's copy passes max-age.
    (in_a_loop("isolate nuc", "heal", away: 15, back: 1), 1, ["photos"]),
  )
  world = play_script(closet_named("home"), script, seed: seed)
  for name in names {
    expect world.closet.group_of(name) is some(id)
      and longest_outage(world, id) <= 3 * world.closet.timing.takeover()
  }
}

test "a group leaves a host that answers but never acts, or that only runs it for moments" {
  script = each(
    in_a_loop("freeze a", "thaw a", away: 1, back: 1),
    in_a_loop("isolate a", "heal", away: 1, back: 1),
    in_a_loop("crash a", "boot a", away: 10, back: 7),
  )
  world = play_script(three_hosts(["s; on a; memory 1G; stateless"]), script)
  expect world.referee.runs[0].last() is some(last)
    and last.host == 1
    and last.started < 12 * minute
}

test "a host keeps its group if it settles within the safe wait, or if its failures are far apart" {
  expect restarts_after("60s crash a; 70s boot a; 73s crash a; 85s boot a") == "a latest_disks"
  expect restarts_after("60s boot a; 100s boot a") == "a latest_disks, a latest_disks"
}

test "a host that fails once isn't blamed for a network that's slow or loses messages" {
  expect restarts_after("0s {each("delay 4s", "lose 30%")}; 60s crash a; 85s boot a")
    == "a latest_disks"
}

test "an unsteady host is still a group's last resort, and doesn't stand in the owner's way" {
  script = "0s stall-copies; {in_a_loop("crash a", "boot a", away: 15, back: 2)}"
  expect restarts_after("{script}; 30m boot a") == "a latest_disks"
  expect restarts_after("{script}; 20m restore s c") == "c owners_order"
}

test "a machine can be drained, switched off and refilled, and nothing is lost" (seed: Int) {
  world = play_script(
    closet_named("home"),
    "10m drain nuc; 12m crash nuc; 17m boot nuc; 18m refill nuc",
    seed: seed,
  )
  for id, group in world.closet.groups {
    expect world.referee.runner(id) == group.home
    for volume in 0..group.services.count(service => service.storage is not none) {
      expect world.referee.data_lost(id, volume, world.now) == 0
    }
  }
}

test "a drained host votes, gets copies and restarts its own groups" {
  expect restarts_after("0s drain b; 1h crash a") == "c young_copies"
  expect restarts_after("0s drain b; 0s drain c; 1h crash a") == "b young_copies"
  expect restarts_after("0s stall-copies; 0s drain a; 3m boot a") == "a latest_disks"
}

test "if the old host fails during a move, the usual rules apply" {
  expect restarts_after("1m move s c; 1m10s crash a") == "b young_copies"
  expect restarts_after("1m move s c; {each(61..=93)}s boot a") == "a latest_disks"
  expect restarts_after("0s stall-copies; 20m move s c; 20m10s crash a") == ""
}

test "a move that was held up finishes if there's time, and otherwise never stops the group" {
  held_up = "0s {each("cut a c", "stall-copies")}; 0s move s c"
  expect restarts_after("{held_up}; 70s heal") == "c last_copy"
  expect restarts_after("{held_up}; {each(80, 100, 119, 121)}s heal") == ""
}

test "a group with no disks moves while copying is stalled, even between the only two hosts" {
  pair = closet_of("host a; memory 1G; host b; memory 1G; service s; on a; memory 1G; stateless")
  expect play_script(pair, "0s stall-copies; 1m move s b").referee.runner(0) == 1
}

test "a move finishes if a third machine crashes" {
  expect restarts_after("1m move s c; {each(60..=100)}s crash b") == "c last_copy"
}

test "the old host keeps a moving group's room, even from the new host's groups" {
  sample = three_hosts([
    "t; on b; memory 1G; max-age 1h; copy a 0s ago every 5m",
    "s; on a; memory 3G; max-age 1h; copy b 0s ago every 5m",
    "u; on a; memory 1G; stateless",
  ])
  world = play_script(sample, "1m move s b; {each(60..=96)}s crash b")
  expect world.referee.running_on(0).sorted() == [1, 2]
}

test "a takeover gets the room that an unfinished move needed, and the group stays" {
  sample = three_hosts([
    "s; on a; memory 3G; max-age 1h; copy b 0s ago every 5m",
    "t; on c; memory 3G; max-age 1h; copy b 0s ago every 5m",
  ])
  world = play_script(sample, "1m crash c; {each(62..=92)}s move s b")
  expect world.referee.data_lost(0, 0, world.now) == 0
  expect world.referee.runner(0) == 0 and world.referee.runner(1) == 1
}

test "a group can move into the room that another has only just left" {
  sample = three_hosts(["s; on a; memory 3G; stateless", "t; on c; memory 3G; stateless"])
  world = play_script(sample, "1m move s b; {each(96..=104)}s move t a")
  expect world.referee.runner(0) == 1 and world.referee.runner(1) == 0
}

// Host b is moving s to c, and a has the copy that's usually preferred.
fn moving_past_a(settings: Str, clocks: [Str], max_age: Str) -> Closet {
  closet_of(
    "{settings}; host a; memory 1G; clock {clocks[0]}; host b; memory 1G; clock {clocks[1]};"
      + "host c; memory 1G; service s; on b; memory 1G; max-age {max_age};"
      + "copy a 0s ago every 1m; copy c 0s ago every 1h"
  )
}

test "a failed move loses nothing even if it leaves the old host in a minority" {
  sample = moving_past_a("", ["0ppm", "0ppm"], "1h")
  world = play_script(sample, "50s crash a; 1m move s c; {each(90..=102)}s crash c; 5m boot a")
  has_finished = world.referee.runs[0][2].host == 2
  expect has_finished or world.referee.data_lost(0, 0, world.now) == 0
}

test "an older copy isn't used just because the old host's fast clock makes its own look too old" {
  sample = moving_past_a("clock-limit 50%", ["-50%", "50%"], "16m")
  start = play_script(sample, "1m move s c").referee.runs[0][2].started / 1000
  world = play_script(sample, "1m move s c; {start - 1}s crash c; 30m heal")
  expect world.referee.data_lost(0, 0, world.now) == 0
}

test "a move goes on if either of its hosts is drained" {
  expect restarts_after("1m move s c; 1m1s drain {each("a", "c")}") == "c last_copy"
}

// Isolates a host whose clock is slow, while the others' are fast.
fn overlaps(limit: Str, seed: Int) -> Bool {
  sample = closet_of(
    "clock-limit {limit}; host a; memory 1G; clock -20%; host b; memory 1G; clock 20%;"
      + "host c; memory 1G; clock 20%; service s; on a; memory 1G; stateless"
  )
  world = run(sample, events_of(sample, "1m isolate a"), 6 * minute, seed)
  expect world.referee.running_on(1) == [0]
  not world.referee.violations.is_empty()
}

test "the safe wait is enough for clocks at the limit, and not for ones far beyond it" (seed: Int) {
  expect not overlaps("20%", seed) and overlaps("1000ppm", seed)
}

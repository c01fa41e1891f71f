// These tests run the real main on a simulated machine, which has the files of examples/ and
// test/closets/. The whole reports that they expect are in test/expected/.
import server/scenarios { CommandResult, run_command }
import ./samples

const reports = embed "../test/expected/"

fn with_tool(scene: fn()) {
  scenarios.run(main, autostart: false, files: samples.closet_files(), scene)
}

// Changes one detail of a closet on the simulated machine.
fn edit_closet(path: Str, before: Str, after: Str) {
  text = scenarios.read_file(path) else panic("a test names a closet file")
  expect text.count(before) == 1
  scenarios.write_file(path, text.replace(before, after))
}

// The result of a command that prints this file of test/expected/.
fn report(path: Str, exit_code: u8 = 0) -> CommandResult {
  (_, contents) = reports.first_where(file => file.0 == path) else panic("a test names a report")
  CommandResult { exit_code, stdout: contents.utf8_lossy() }
}

fn refusal(message: Str) -> CommandResult {
  CommandResult { exit_code: 2, stderr: "closet: {message}\n" }
}

test "check prints each plan, and fails unless everything is protected" with scenarios {
  with_tool(() => {
    expect run_command("check home.closet") == report("check.txt", exit_code: 1)
    expect run_command("check trio.closet").exit_code == 0
    expect run_command("check slow.closet").stdout.ends_with("beyond the stated clock-limit.\n")
    expect run_command("check pair.closet") == report("check_pair.txt", exit_code: 1)
  })
}

test "check gives each group's longest wait" with scenarios {
  with_tool(() => {
    expect run_command("check waits.closet") == report("check_waits.txt")
  })
}

test "check protects nothing if a clock is beyond the limit" with scenarios {
  plans = "If a fails\n  s moves to b\n  memory in use afterward: b 1G of 4G, c 0M of 4G\n\n"
    + "If b fails\n  memory in use afterward: a 1G of 4G, c 0M of 4G\n\n"
    + "If c fails\n  memory in use afterward: a 1G of 4G, b 0M of 4G\n\n"
  exposed = "Not protected: s\nc's clock is beyond the stated clock-limit.\n"
  (clock, exit_code, verdict) = each<(Str, u8, Str)>(
    ("+1001ppm", 1, exposed),
    ("-1001ppm", 1, exposed),
    ("+1000ppm", 0, "Protected: s\n"),
    ("-1000ppm", 0, "Protected: s\n"),
  )
  with_tool(() => {
    edit_closet("small.closet", "0ppm", clock)
    expect run_command("check small.closet") == CommandResult { exit_code, stdout: plans + verdict }
  })
}

test "a file that's missing or wrong is refused" with scenarios {
  with_tool(() => {
    expect run_command("check nowhere") == refusal("nowhere: no such file or folder")
    expect run_command("check typo.closet")
      == refusal("line 3: expected a size such as 512M or 8G, not lots")
  })
}

test "run shows what moved, what stayed down and what was lost" with scenarios {
  with_tool(() => {
    expect run_command("run home.closet '10m isolate nuc'") == report("run.txt")
  })
}

test "run explains itself" with scenarios {
  (events, line) = each(
    ("'1m crash mini'", "nuc has a copy of documents that's up to 20h5m13s old (max-age 6h)"),
    ("'1m crash pi' --until 1m10s", "dns is down\n  nuc doesn't have the votes yet"),
    ("'1m freeze pi'", "pi's watchdog kills dns"),
    ("'1m boot pi'", "restarted on pi"),
    ("'1m crash pi' '2m restore dns pi'", "pi misses the order, since it's off"),
    ("'1m crash mini' '2m restore documents nuc'", "nuc gets the order, but has only 512M left"),
    ("'0s stall-copies' '2h crash nuc' '2h5m restore home-assistant pi'", "losing 2h2m of data"),
    ("'1m crash nuc' '1m5s restore zigbee2mqtt pi'", "** restore zigbee2mqtt pi\n"),
    ("'0s cut nuc mini' '1m move photos mini'", "0:03:00  photos is no longer moving to mini\n"),
  )
  with_tool(() => {
    expect run_command("run home.closet {events}").stdout.contains(line)
  })
}

test "an order for a running group is refused, unless it's missed" with scenarios {
  events = "'30s restore s a' '1m freeze a' '1m5s restore s b' '1m6s restore s a'"
  with_tool(() => {
    expect run_command("run small.closet {events} --until 1m7s") == report("refused.txt")

    // By then it's running on both a and b.
    twice = run_command("run slow.closet '1m isolate a' '1m42s restore s b' --until 1m42s")
    expect twice.exit_code == 3
      and twice.stdout.contains("b refuses the order, since s is running on a\n")
  })
}

test "an order ends when its group starts on another host" with scenarios {
  events = "'0s stall-copies' '2h crash nuc' '2h5s restore home-assistant pi' "
    + "'2h10s boot nuc' '2h30s crash nuc'"
  with_tool(() => {
    expect run_command("run home.closet {events}") == report("order_ended.txt")
  })
}

test "the timeline answers an order to move at once" with scenarios {
  (events, expected) = each<(Text, Str)>(
    (
      "'1m move photos nuc' '2m move zigbee2mqtt mini' '3m move photos pi' "
        + "'4m move documents nuc' '5m move minecraft mini' '5m move photos mini' "
        + "'5m move minecraft nuc' --until 5m",
      "moves_refused.txt",
    ),
    ("'0s stall-copies' '1m move photos mini' --until 2m30s", "move_stalled.txt"),
  )
  with_tool(() => {
    expect run_command("run home.closet {events}") == report(expected)
  })
}

test "drain and refill say what moves and what stays" with scenarios {
  (arguments, expected) = each<(Text, Str)>(
    ("home.closet '10m drain nuc' '10m move dns nuc' --until 10m", "drained.txt"),
    ("tight.closet '1m drain a' --until 1m", "drained_tight.txt"),
    (
      "home.closet '10m crash nuc' '11m refill nuc' '12m move photos nuc' "
        + "'13m move minecraft mini' '15m boot nuc' '20m refill nuc' --until 20m",
      "refilled.txt",
    ),
    (
      "spare.closet '1m drain b' '2m boot b' '3m move db b' '4m refill b' '5m move db b' "
        + "--until 5m",
      "drain_lasts.txt",
    ),
  )
  with_tool(() => { expect run_command("run {arguments}") == report(expected) })
}

test "a drained host only takes over what would stay down, and with no extra wait" with scenarios {
  with_tool(() => {
    expect run_command("run spare.closet '1m drain b' '5m crash a' --until 8m")
      == report("last_resort.txt")
  })
}

test "the timeline tells how a move goes" with scenarios {
  with_tool(() => {
    output = run_command("run home.closet '10m move photos mini'").stdout
    expect output.cut_text("\n\n").0.lines().map(line => "{line[9..]}") == [
      "** move photos mini",
      "photos is moving from nuc to mini",
      "nuc is stopping photos, to move it",
      "nuc has stopped photos",
      "mini starts photos",
      "  photos: from a last copy, losing nothing",
    ]
  })
}

test "run lists the copies of running services that are older than max-age" with scenarios {
  (events, expected) = each(
    ("'1m cut nuc pi' --until 1h", "cut_link.txt"),
    ("'0s stall-copies' --until 13m", "at_max_age.txt"),
    (
      "'0s stall-copies' '2h crash nuc' '2h5m restore zigbee2mqtt pi' --until 2h20m",
      "restored.txt",
    ),
    ("'0s stall-copies' '2h restore home-assistant pi' '2h10s crash nuc'", "order_too_early.txt"),
  )
  with_tool(() => {
    expect run_command("run home.closet {events}") == report(expected)
  })
}

test "a service waits for its own disk, unless it's restored or moved" with scenarios {
  (events, expected) = each(
    ("'10m crash nuc' --until 19m59s", "waiting.txt"),
    ("'10m crash nuc' '19m boot nuc'", "back_in_time.txt"),
    (
      "'10m crash nuc' '10m crash mini' '10m crash pi' '1h boot pi' '1h boot mini' '1h5m boot nuc'",
      "power_cut.txt",
    ),
    ("'10m crash nuc' '12m restore photos mini' --until 13m", "wait_skipped.txt"),
    ("'10m move photos mini' --until 11m", "moved_at_once.txt"),
  )
  with_tool(() => {
    expect run_command("run late.closet {events}") == report(expected)
  })
}

test "a service is taken over after its wait, and the run lasts that much longer" with scenarios {
  with_tool(() => {
    lines = run_command("run late.closet '10m crash nuc'").stdout.lines()
    expect lines.any(line => line.starts_with("0:20:") and line.ends_with("mini starts photos"))

    edit_closet("late.closet", "wait-for-disk 10m", "wait-for-disk 90s")
    expect run_command("run late.closet '10m crash nuc'").stdout.contains("AT 0:14:30")
  })
}

test "a run outlasts a long wait on a slow clock, and otherwise ends as usual" with scenarios {
  (clock, end) = each(("0ppm", "24:13:00"), ("-1000ppm", "24:16:00"))
  with_tool(() => {
    edit_closet("late.closet", "max-age 1d", "max-age 3d")
    edit_closet("late.closet", "wait-for-disk 10m", "wait-for-disk 1d")
    edit_closet("late.closet", "host mini\n", "host mini\nclock {clock}\n")
    output = run_command("run late.closet '10m crash nuc'").stdout
    expect output.contains("mini starts photos") and output.contains("AT {end}")
  })
}

test "move and drain count a waiting group's room as used, while it's kept" with scenarios {
  (game, events, expected) = each(
    ("4G", "'12m drain pi' --until 13m", "room_not_drained.txt"),
    ("4G", "'12m move game mini' --until 21m", "room_refused.txt"),
    ("2G", "'12m move game mini' --until 21m", "room_shared.txt"),
    ("4G", "'12m boot nuc' '14m move game mini' --until 15m", "room_given_up.txt"),
  )
  with_tool(() => {
    edit_closet("room.closet", "4G\n  stateless", "{game}\n  stateless")
    expect run_command("run room.closet '10m crash nuc' {events}") == report(expected)
  })
}

test "a wait doesn't cost a host that stayed up its service" with scenarios {
  (arguments, expected) = each<(Text, Str)>(
    (
      "small_pi.closet '5m isolate mini' '10m crash pi' '10m30s boot pi' '10m35s crash pi' "
        + "'21m30s heal'",
      "stayed_up.txt",
    ),
    (
      "four.closet '5m crash nas' '10m isolate mini' '11m isolate pi' '21m heal'",
      "stayed_up_of_four.txt",
    ),
  )
  with_tool(() => {
    expect run_command("run {arguments} --until 23m") == report(expected)
  })
}

test "a host that keeps failing stands aside" with scenarios {
  events = "'10m crash nuc' '10m30s boot nuc' '10m33s crash nuc' '11m boot nuc' '11m3s crash nuc' "
    + "'11m30s boot nuc'"
  with_tool(() => {
    expect run_command("run two_copies.closet {events} --until 13m") == report("stood_aside.txt")
  })
}

test "a left-behind disk ranks by schedule again once it's refreshed" with scenarios {
  events = "'10m crash nuc' '11h boot nuc' '11h30m crash mini'"
  with_tool(() => {
    expect run_command("run two_copies.closet {events} --until 11h32m") == report("copied_back.txt")
  })
}

test "a host that can't hear, or only reaches a minority, is taken over" with scenarios {
  (arguments, expected) = each(
    ("one.closet '10m block mini nuc' '10m block pi nuc'", "deaf.txt"),
    ("minority.closet '10m cut nuc pi' '10m cut nuc nas' '10m cut mini nas'", "minority.txt"),
  )
  with_tool(() => { expect run_command("run {arguments}") == report(expected) })
}

test "a group with no disks goes back to its last host, even if a more important one stays down"
    with scenarios {
  events = "'10m crash nuc' '1h crash mini' '1h5m boot nuc' '1h10m refill nuc'"
  with_tool(() => {
    expect run_command("run contested.closet {events}") == report("went_back.txt")
  })
}

test "left-behind disks aren't passed over for a host where only one is newer" with scenarios {
  with_tool(() => {
    expect run_command("run albums.closet '10m crash nuc' '1h crash mini' '1h5m boot nuc'")
      == report("one_disk_newer.txt")
  })
}

test "a host that boots in a wait's last seconds delays another's start" with scenarios {
  with_tool(() => {
    expect run_command("run late.closet '10m crash nuc' '20m30s boot pi'")
      == report("late_boot.txt")
  })
}

test "run owns up when a clock beyond the limit breaks a rule" with scenarios {
  with_tool(() => {
    result = run_command("run slow.closet '1m isolate a'")
    expect result.exit_code == 3
    expect result.stdout.ends_with(
      "while it was running on a\na's clock is beyond the stated clock-limit.\n"
    )

    edit_closet("one.closet", "host nuc\n", "host nuc\nclock -40%\n")
    expect run_command("run one.closet '10m isolate nuc'") == report("ran_twice.txt", exit_code: 3)
  })
}

test "run refuses wrong events" with scenarios {
  with_tool(() => {
    expect run_command("run home.closet '1m crash x'")
      == refusal("'1m crash x': no host is named x")
    expect run_command("run home.closet '1m heal' --until 5s")
      == refusal("--until is before the last event")
  })
}

test "storm passes good clocks, and finds a failure that replays for a bad one" with scenarios {
  with_tool(() => {
    calm = run_command("storm home.closet --count 2")
    expect calm.exit_code == 0 and calm.stdout.starts_with("No rule was broken in 2 storms")

    found = run_command("storm slow.closet")
    (verdict, arguments) = found.stdout.cut_text("To see it, give the run command ")
    replayed = run_command("run slow.closet {(arguments else "").trim()}")
    expect found.exit_code == 3 and replayed.exit_code == 3 and replayed.stdout.ends_with(verdict)
  })
}

test "a seed decides the storms" with scenarios {
  with_tool(() => {
    expect run_command("storm home.closet --count 20 --seed 7")
      == CommandResult { stdout: "No rule was broken in 20 storms, with 646 restarts.\n" }
  })
}

// These tests run the real main on a simulated machine.
import server/scenarios { CommandResult, run_command }

const home: [u8] = embed "../examples/home.closet"
const waits: [u8] = embed "../test/waits.closet"
const late: [u8] = embed "../test/late.closet"
const room: [u8] = embed "../test/room.closet"
const two: [u8] = embed "../test/two.closet"
const third: [u8] = embed "../test/third.closet"
const four: [u8] = embed "../test/four.closet"
const home_check: [u8] = embed "../test/expected/check.txt"
const home_run: [u8] = embed "../test/expected/run.txt"
const refused: [u8] = embed "../test/expected/refused.txt"
const cut_link: [u8] = embed "../test/expected/cut_link.txt"
const at_max_age: [u8] = embed "../test/expected/at_max_age.txt"
const restored: [u8] = embed "../test/expected/restored.txt"
const order_too_early: [u8] = embed "../test/expected/order_too_early.txt"
const order_ended: [u8] = embed "../test/expected/order_ended.txt"
const moves_refused: [u8] = embed "../test/expected/moves_refused.txt"
const move_stalled: [u8] = embed "../test/expected/move_stalled.txt"
const drained: [u8] = embed "../test/expected/drained.txt"
const drained_tight: [u8] = embed "../test/expected/drained_tight.txt"
const refilled: [u8] = embed "../test/expected/refilled.txt"
const drain_lasts: [u8] = embed "../test/expected/drain_lasts.txt"
const last_resort: [u8] = embed "../test/expected/last_resort.txt"
const check_waits: [u8] = embed "../test/expected/check_waits.txt"
const waiting: [u8] = embed "../test/expected/waiting.txt"
const back_in_time: [u8] = embed "../test/expected/back_in_time.txt"
const power_cut: [u8] = embed "../test/expected/power_cut.txt"
const wait_skipped: [u8] = embed "../test/expected/wait_skipped.txt"
const moved_at_once: [u8] = embed "../test/expected/moved_at_once.txt"
const room_not_drained: [u8] = embed "../test/expected/room_not_drained.txt"
const room_refused: [u8] = embed "../test/expected/room_refused.txt"
const room_shared: [u8] = embed "../test/expected/room_shared.txt"
const room_given_up: [u8] = embed "../test/expected/room_given_up.txt"
const stayed_up: [u8] = embed "../test/expected/stayed_up.txt"
const stayed_up_of_four: [u8] = embed "../test/expected/stayed_up_of_four.txt"
const stood_aside: [u8] = embed "../test/expected/stood_aside.txt"
const copied_back: [u8] = embed "../test/expected/copied_back.txt"
const two_hosts = "host a\nmemory 1G\nhost b\nmemory 1G\nservice s\non a\nmemory 1G\nstateless\n"

const tight = "host a; memory 12G; host b; memory 4G; host c; memory 3G;"
  + "service web; on a; memory 2G; stateless; service big; on a; memory 5G; stateless;"
  + "service db; on a; memory 3G; max-age 1h; copy b 2d ago"

const spare = "host a; memory 4G; host b; memory 4G; host c; memory 4G;"
  + "service web; on a; memory 1G; stateless;"
  + "service db; on a; memory 1G; max-age 1h; copy b 1m ago every 30m"

fn small_closet(clock: Str) -> Text {
  "host a\nmemory 4G\nhost b\nmemory 4G\nhost c\nmemory 4G\nclock {clock}\n"
    + "service s\non a\nmemory 1G\nmax-age 15m\ncopy b 1m ago every 5m\n"
}

fn with_tool(scene: fn()) {
  three_hosts = "{two_hosts}host c\nmemory 1G\n"
  slow_clock = three_hosts.replace("host a\n", "host a\nclock -40%\n")
  small = small_closet("0ppm")
  (tight_file, spare_file) = (tight.replace(";", "\n"), spare.replace(";", "\n"))
  files: List<(Str, [u8])> = [
    ("home", home),
    ("waits", waits),
    ("late", late),
    ("room", room),
    ("two", two),
    ("third", third),
    ("four", four),
    ("pair", two_hosts),
    ("trio", three_hosts.bytes),
    ("slow", slow_clock.bytes),
    ("small", small.bytes),
    ("tight", tight_file.bytes),
    ("spare", spare_file.bytes),
    ("typo", "host a\nmemory lots\n"),
  ]
  scenarios.run(main, autostart: false, files: files, scene)
}

fn refusal(message: Str) -> CommandResult {
  CommandResult { exit_code: 2, stderr: "closet: {message}\n" }
}

test "check prints each plan, and fails unless everything is protected" with scenarios {
  with_tool(() => {
    expect run_command("check home")
      == CommandResult { exit_code: 1, stdout: home_check.utf8_lossy() }
    expect run_command("check trio").exit_code == 0
    expect run_command("check slow").stdout.ends_with("beyond the stated clock-limit.\n")
    expect run_command("check pair").stdout.ends_with("aren't a majority\n\nNot protected: s\n")
  })
}

test "check gives each group's longest wait" with scenarios {
  with_tool(() => {
    expect run_command("check waits") == CommandResult { stdout: check_waits.utf8_lossy() }
  })
}

test "check protects nothing if a clock is beyond the limit" with scenarios {
  plans = "If a fails\n  s moves to b\n  memory in use afterward: b 1G of 4G, c 0M of 4G\n\n"
    + "If b fails\n  memory in use afterward: a 1G of 4G, c 0M of 4G\n\n"
    + "If c fails\n  memory in use afterward: a 1G of 4G, b 0M of 4G\n\n"
  exposed = "Not protected: s\nc's clock is beyond the stated clock-limit.\n"
  (clock, exit_code, verdict) = each<(Str, u8, Str)>(
    ("+1001ppm", 1, exposed),
    ("-1001ppm", 1, exposed),
    ("+1000ppm", 0, "Protected: s\n"),
    ("-1000ppm", 0, "Protected: s\n"),
  )
  with_tool(() => {
    scenarios.write_file("small", small_closet(clock))
    expect run_command("check small") == CommandResult { exit_code, stdout: plans + verdict }
  })
}

test "a file that's missing or wrong is refused" with scenarios {
  with_tool(() => {
    expect run_command("check nowhere") == refusal("nowhere: no such file or folder")
    expect run_command("check typo")
      == refusal("line 2: expected a size such as 512M or 8G, not lots")
  })
}

test "run shows what moved, what stayed down and what was lost" with scenarios {
  with_tool(() => {
    expect run_command("run home '10m isolate nuc'")
      == CommandResult { stdout: home_run.utf8_lossy() }
  })
}

test "run explains itself" with scenarios {
  (events, line) = each(
    ("'1m crash mini'", "nuc has a copy of documents that's up to 20h5m13s old (max-age 6h)"),
    ("'1m crash pi' --until 1m10s", "dns is down\n  nuc doesn't have the votes yet"),
    ("'1m freeze pi'", "pi's watchdog kills dns"),
    ("'1m boot pi'", "restarted on pi"),
    ("'1m crash pi' '2m restore dns pi'", "pi misses the order, since it's off"),
    ("'1m crash mini' '2m restore documents nuc'", "nuc gets the order, but has only 512M left"),
    ("'0s stall-copies' '2h crash nuc' '2h5m restore home-assistant pi'", "losing 2h2m of data"),
    ("'1m crash nuc' '1m5s restore zigbee2mqtt pi'", "** restore zigbee2mqtt pi\n"),
    ("'0s cut nuc mini' '1m move photos mini'", "0:03:00  photos is no longer moving to mini\n"),
  )
  with_tool(() => {
    expect run_command("run home {events}").stdout.contains(line)
  })
}

test "an order for a running group is refused, unless it's missed" with scenarios {
  events = "'30s restore s a' '1m freeze a' '1m5s restore s b' '1m6s restore s a'"
  with_tool(() => {
    expect run_command("run small {events} --until 1m7s")
      == CommandResult { stdout: refused.utf8_lossy() }

    // By then it's running on both a and b.
    twice = run_command("run slow '1m isolate a' '1m42s restore s b' --until 1m42s")
    expect twice.exit_code == 3
      and twice.stdout.contains("b refuses the order, since s is running on a\n")
  })
}

test "an order ends when its group starts on another host" with scenarios {
  events = "'0s stall-copies' '2h crash nuc' '2h5s restore home-assistant pi' "
    + "'2h10s boot nuc' '2h30s crash nuc'"
  with_tool(() => {
    expect run_command("run home {events}") == CommandResult { stdout: order_ended.utf8_lossy() }
  })
}

test "the timeline answers an order to move at once" with scenarios {
  (arguments, report) = each<(Text, [u8])>(
    (
      "home '1m move photos nuc' '2m move zigbee2mqtt mini' '3m move photos pi' "
        + "'4m move documents nuc' '5m move minecraft mini' '5m move photos mini' "
        + "'5m move minecraft nuc' --until 5m",
      moves_refused,
    ),
    ("home '0s stall-copies' '1m move photos mini' --until 2m30s", move_stalled),
  )
  with_tool(() => {
    expect run_command("run {arguments}") == CommandResult { stdout: report.utf8_lossy() }
  })
}

test "drain and refill say what moves and what stays" with scenarios {
  (arguments, report) = each<(Text, [u8])>(
    ("home '10m drain nuc' '10m move dns nuc' --until 10m", drained),
    ("tight '1m drain a' --until 1m", drained_tight),
    (
      "home '10m crash nuc' '11m refill nuc' '12m move photos nuc' '13m move minecraft mini' "
        + "'15m boot nuc' '20m refill nuc' --until 20m",
      refilled,
    ),
    (
      "spare '1m drain b' '2m boot b' '3m move db b' '4m refill b' '5m move db b' --until 5m",
      drain_lasts,
    ),
  )
  with_tool(() => {
    expect run_command("run {arguments}") == CommandResult { stdout: report.utf8_lossy() }
  })
}

test "a drained host only takes over what would stay down, and with no extra wait" with scenarios {
  with_tool(() => {
    expect run_command("run spare '1m drain b' '5m crash a' --until 8m")
      == CommandResult { stdout: last_resort.utf8_lossy() }
  })
}

test "the timeline tells how a move goes" with scenarios {
  with_tool(() => {
    report = run_command("run home '10m move photos mini'").stdout
    expect report.cut_text("\n\n").0.lines().map(line => "{line[9..]}") == [
      "** move photos mini",
      "photos is moving from nuc to mini",
      "nuc is stopping photos, to move it",
      "nuc has stopped photos",
      "mini starts photos",
      "  photos: from a last copy, losing nothing",
    ]
  })
}

test "run lists the copies of running services that are older than max-age" with scenarios {
  (arguments, report) = each(
    ("'1m cut nuc pi' --until 1h", cut_link),
    ("'0s stall-copies' --until 13m", at_max_age),
    ("'0s stall-copies' '2h crash nuc' '2h5m restore zigbee2mqtt pi' --until 2h20m", restored),
    ("'0s stall-copies' '2h restore home-assistant pi' '2h10s crash nuc'", order_too_early),
  )
  with_tool(() => {
    expect run_command("run home {arguments}") == CommandResult { stdout: report.utf8_lossy() }
  })
}

test "a service waits for its own disk, unless it's restored or moved" with scenarios {
  (arguments, report) = each<(Text, [u8])>(
    ("'10m crash nuc' --until 19m59s", waiting),
    ("'10m crash nuc' '19m boot nuc'", back_in_time),
    (
      "'10m crash nuc' '10m crash mini' '10m crash pi' '1h boot pi' '1h boot mini' '1h5m boot nuc'",
      power_cut,
    ),
    ("'10m crash nuc' '12m restore photos mini' --until 13m", wait_skipped),
    ("'10m move photos mini' --until 11m", moved_at_once),
  )
  with_tool(() => {
    expect run_command("run late {arguments}") == CommandResult { stdout: report.utf8_lossy() }
  })
}

test "a service is taken over after its wait, and the run lasts that much longer" with scenarios {
  with_tool(() => {
    lines = run_command("run late '10m crash nuc'").stdout.lines()
    expect lines.any(line => line.starts_with("0:20:") and line.ends_with("mini starts photos"))

    scenarios.write_file("late", late.utf8_lossy().replace("disk 10m", "disk 90s"))
    expect run_command("run late '10m crash nuc'").stdout.contains("AT 0:14:30")
  })
}

test "a run outlasts a long wait on a slow clock, and otherwise ends as usual" with scenarios {
  patient = late.utf8_lossy().replace("max-age 1d", "max-age 3d").replace("disk 10m", "disk 1d")
  (clock, end) = each(("0ppm", "24:13:00"), ("-1000ppm", "24:16:00"))
  with_tool(() => {
    scenarios.write_file("late", patient.replace("host mini\n", "host mini\nclock {clock}\n"))
    report = run_command("run late '10m crash nuc'").stdout
    expect report.contains("mini starts photos") and report.contains("AT {end}")
  })
}

test "move and drain count a waiting group's room as used, while it's kept" with scenarios {
  (game, arguments, report) = each<(Text, Text, [u8])>(
    ("4G", "'12m drain pi' --until 13m", room_not_drained),
    ("4G", "'12m move game mini' --until 21m", room_refused),
    ("2G", "'12m move game mini' --until 21m", room_shared),
    ("4G", "'12m boot nuc' '14m move game mini' --until 15m", room_given_up),
  )
  with_tool(() => {
    scenarios.write_file(
      "room",
      room.utf8_lossy().replace("4G\n  stateless", "{game}\n  stateless"),
    )
    expect run_command("run room '10m crash nuc' {arguments}")
      == CommandResult { stdout: report.utf8_lossy() }
  })
}

test "a wait doesn't cost a host that stayed up its service" with scenarios {
  (arguments, report) = each<(Text, [u8])>(
    (
      "two '5m isolate mini' '10m crash pi' '10m30s boot pi' '10m35s crash pi' '21m30s heal'",
      stayed_up,
    ),
    ("four '5m crash nas' '10m isolate mini' '11m isolate pi' '21m heal'", stayed_up_of_four),
  )
  with_tool(() => {
    expect run_command("run {arguments} --until 23m")
      == CommandResult { stdout: report.utf8_lossy() }
  })
}

test "a host that keeps failing still stands aside, and a refreshed disk ranks by schedule"
    with scenarios {
  (arguments, report) = each<(Text, [u8])>(
    (
      "'10m30s boot nuc' '10m33s crash nuc' '11m boot nuc' '11m3s crash nuc' '11m30s boot nuc' "
        + "--until 13m",
      stood_aside,
    ),
    ("'11h boot nuc' '11h30m crash mini' --until 11h32m", copied_back),
  )
  with_tool(() => {
    expect run_command("run third '10m crash nuc' {arguments}")
      == CommandResult { stdout: report.utf8_lossy() }
  })
}

test "run owns up when a clock beyond the limit breaks a rule" with scenarios {
  with_tool(() => {
    result = run_command("run slow '1m isolate a'")
    expect result.exit_code == 3
    expect result.stdout.ends_with(
      "while it was running on a\na's clock is beyond the stated clock-limit.\n"
    )
  })
}

test "run refuses wrong events" with scenarios {
  with_tool(() => {
    expect run_command("run home '1m crash x'") == refusal("'1m crash x': no host is named x")
    expect run_command("run home '1m heal' --until 5s")
      == refusal("--until is before the last event")
  })
}

test "storm passes good clocks, and finds a failure that replays for a bad one" with scenarios {
  with_tool(() => {
    calm = run_command("storm home --count 2")
    expect calm.exit_code == 0 and calm.stdout.starts_with("No rule was broken in 2 storms")

    found = run_command("storm slow")
    (verdict, arguments) = found.stdout.cut_text("To see it, give the run command ")
    replayed = run_command("run slow {(arguments else "").trim()}")
    expect found.exit_code == 3 and replayed.exit_code == 3 and replayed.stdout.ends_with(verdict)
  })
}

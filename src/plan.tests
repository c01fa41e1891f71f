import ./samples { closet_of, three_hosts }

fn after_losing_a(services: [Str]) -> List<HostId?> {
  prepare_at_home(three_hosts(services))[0].places
}

test "a group goes where its devices, its copies and its memory are" {
  (lines, place) = each(
    ("stateless", some(1)),
    ("stateless; needs radio", some(2)),
    ("max-age 1h; copy c 0s ago every 5m", some(2)),
    ("max-age 1h; copy b 0s ago every 9m; copy c 0s ago every 5m", some(2)),
    ("max-age 1h; copy b 0s ago every 5m; needs radio", none),
    ("stateless; service t; with s; memory 1G; stateless; needs radio", some(2)),
    ("stateless; service t; on b; memory 3G; stateless", some(2)),
  )
  expect after_losing_a(["s; on a; memory 2G; {lines}"])[0] == place
}

test "a copy counts only if it's young enough at its worst, with the wait added" {
  (schedule, counts) = each(
    ("0s ago every 58m52s", true),
    ("0s ago every 58m53s", false),
    ("0s ago every 59m30s", false),
    ("1h ago every 5m", false),
    ("0s ago", false),
  )
  expect (after_losing_a(["s; on a; memory 1G; max-age 1h; copy b {schedule}"]) == [1]) == counts
}

test "a group's longest wait counts against the max-age of each of its disks" {
  (interval, counts) = each(("48m50s", true), ("48m51s", false))
  places = after_losing_a([
    "s; on a; memory 1G; max-age 1h; wait-for-disk 1m; copy b 0s ago every {interval}",
    "t; with s; memory 1G; max-age 1d; wait-for-disk 10m; copy b 0s ago every 5m",
  ])
  expect (places == [1]) == counts
}

test "one host of two is no majority, so even its own services stop" {
  pair = closet_of("host a; memory 4G; host b; memory 4G; service s; on b; memory 1G; stateless")
  expect prepare_at_home(pair)[0].places == [none]
}

test "a rescue prefers the latest disk, then the fallback, then any host that's ready" {
  two = three_hosts(["s; on a; memory 3G; stateless", "t; on b; memory 3G; stateless"])
  var view = View {
    layout: Layout { is_up: [false, false, true], places: [none, none] },
    readiness: [[:first_choice, :unready], [:unready, :first_choice], [:has_copies, :has_copies]],
    fallbacks: [none, none],
  }

  expect rescue(two, view).places == [2, none]
  view.fallbacks[1] = 2
  expect rescue(two, view).places == [none, 2]
  view.layout.is_up[1] = true
  expect rescue(two, view).places == [2, 1]
}

test "a host that stands aside only gets what no steady host can take" {
  two = three_hosts(["s; on a; memory 1G; stateless", "t; on a; memory 1G; stateless"])
  var view = View {
    layout: Layout { is_up: [true, true, true], places: [none, none] },
    readiness: [[:has_copies, :unready], [:unready, :unready], [:first_choice, :first_choice]],
    standing_aside: Set.of([(2, 0), (2, 1)]),
    fallbacks: [none, none],
  }

  expect rescue(two, view).places == [0, 2]
  view.standing_aside.add((0, 0))
  view.fallbacks[0] = 0
  expect rescue(two, view).places == [2, 2]
}

test "a host that stands aside keeps the room for a group that only it can run" {
  two = three_hosts(["s; on b; memory 3G; stateless", "t; on a; memory 3G; stateless"])
  view = View {
    layout: Layout { is_up: [true, true, false], places: [none, none] },
    readiness: [[:has_copies, :first_choice], [:first_choice, :unready], [:unready, :unready]],
    standing_aside: Set.of([(1, 0), (0, 1)]),
    fallbacks: [0, none],
  }

  expect rescue(two, view).places == [1, 0]
}

test "a rescue leaves a group down if no host has its device" {
  one = three_hosts(["s; on a; memory 1G; stateless; needs radio"])
  view = View {
    layout: Layout { is_up: [false, true, false], places: [none] },
    readiness: [[:first_choice], [:has_copies], [:has_copies]],
    fallbacks: [none],
  }

  expect rescue(one, view).places == [none]
}

// Host a has failed, and b is drained. `on_b` says whether b could start each group.
fn rescue_sparing_b(two: Closet, on_b: List<Readiness>, fallbacks: [HostId?]) -> List<HostId?> {
  view = View {
    layout: Layout { is_up: [false, true, true], places: [none, none] },
    readiness: [[:unready, :unready], on_b, [:has_copies, :has_copies]],
    drained: [1],
    fallbacks,
  }

  rescue(two, view).places
}

test "a drained host only gets its own groups, and what's needed to keep a planned one up" {
  roomy = three_hosts(["s; on a; memory 1G; stateless", "t; on a; memory 1G; stateless"])
  expect rescue_sparing_b(roomy, [:has_copies, :has_copies], [1, none]) == [2, 2]
  expect rescue_sparing_b(roomy, [:first_choice, :has_copies], [2, 1]) == [1, 2]

  tight = three_hosts(["s; on a; memory 3G; stateless", "t; on b; memory 3G; stateless"])
  expect rescue_sparing_b(tight, [:has_copies, :has_copies], [1, 2]) == [2, 1]
  expect rescue_sparing_b(tight, [:has_copies, :unready], [1, 2]) == [1, 2]
  expect rescue_sparing_b(tight, [:has_copies, :unready], [1, none]) == [2, none]
}

// Host b has failed. Group 1 left its disk behind on a, and c has a newer copy and room for one
// group.
fn rescue_past_a(on_a: List<Readiness>, fallbacks: [HostId?]) -> List<HostId?> {
  sample = three_hosts([
    "s; on a; memory 3G; stateless",
    "t; on b; memory 3G; stateless",
    "u; on c; memory 3G; stateless",
  ])
  var view = View {
    layout: Layout { is_up: [true, false, true], places: [none, none, none] },
    readiness: [on_a, List.filled(3, Readiness.unready), List.filled(3, Readiness.has_copies)],
    outdone: Map.of_pairs([((0, 1), [2])]),
    fallbacks,
  }

  if fallbacks[0] is none { view.readiness[2][0] = :unready }
  rescue(sample, view).places
}

test "newer data gets the room, unless a more important or a planned group needs it" {
  only_t: List<Readiness> = [:unready, :has_copies, :unready]
  expect rescue_past_a([:unready, :has_copies, :has_copies], [none, 0, 2]) == [none, 2, 0]
  expect rescue_past_a(only_t, [none, 0, none]) == [none, 2, none]
  expect rescue_past_a(only_t, [none, 0, 2]) == [none, 0, 2]
  expect rescue_past_a(only_t, [2, 0, none]) == [2, 0, none]
}

test "a group is passed on to the newest data, even if another has to stay on its old disk" {
  sample = closet_of(
    "host a; memory 4G; host b; memory 1G; host c; memory 1G; host d; memory 1G;"
      + "service s; on a; memory 1G; stateless; service t; on a; memory 1G; stateless;"
      + "service u; on a; memory 1G; stateless"
  )
  (yes, no) = (Readiness.has_copies, Readiness.unready)
  view = View {
    layout: Layout { is_up: [true, true, true, true], places: [none, none, none] },
    readiness: [[yes, yes, no], [yes, no, no], [yes, no, no], [no, yes, yes]],
    outdone: Map.of_pairs([((0, 0), [1, 2]), ((1, 0), [2]), ((0, 1), [3])]),
    fallbacks: [0, 0, 3],
  }

  expect rescue(sample, view).places == [2, 0, 3]
}

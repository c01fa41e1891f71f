import ./playback { answer }
import ./samples { three_hosts }

// Hosts a and c are full, and b is empty.
fn busy(t: Str = "t; on a; memory 2G; needs radio; max-age 1h") -> Closet {
  three_hosts([
    "s; on a; memory 2G; max-age 1h; copy b 2d ago",
    t,
    "u; on c; memory 3G; stateless",
    "v; on c; memory 1G; stateless",
  ])
}

test "a refusal gives the first reason that's really so" {
  (before, service, host, reason) = each(
    ("0s crash a", "s", "a", "it isn't running"),
    ("24s freeze a", "s", "b", "it isn't running"),
    ("0s isolate a", "s", "b", "it isn't running"),
    ("0s freeze a; 25s thaw a", "s", "b", "it isn't running"),
    ("24s move s b", "s", "a", "it's already moving"),
    ("0s heal", "s", "a", "it's already there"),
    ("25s crash b", "t", "b", "b is off"),
    ("25s freeze b", "t", "b", "b is frozen"),
    ("0s drain b; 25s freeze b", "t", "b", "b is frozen"),
    ("0s drain b", "t", "b", "b is drained"),
    ("0s heal", "t", "b", "b has no radio"),
    ("0s heal", "t", "c", "c has no copy of t"),
    ("24s move u b", "s", "b", "b has only 1G left, of 2G needed"),
    ("24s move s b", "v", "a", "a has only 0M left, of 1G needed"),
  )
  expect answer(busy(), "{before}; 25s move {service} {host}")
    == "{service} can't move to {host}, since {reason}"
}

test "neither an old copy, a dead link nor an exact fit is a reason to refuse" {
  expect answer(busy(), "0s cut a b; 1m move s b") == "s is moving from a to b"
  expect answer(busy(), "1m move u b; 1m move v b") == "v is moving from c to b"
}

test "a takeover leaves no room for an unfinished move" {
  script = "0s stall-copies; 0s move s b; 0s crash c; 50s boot c"
  expect answer(busy(), "{script}; 1m move u b") == "u can't move to b, since it's already there"
  expect answer(busy(t: "t; on a; memory 1G; stateless"), "{script}; 1m move t b")
    == "t can't move to b, since b has only 0M left, of 1G needed"
}

test "an unfinished move ends after three takeover times, and gives up its room" {
  stalled = "0s stall-copies; 0s move s b"
  expect answer(busy(), "{stalled}; 120s move s b")
    == "s can't move to b, since it's already moving"
  expect answer(busy(), "{stalled}; 121s move s b") == "s is moving from a to b"
  expect answer(busy(), "{stalled}; 121s move u b") == "u is moving from c to b"
}

test "a move that a restart ended doesn't cut the next one short" {
  script = "0s stall-copies; 0s move s b; 1s boot a; 1m move s b; 150s move s b"
  expect answer(busy(), script) == "s can't move to b, since it's already moving"
}

test "a drain leaves out groups that are moving or stopping, and counts the moves under way" {
  expect answer(busy(), "1m move s b; 1m drain a")
    == "t stays on a\n  b has no radio\n  c has no copy of t"
  expect answer(busy(), "0s isolate a; 25s drain a") == ""
  expect answer(busy(), "1m move s b; 1m crash a; 1m drain c")
    == "u stays on c\n  a is off\n  b has only 1G left, of 3G needed\nv is moving from c to b"
}

test "a host that's off or frozen misses a drain or a refill" {
  (failure, power) = each(("crash", "off"), ("freeze", "frozen"))
  expect answer(busy(), "1m {failure} b; 1m {each("drain", "refill")} b")
    == "b misses the order, since it's {power}"
  expect answer(busy(), "1m {failure} b; 1m drain b; 1m boot b; 1m move s b")
    == "s is moving from a to b"
  expect answer(busy(), "0s drain b; 1m {failure} b; 1m refill b; 1m boot b; 1m move s b")
    == "s can't move to b, since b is drained"
}

test "a refill orders moves like any other, for the groups that are running elsewhere" {
  expect answer(busy(), "0s drain c; 1s refill c") == ""
  expect answer(busy(), "0s move u b; 1m refill c") == "u is moving from b to c"
  expect answer(busy(), "0s move u b; 1m refill c; 1m refill c")
    == "u can't move to c, since it's already moving"
}

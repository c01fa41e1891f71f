import random
import ./samples { random_closet, three_hosts }

fn sample() -> Closet { three_hosts(["s; on a; memory 1G; stateless"]) }

expect parse(sample(), " 1m30s  block c a") == Event { at: 90_000, action: :block(2, 0) }

test "every action is written as it's read" {
  text = each(
    "crash a",
    "boot b",
    "freeze c",
    "thaw a",
    "isolate b",
    "cut a c",
    "block b a",
    "lose 30%",
    "delay 5s",
    "stall-copies",
    "heal",
    "restore s b",
    "move s c",
    "drain a",
    "refill b",
  )
  expect parse(sample(), "0s {text}").action.words(sample()) == text
}

test "an order is written as it's read, whichever service and host it names" (seed: Int) {
  var rng = random.new(seed)
  drawn = random_closet(edit rng)
  verb = each("restore", "move")
  for service in drawn.groups.flat_map(group => group.services) {
    for host in drawn.hosts {
      text = "{verb} {service.name} {host.name}"
      expect parse(drawn, "0s {text}").action.words(drawn) == text
    }
  }
}

test "a wrong event is refused" {
  text = each(
    "",
    "1m",
    "crash a",
    "1m crash",
    "1m crash d",
    "1m cut a a",
    "1m lose 101%",
    "1m restore t a",
    "1m move t a",
    "1m move s d",
    "1m drain d",
    "1m refill s",
  )
  expect parse(sample(), text) fails BadEvent { .. }
}

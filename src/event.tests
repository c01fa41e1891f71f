import ./samples { three_hosts }

fn sample() -> Closet { three_hosts(["s; on a; memory 1G; stateless"]) }

expect parse(sample(), " 1m30s  block c a") == Event { at: 90_000, action: :block(2, 0) }

test "every action is written as it's read" {
  text = each(
    "crash a",
    "boot b",
    "freeze c",
    "thaw a",
    "isolate b",
    "cut a c",
    "block b a",
    "lose 30%",
    "delay 5s",
    "stall-copies",
    "heal",
    "restore s b",
  )
  expect parse(sample(), "0s {text}").action.words(sample()) == text
}

test "a wrong event is refused" {
  text = each(
    "",
    "1m",
    "crash a",
    "1m crash",
    "1m crash d",
    "1m cut a a",
    "1m lose 101%",
    "1m restore t a",
  )
  expect parse(sample(), text) fails BadEvent { .. }
}

expect Timing {}.fence_time() == 32_000
expect Timing { drift: 0 }.safe_wait() == 32_001
expect Timing { drift: 500_000 }.safe_wait() == 96_001
expect Timing { drift: 500_000 }.longest(1000) == 2002

test "no settings overflow" (timing: Timing, age: Milliseconds, wait: Wait) {
  expect timing.age_at_takeover(age) > age + timing.safe_wait()
  expect timing.age_at_takeover(age, wait) >= timing.age_at_takeover(age) + wait
}

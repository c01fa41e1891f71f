import ./samples { three_hosts }

test "a plan that doesn't fit protects nothing" {
  (lines, place, is_safe) = each<(Str, HostId?, Bool)>(
    ("memory 2G; stateless", some(1), true),
    ("memory 2G; stateless", none, false),
    ("memory 2G; stateless", some(0), false),
    ("memory 2049M; stateless", some(1), false),
    ("memory 2G; stateless; needs radio", some(1), false),
    ("memory 2G; max-age 1h; copy b 0s ago every 5m", some(1), true),
    ("memory 2G; max-age 1h; copy c 0s ago every 5m", some(1), false),
    ("memory 2G; max-age 1h; copy b 0s ago every 1h", some(1), false),
  )
  two = three_hosts(["s; on a; {lines}", "t; on b; memory 2G; stateless"])
  plans = [Plan { places: [place, 1] }, Plan { places: [0, 2] }, Plan { places: [0, 1] }]
  expect is_protected(two, plans, 0) == is_safe
}

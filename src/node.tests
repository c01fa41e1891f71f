import ./samples { three_hosts }

// Three nodes on one clock, whose messages arrive at once or never.
data Bench {
  sample: Closet,
  nodes: List<Node>,
  now: Int = 0,
  log: List<(Int, HostId, Notice)> = [],
}

fn Bench.new(disk: Str = "max-age 1h; copy c 1m ago every 5m") -> Bench {
  sample = three_hosts(["s; on a; memory 1G; {disk}"])
  var bench = Bench { sample, nodes: List.filled_by(3, me => Node(sample, me, 0)) }
  bench.run_until(10, (_, _) => true)
  expect bench.log == [(4, 0, :start(0, :latest_disks))]
  bench.log.clear()
  bench
}

fn Bench.run_until(edit self, seconds: Int, reaches: fn(HostId, HostId) -> Bool) {
  while @now < seconds * 1000 {
    for me in 0..3 {
      for notice in @nodes[me].tick(@sample, @now) {
        if notice is :start(_, _) | :stop(_) { @log.push((@now / 1000, me, notice)) }
      }

      poll = @nodes[me].poll(@now)
      for other in 0..3 {
        if other != me and not reaches(me, other) { continue }
        reply = @nodes[other].answer(me, poll, @now)
        if other == me or reaches(other, me) { @nodes[me].receive(other, reply) }
      }
    }

    @now += @sample.timing.heartbeat
  }
}

test "an isolated node stops its group before another takes over" {
  var bench = Bench()
  bench.run_until(200, (from, to) => from != 0 and to != 0)
  expect bench.log == [(28, 0, :stop(0)), (46, 2, :start(0, :young_copies))]
}

test "a node that's heard but can't hear lets go" {
  var bench = Bench()
  bench.run_until(200, (_, to) => to != 0)
  expect bench.log == [(28, 0, :stop(0)), (64, 2, :start(0, :young_copies))]
}

test "one broken link moves nothing" {
  var bench = Bench()
  bench.run_until(200, (from, to) => from == 1 or to == 1)
  expect bench.log.is_empty()
}

test "a node that reboots at once keeps its group" {
  var bench = Bench()
  bench.nodes[0].reboot(bench.sample, bench.now)
  bench.run_until(200, (_, _) => true)
  expect bench.log == [(14, 0, :start(0, :latest_disks))]
}

test "when the whole network comes back, the latest disk wins over a copy" {
  var bench = Bench()
  bench.run_until(100, (_, _) => false)
  bench.run_until(104, (from, to) => from != 0 and to != 0)
  bench.run_until(200, (_, _) => true)
  expect bench.log == [(28, 0, :stop(0)), (108, 0, :start(0, :latest_disks))]
}

test "two nodes that ask at once don't split the votes for good" {
  var bench = Bench("stateless")
  bench.run_until(44, (from, to) => from != 0 and to != 0)
  for me in 1..3 { bench.nodes[me].replicas[0].begin_asking() }
  bench.run_until(46, (_, _) => false)  // Each votes for itself.
  expect bench.nodes.map(member => member.replicas[0].lease.promise.to) == [0, 1, 2]
  bench.run_until(200, (from, to) => from != 0 and to != 0)
  expect bench.log == [(28, 0, :stop(0)), (82, 1, :start(0, :young_copies))]
}

test "two nodes that each left a group to the other don't wait for good" {
  var bench = Bench("stateless")
  bench.run_until(40, (from, to) => from != 0 and to != 0)
  bench.nodes[1].memory.fallbacks[0].host = 2
  bench.nodes[2].memory.fallbacks[0].host = 1
  bench.run_until(200, (from, to) => from != 0 and to != 0)
  expect bench.log == [(28, 0, :stop(0)), (86, 1, :start(0, :young_copies))]
}

test "a reply that was overtaken doesn't make a host look silent" {
  var bench = Bench()
  early = bench.nodes[1].answer(0, bench.nodes[0].poll(bench.now), bench.now)
  bench.run_until(60, (_, _) => true)
  bench.nodes[0].receive(1, early)
  expect bench.nodes[0].tick(bench.sample, bench.now) == []
}

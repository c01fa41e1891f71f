fn anywhere(sizes: [Int]) -> List<Need> { sizes.map(memory => Need { memory, hosts: [0, 1] }) }

expect pack([Need { memory: 1, hosts: [1, 0] }], [5, 5]).hosts == [1]
expect pack(anywhere([5, 5, 5, 1]), [6, 5]).hosts == [0, 1, none, 0]

test "earlier needs are moved to make room" {
  expect pack(anywhere([2, 2, 3, 3]), [5, 5]) == Packing { hosts: [0, 1, 1, 0], gave_up: false }
}

test "a search that runs out of steps says so, and keeps what it had" {
  expect pack(anywhere([2, 2, 3, 3, 1]), [5, 5], max_steps: 2)
    == Packing { hosts: [0, 0, 1, none, 0], gave_up: true }
}

type Small = Int where 0 <= it <= 12
data Drawn { memory: Small, is_barred: [Bool; 3] }

// Tries every way to give each need one of three hosts.
fn can_fit(needs: [Need], free: [Int]) -> Bool {
  for number in 0..Int(3).pow(needs.size) {
    var left = copy free, is_allowed = true
    for index, need in needs {
      host = number / Int(3).pow(index) % 3
      left[host] -= need.memory
      is_allowed = is_allowed and need.hosts.has(host)
    }

    if is_allowed and left.all(memory => memory >= 0) { return true }
  }

  false
}

test "agrees with trying every arrangement" (drawn: [Drawn; 7], room: [Small; 3]) {
  free: List<Int> = room.map(memory => memory + 6)
  all_hosts: List<HostId> = [0, 1, 2]
  needs = drawn.map(one => Need {
    memory: one.memory,
    hosts: all_hosts.filter(host => not one.is_barred[host]),
  })

  packed = pack(needs, free)

  var placed = List<Need>(), left = copy free
  for index, need in needs {
    expect (packed.hosts[index] is not none) == can_fit(placed + [need], free)
    host = packed.hosts[index] else continue
    placed.push(need)
    left[host] -= need.memory
    expect need.hosts.has(host) and left[host] >= 0
  }
}

// Fits amounts of memory onto hosts.
import ./lease { HostId }

// `hosts` are the ones that would do, best first.
pub data Need { memory: Int, hosts: List<HostId> }

// `hosts` has an entry for each need. If the search gave up, one that was left out might have fit.
pub data Packing { hosts: List<HostId?>, gave_up: Bool }

// Packing can take exponential time, and a node has to keep up its heartbeat.
const default_steps = 1_000_000

// The memory that `hosts`, which has an entry for each need so far, puts on one host.
pub spec fn load(needs: [Need], hosts: [HostId?], host: Int) -> Int {
  range_list(0, needs.size).sum(index => share(needs, hosts, host, index))
}

spec fn share(needs: [Need], hosts: [HostId?], host: Int, index: Int) -> Int {
  need = needs.get(index) else return 0
  if hosts.get(index) is some(some(chosen)) and chosen == host { need.memory } else { 0 }
}

pub spec fn is_allowed(needs: [Need], hosts: [HostId?]) -> Bool {
  every index, place in hosts {
    if place is some(host) { index < needs.size and needs[index].hosts.has(host) }
  }
}

// `left` is the memory that `hosts` leaves free. It's only negative where `free` already was.
spec fn is_left(needs: [Need], hosts: [HostId?], free: [Int], left: [Int]) -> Bool {
  left.size == free.size and every host, memory in left {
    memory == free[host] - load(needs, hosts, host) and memory >= min(free[host], 0)
  }
}

// The needs come most important first. One is left out only if there's no way to place it together
// with the earlier ones that were placed.
pub fn pack(needs: [Need], free: [Int], max_steps: Int = default_steps) -> Packing {
  claim result.hosts.size == needs.size and is_allowed(needs, result.hosts)
  claim every host, memory in free { load(needs, result.hosts, host) <= max(memory, 0) }

  var hosts = List<HostId?>(), left = copy free, budget = Budget { steps: max_steps }
  for index, need in needs {
    invariant hosts.size == index and is_allowed(needs, hosts) and is_left(needs, hosts, free, left)

    host = need.hosts.first_where(host => left[host] >= need.memory)
    proof load_of_next(needs, hosts, host)
    hosts.push(host)
    if host is some(chosen) {
      left[chosen] -= need.memory
    } else if rearrange(needs, hosts, free, edit budget) is some(search) {
      hosts = search.hosts
      left = search.left
    }
  }

  Packing { hosts, gave_up: budget.ran_out }
}

data Budget { steps: Int, ran_out: Bool = false }

fn Budget.spend(edit self) -> Bool {
  if @steps == 0 { @ran_out = true } else { @steps -= 1 }
  not @ran_out
}

data Search {
  hosts: List<HostId?>,
  left: List<Int>,
  dead_ends: Set<(Size, List<Int>)>,  // how many needs were waiting, and the memory left for them
}

// Makes room for the last entry of `hosts`, by placing the ones that have a host all over again.
fn rearrange(needs: [Need], hosts: [HostId?], free: [Int], edit budget: Budget) -> Search? {
  proved require hosts.last() is some(none)

  claim if result is some(search) {
    search.hosts.size == hosts.size
      and is_allowed(needs, search.hosts)
      and is_left(needs, search.hosts, free, search.left)
  }

  newest = hosts.size - 1
  if not needs[newest].hosts.any(host => free[host] >= needs[newest].memory) { return none }

  var waiting: List<Size> = [newest]
  for index, host in hosts {
    if host is not none { waiting.push(index) }
  }

  // The hardest go first, so that a dead end shows early.
  waiting.sort_by(index => (needs[index].hosts.size, -needs[index].memory))
  usable = List.filled_by(free.size, host => {
    if waiting.any(index => needs[index].hosts.has(host)) { free[host] } else { 0 }
  })

  if waiting.sum(index => needs[index].memory) > usable.sum() { return none }

  var search = Search { hosts: List.filled(hosts.size, none), left: copy free, dead_ends: Set() }
  if search.place_all(needs, waiting, edit budget) { search } else { none }
}

fn Search.place_all(edit self, needs: [Need], waiting: [Size], edit budget: Budget) -> Bool {
  proved require every index in waiting { index < @hosts.size and @hosts[index] is none }
  proved require every j in 0..waiting.size {
    every i in 0..j { waiting[i] != waiting[j] }
  }

  claim @hosts.size == old @hosts.size and @left.size == old @left.size
  claim result or (@hosts == old @hosts and @left == old @left)
  claim if is_allowed(needs, old @hosts) { is_allowed(needs, @hosts) }
  claim every host, memory in @left {
    memory + load(needs, @hosts, host) == (old @left)[host] + load(needs, old @hosts, host)
      and memory >= min((old @left)[host], 0)
  }

  index = waiting.first() else return true
  state = (waiting.size, copy @left)
  if @dead_ends.has(state) or not budget.spend() { return false }

  need = needs[index]
  for host in need.hosts {
    if @left[host] < need.memory { continue }
    @hosts[index] = host
    @left[host] -= need.memory
    if @place_all(needs, waiting[1..], edit budget) { return true }
    @hosts[index] = none
    @left[host] += need.memory
  }

  @dead_ends.add(state)
  false
}

proof fn load_of_next(needs: [Need], hosts: [HostId?], next: HostId?) {
  require hosts.size < needs.size

  claim every host: HostId {
    load(needs, hosts + [next], host)
      == load(needs, hosts, host) + (if next == host { needs[hosts.size].memory } else { 0 })
  } by {
    sum_differs_at(
      range_list(0, needs.size),
      hosts.size,
      index => share(needs, hosts + [next], host, index),
      index => share(needs, hosts, host, index),
    )
  }
}

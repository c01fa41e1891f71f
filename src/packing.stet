// Fits amounts of memory onto hosts.
import ./lease { HostId }

// `hosts` are the ones that would do, best first.
pub data Need { memory: Int, hosts: List<HostId> }

// `hosts` has an entry for each need. If the search gave up, one that was left out might have fit.
pub data Packing { hosts: List<HostId?>, gave_up: Bool }

// Packing can take exponential time, and a node has to keep up its heartbeat.
const default_steps = 1_000_000

// The needs come most important first. One is left out only if there's no way to place it together
// with the earlier ones that were placed.
pub fn pack(needs: [Need], free: [Int], max_steps: Int = default_steps) -> Packing {
  var hosts = List<HostId?>(), left = copy free, budget = Budget { steps: max_steps }
  for need in needs {
    host = need.hosts.first_where(host => left[host] >= need.memory)
    hosts.push(host)
    if host is some(chosen) {
      left[chosen] -= need.memory
    } else if rearrange(needs, hosts, free, edit budget) is some(search) {
      hosts = search.hosts
      left = search.left
    }
  }

  Packing { hosts, gave_up: budget.ran_out }
}

data Budget { steps: Int, ran_out: Bool = false }

fn Budget.spend(edit self) -> Bool {
  if @steps == 0 { @ran_out = true } else { @steps -= 1 }
  not @ran_out
}

data Search {
  hosts: List<HostId?>,
  left: List<Int>,
  dead_ends: Set<(Size, List<Int>)>,  // how many needs were waiting, and the memory left for them
}

// Makes room for the last entry of `hosts`, by placing the ones that have a host all over again.
fn rearrange(needs: [Need], hosts: [HostId?], free: [Int], edit budget: Budget) -> Search? {
  newest = hosts.size - 1
  if not needs[newest].hosts.any(host => free[host] >= needs[newest].memory) { return none }

  var waiting: List<Size> = [newest]
  for index, host in hosts {
    if host is not none { waiting.push(index) }
  }

  // The hardest go first, so that a dead end shows early.
  waiting.sort_by(index => (needs[index].hosts.size, -needs[index].memory))
  usable = List.filled_by(free.size, host => {
    if waiting.any(index => needs[index].hosts.has(host)) { free[host] } else { 0 }
  })

  if waiting.sum(index => needs[index].memory) > usable.sum() { return none }

  var search = Search { hosts: copy hosts, left: copy free, dead_ends: Set() }
  if search.place_all(needs, waiting, edit budget) { search } else { none }
}

fn Search.place_all(edit self, needs: [Need], waiting: [Size], edit budget: Budget) -> Bool {
  index = waiting.first() else return true
  state = (waiting.size, copy @left)
  if @dead_ends.has(state) or not budget.spend() { return false }

  need = needs[index]
  for host in need.hosts {
    if @left[host] < need.memory { continue }
    @hosts[index] = host
    @left[host] -= need.memory
    if @place_all(needs, waiting[1..], edit budget) { return true }
    @left[host] += need.memory
  }

  @dead_ends.add(state)
  false
}

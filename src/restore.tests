// Rule 2: what an order to restore a group excuses, tried on random closets from end to end.
import random
import ./closet { Closet, GroupId }
import ./event { Action, Event }
import ./faults { random_fault }
import ./lease { HostId }
import ./playback { play }
import ./samples { random_closet, strict_closet }
import ./simulation { Simulation }
import ./storm { random_events }

fn order_for(sample: Closet, id: GroupId, host: HostId) -> Action {
  :restore(id, host, sample.groups[id].services[0].name)
}

// The referee takes a node's word that it had an order, so this checks that against the log. An
// order only counts if it was given while the group was down, and it hasn't started anywhere since.
fn expect_starts_were_ordered(world: Simulation) {
  var orders = Map<(HostId, GroupId), Int>()  // when each unused one was given
  var is_down = world.closet.groups.map(_ => false)
  for entry in world.log {
    match entry.happening {
      :action(:restore(id, host, _)) => if is_down[id] { orders[(host, id)] = entry.at }
      :ended(_, id, _) => is_down[id] = true
      :action(:boot(booted)) => orders.retain(((host, _), _) => host != booted)
      :started(host, id, basis, _) => {
        is_down[id] = false
        order = orders.swap_remove((host, id))
        orders.retain(((_, ordered), _) => ordered != id)
        if basis is not :owners_order { continue }
        crystal = world.machines[host].clock
        lifetime = 2 * world.closet.timing.counted_takeover()
        expect order is some(given)
          and crystal.reading(entry.at) - crystal.reading(given) < lifetime
      }
      else => {}
    }
  }
}

test "in a storm, an order excuses the age of one start's copies and nothing else" (seed: Int) {
  var rng = random.new(seed)
  sample = random_closet(edit rng)
  events = random_events(sample, seed)
  orders = events.map(planned => Event {
    at: planned.at + rng.below(sample.timing.takeover()),
    action: order_for(sample, rng.below(sample.groups.size), rng.below(sample.hosts.size)),
  })

  end = simulation.settled_after(sample, events[events.size - 1].at)
  world = play(sample, events + orders, end, seed)
  expect_starts_were_ordered(world)
}

test "an order that's given just before or after a failure only counts if the group is down" (
  seed: Int,
) {
  var rng = random.new(seed)
  sample = strict_closet(edit rng)
  takeover = sample.timing.takeover()
  fault = random_fault(sample, sample.groups[0].home, edit rng)
  var events = fault.events(2 * takeover, 3 * takeover)
  events.push(Event { at: 0, action: :stall_copies })
  for host in 0..sample.hosts.size {
    events.push(Event {
      at: rng.between(takeover, 3 * takeover),
      action: order_for(sample, 0, host),
    })
  }

  world = play(sample, events, 5 * takeover, seed)
  expect_starts_were_ordered(world)
}

import random
import ./event { Event }
import ./playback { events_of }
import ./samples { random_closet, three_hosts }

// The lines of the section on old copies, if there is one.
fn listed_copies(world: Simulation) -> Text? {
  (_, rest) = report(world).cut_text("\n\nCopies older than max-age\n")
  (try rest).cut_text("\nNo service ran twice").0
}

// With no copying, each disk's age follows from the file, or from when its host crashed.
test "just the old copies of running services are listed, with their true ages" (seed: Int) {
  var rng = random.new(seed)
  sample = random_closet(edit rng)
  crash = Event { at: rng.below(minute), action: :crash(rng.below(sample.hosts.size)) }
  end = crash.at + rng.below(6 * sample.timing.takeover())
  world = simulation.run(sample, [Event { at: 0, action: :stall_copies }, crash], end, seed)
  var expected = ""
  for id, group in sample.groups {
    last = last_run(world, id)
    if last.ended is not none { continue }
    for service in group.services {
      storage = service.storage else continue
      for host, listed in sample.hosts {
        kept = storage.copy_on(host, group.home) else continue
        age = if host == group.home { end - crash.at } else { end + kept.age }
        if host == last.host or age <= storage.max_age { continue }
        expected.add("  {listed.name}'s copy of {service.name} is {time_text(age)} old ")
        expected.add("(max-age {time_text(storage.max_age)})\n")
      }
    }
  }

  expect listed_copies(world) == if expected.is_empty() { none } else { some(expected) }
}

test "a disk that was left behind is listed until a copy replaces it" {
  sample = three_hosts(["s; on a; memory 1G; max-age 10m; copy b 0s ago every 2m"])
  events = events_of(sample, "1m crash a; 30m boot a")
  expect listed_copies(simulation.run(sample, events, 30 * minute, 1))
    == "  a's copy of s is 29m old (max-age 10m)\n"
  expect listed_copies(simulation.run(sample, events, 31 * minute, 1)) is none
}

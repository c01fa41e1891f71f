// The ways for a machine to fail, and failures that are drawn from them for the other tests.
//
// A test that names a seed pins a past bug. So that it keeps drawing the same events, don't change
// what a list here has, its order, or the order of the draws.
import random
import ./closet { Closet }
import ./event { Action, Event }
import ./lease { HostId }
import ./samples { longest_wait }
import ./units { second }

pub type Way =
  | crash
  | reboot
  | freeze
  | freeze_until_reboot
  | isolation
  | isolation_until_cut(HostId)  // When it returns, its link to that host is still broken.
  | deafness
  | muteness
  | cut(HostId)
  | blocks(List<(HostId, HostId)>)  // from, to
  | stalled_copies

// What happens when a machine fails, and when it returns.
pub data Fault { failure: List<Action>, repair: List<Action> }

pub fn Fault.new(sample: Closet, host: HostId, way: Way) -> Fault {
  match way {
    :crash => Fault { failure: [:crash(host)], repair: [:boot(host)] }
    :reboot => Fault { failure: [:boot(host)], repair: [] }
    :freeze => Fault { failure: [:freeze(host)], repair: [:thaw(host)] }
    :freeze_until_reboot => Fault { failure: [:freeze(host)], repair: [:boot(host)] }
    :isolation => Fault { failure: [:isolate(host)], repair: [:heal] }
    :isolation_until_cut(other) => Fault {
      failure: [:isolate(host)],
      repair: [:heal, :cut(host, other)],
    }
    :deafness => Fault(sample, host, :blocks(links_to(sample, host)))
    :muteness => Fault(sample, host, :blocks(links_from(sample, host)))
    :cut(other) => Fault { failure: [:cut(other, host)], repair: [:heal] }
    :blocks(links) => Fault {
      failure: links.map(((from, to)) => Action.block(from, to)),
      repair: [:heal],
    }
    :stalled_copies => Fault { failure: [:stall_copies], repair: [:heal] }
  }
}

fn links_to(sample: Closet, host: HostId) -> List<(HostId, HostId)> {
  List.filled_by(sample.hosts.size, other => (other, host))
}

fn links_from(sample: Closet, host: HostId) -> List<(HostId, HostId)> {
  List.filled_by(sample.hosts.size, other => (host, other))
}

pub fn Fault.draw(sample: Closet, host: HostId, ways: [Way], edit rng: random.Rng) -> Fault {
  Fault(sample, host, ways[rng.below(ways.size)])
}

pub fn Fault.for_good(self, at: Int) -> List<Event> { @failure.map(action => Event { at, action }) }

pub fn Fault.events(self, at: Int, away: Int) -> List<Event> {
  @for_good(at) + @repair.map(action => Event { at: at + away, action })
}

// The others stop hearing from the machine.
pub const silences: List<Way> = [:crash, :isolation, :freeze]

// The same ways, in the order that the seeds of the tests of moves and waits were found with.
pub const silences_reordered: List<Way> = [:crash, :freeze, :isolation]

// Any way in which just this machine fails.
pub fn random_fault(sample: Closet, host: HostId, edit rng: random.Rng) -> Fault {
  links = (links_to(sample, host) + links_from(sample, host)).filter(_ => rng.chance(0.5))
  other = rng.below(sample.hosts.size)
  ways: List<Way> = [
    :crash,
    :reboot,
    :freeze,
    :freeze_until_reboot,
    :isolation,
    :isolation_until_cut(other),
    :deafness,
    :muteness,
    :blocks(links),
  ]
  Fault.draw(sample, host, ways, edit rng)
}

// A move's new host fails, or its link to the old one or the copying does.
pub fn random_move_fault(sample: Closet, from: HostId, to: HostId, edit rng: random.Rng) -> Fault {
  on_the_way: List<Way> = [
    :cut(from),
    :blocks([(from, to)]),
    :blocks([(to, from)]),
    :stalled_copies,
  ]
  Fault.draw(sample, to, silences_reordered + [:deafness, :muteness] + on_the_way, edit rng)
}

// One machine fails, and comes back before, during or just after the takeover.
pub fn random_outage(sample: Closet, lost: HostId, at: Int, edit rng: random.Rng) -> List<Event> {
  fault = Fault.draw(sample, lost, silences + [:freeze_until_reboot], edit rng)
  fault.events(at, away: rng.below(sample.timing.takeover() * 5 / 4))
}

// One machine fails several times in quick succession, and is back at the end.
pub fn random_outages(
  sample: Closet,
  lost: HostId,
  rounds: Int,
  edit rng: random.Rng,
) -> List<Event> {
  var events = List<Event>(), at = rng.below(130 * second)
  for round in 0..rounds {
    if round > 0 {
      at += rng.below(sample.timing.takeover() / [1, 4][rng.below(2)])
    }

    events += random_outage(sample, lost, at, edit rng)
    at = events[events.size - 1].at
  }

  events
}

// Machines fail and return a few at a time, often with long enough between for a takeover, so that
// groups move on and leave their disks behind.
pub fn random_upheaval(sample: Closet, edit rng: random.Rng) -> List<Event> {
  (hosts, takeover) = (sample.hosts.size, sample.timing.takeover())
  var events = List<Event>(), at = 0, away = List<HostId>()
  for _ in 0..rng.between(3, 10) {
    at += rng.below([takeover / 4, takeover, 3 * takeover + longest_wait(sample)][rng.below(3)])
    for _ in 0..rng.between(1, 2) {
      (host, other, id) = (rng.below(hosts), rng.below(hosts), rng.below(sample.groups.size))
      others: List<Action> = [
        :move(id, host, sample.groups[id].services[0].name),
        :drain(host),
        :cut(host, other),
        :heal,
      ]
      if rng.chance(0.2) {
        events.push(Event { at, action: others[rng.below(others.size)] })
      } else if rng.below(hosts) < 2 * away.size {
        back = rng.below(away.size)
        events.push(Event { at, action: :boot(away.remove(back)) })
      } else {
        away.push_unique(host)
        events.push(Event { at, action: :crash(host) })
      }
    }
  }

  events
}

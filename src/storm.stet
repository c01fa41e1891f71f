// Throws random failures at a closet, to look for a broken rule.
import random
import ./closet { Closet }
import ./event { Action, Event }
import ./run_report
import ./simulation
import ./units { Milliseconds, second, time_text }

const faults_per_storm = 30

pub data Report { text: Text, is_rule_broken: Bool }

// Stops at the first storm that breaks a rule, and says how to replay it.
pub fn report(closet: Closet, storms: Int, seed: Int) -> Report {
  var seeds = random.new(seed), restarts = 0
  for _ in 0..storms {
    storm_seed = seeds.below(1_000_000_000)
    events = random_events(closet, storm_seed)
    end = simulation.settled_after(closet, events.last()?.at else 0)
    world = simulation.run(closet, events, end, storm_seed)
    if not world.referee.violations.is_empty() {
      script = events.map(planned => "'{time_text(planned.at)} {planned.action.words(closet)}'")
      replay = "To see it, give the run command --seed {storm_seed} {script.join(" ")}\n"
      return Report { text: run_report.verdict(world) + replay, is_rule_broken: true }
    }

    restarts += world.log.count(entry => entry.happening is :started(_, _, _, _))
  }

  Report {
    text: "No rule was broken in {storms.with_noun("storm", "storms")}, with {restarts.with_noun("restart", "restarts")}.\n",
    is_rule_broken: false,
  }
}

// The owner's orders come shortly before a fault or a repair, so that it lands during their moves.
pub fn random_events(closet: Closet, seed: Int) -> List<Event> {
  var rng = random.stream(seed, 2), events = List<Event>()
  takeover = closet.timing.takeover().ceil_div(second)
  for fault in random_faults(closet, seed) {
    events.push(fault)
    if rng.chance(0.5)
        and Milliseconds.of(fault.at - rng.below(2 * takeover) * second) is some(at) {
      events.push(Event { at, action: random_order(closet, edit rng) })
    }
  }

  events.sorted_by(planned => planned.at)
}

// Refills are likelier than drains, so that there's often somewhere to move to.
fn random_order(closet: Closet, edit rng: random.Rng) -> Action {
  host = rng.below(closet.hosts.size)
  id = rng.below(closet.groups.size)
  match rng.below(6) {
    0 => :drain(host)
    1 | 2 => :refill(host)
    else => :move(id, host, closet.groups[id].services[0].name)
  }
}

// Most faults come close together, to land in the middle of a takeover. A storm is cut short only
// if it outlasts the latest time that an event can have.
fn random_faults(closet: Closet, seed: Int) -> List<Event> {
  var rng = random.stream(seed, 1), events = List<Event>(), at = 0
  takeover = closet.timing.takeover().ceil_div(second)
  for _ in 0..faults_per_storm {
    longest_gap = if rng.chance(0.2) { 6 * takeover } else { takeover }
    at += rng.below(longest_gap) * second
    time = Milliseconds.of(at) else break
    events.push(Event { at: time, action: random_action(closet, edit rng) })
  }

  events
}

// Repairs are likelier than any one fault, so that the cluster often has a majority.
fn random_action(closet: Closet, edit rng: random.Rng) -> Action {
  host = rng.below(closet.hosts.size)
  other = rng.below(closet.hosts.size)
  match rng.below(20) {
    0 | 1 => :crash(host)
    2..=5 => :boot(host)
    6 => :freeze(host)
    7 | 8 => :thaw(host)
    9 | 10 => :isolate(host)
    11 if host != other => :cut(host, other)
    12 if host != other => :block(host, other)
    13 => :lose(rng.between(10, 80))
    14 => :delay(rng.between(1, 2 * closet.timing.lease / second) * second)
    15 => :stall_copies
    else => :heal
  }
}

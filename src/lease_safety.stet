// The proof that one group's leases are safe, in a cluster of any size. Each step that a lease or
// a clock can take has a lemma here, which src/cluster.stet applies to the real nodes.
import ./lease { HostId, Lease, Promise, Vote }
import ./timing { Timing }
import ./units { Nanoseconds, million }

// The voter has reached `turn`, and if it's still there, it's on the side of `holder`.
spec fn was_given(turn: Int, holder: HostId, promise: Promise) -> Bool {
  turn < promise.turn or (turn == promise.turn and promise.to == holder)
}

// The fastest clock takes at least as long to count `wait` as the slowest takes to count `fence`.
spec fn outlasts(timing: Timing, wait: Int, fence: Int) -> Bool {
  opaque
  wait * (million - timing.drift) >= fence * (million + timing.drift)
}

// The heart of the proof: while a vote can keep a service alive, its promise has longer to run.
spec fn is_honored(
  timing: Timing,
  vote: Vote,
  holder: HostId,
  holder_clock: Int,
  promise: Promise,
  voter_clock: Int,
) -> Bool {
  fence = (vote.asked_at + timing.fence_time()) * million - holder_clock
  wait = promise.until * million - voter_clock
  was_given(vote.turn, holder, promise)
    and (fence <= 0 or (vote.turn == promise.turn and wait > 0 and outlasts(timing, wait, fence)))
}

// The host that last ran the services, and which voters backed it then.
pub spec data LastRun { host: HostId, witnesses: List<Bool> }

// Every node's lease on one group, at one moment.
pub spec data Election {
  timing: Timing,
  leases: List<Lease>,
  clocks: List<Nanoseconds>,
  last_run: LastRun,
}

pub spec fn Election.honors(self, voter: HostId, holder: HostId, vote: Vote) -> Bool {
  @clocks.size == @leases.size
    and voter < @leases.size
    and holder < @leases.size
    and is_honored(@timing, vote, holder, @clocks[holder], @leases[voter].promise, @clocks[voter])
    // A voter doesn't start the services while its vote for another node counts.
    and if voter != holder and @clocks[holder] / million < vote.asked_at + @timing.lease {
      @leases[voter].is_described_by(vote)
    }
}

// The turn that the last runner found the voter in.
spec fn Election.turn_at_last_run(self, voter: HostId) -> Int {
  runner = @leases.get(@last_run.host) else return 0
  runner.voters.get(voter)?.turn_at_last_run else 0
}

// What's true from the start, and after every step.
pub spec fn Election.is_sound(self) -> Bool {
  opaque
  @clocks.size == @leases.size
    and @last_run.witnesses.size == @leases.size
    and 2 * @last_run.witnesses.count(backed => backed) > @leases.size
    and @last_run.host < @leases.size
    and every holder, node in @leases {
      node.me == holder
        and node.timing == @timing
        and node.voters.size == @leases.size
        and (node.promise.until - @timing.safe_wait()) * million <= @clocks[holder]
        and every at, voter in node.voters {
          (if voter.vote is some(vote) { @honors(at, holder, vote) })
            and was_given(voter.turn_at_last_run, holder, @leases[at].promise)
            // The witnesses have changed sides since any node but the last runner ran.
            and if holder != @last_run.host and @last_run.witnesses[at] {
              voter.turn_at_last_run < @turn_at_last_run(at)
            }
            // The last runner ran in a later turn than any in which it backed another node's run.
            and if holder != at and at == @last_run.host {
              voter.turn_at_last_run < @leases[at].ran_in()
            }
        }
    }
}

// It's still sound, and still honors the votes that may be in the network.
pub spec fn Election.follows(self, before: Election) -> Bool {
  @is_sound() and every voter in 0..before.leases.size {
    every holder in 0..before.leases.size {
      every vote: Vote {
        if before.honors(voter, holder, vote) { @honors(voter, holder, vote) }
      }
    }
  }
}

pub spec fn Election.is_held_by(self, host: HostId) -> Bool {
  @leases.get(host) is some(node)
    and node.deadline is some(deadline)
    and @clocks.get(host) is some(clock)
    and clock / million < deadline
}

pub proof fn at_first(election: Election) {
  spec home = election.last_run.host

  require election.clocks.size == election.leases.size, home < election.leases.size
  require election.last_run.witnesses.size == election.leases.size
  require every backed in election.last_run.witnesses { backed }
  require every me, node in election.leases {
    node.is_new(election.timing, election.leases.size, me, home, election.clocks[me] / million)
  }

  claim election.is_sound()
}

pub proof fn has_one_holder(election: Election, a: HostId, b: HostId) {
  require election.is_sound(), election.is_held_by(a), election.is_held_by(b)

  claim a == b

  deadline_a = election.leases[a].deadline else return
  deadline_b = election.leases[b].deadline else return

  // Some voter is behind both deadlines, and it can only be keeping one promise.
  majorities_meet(
    election.leases[a].voters,
    voter => voter.covers(election.timing, deadline_a),
    election.leases[b].voters,
    voter => voter.covers(election.timing, deadline_b),
  )
}

// A node that concludes that it was the last to run the services is right.
pub proof fn knows_who_ran_last(election: Election, host: HostId) {
  require election.is_sound(), host < election.leases.size
  require election.leases[host].ran_last(election.clocks[host] / million)

  claim host == election.last_run.host

  now = election.clocks[host] / million

  // If every voter stood by, so did the last runner, whose vote says when it ran.
  voters = election.leases[host].voters
  if voters.all(voter => voter.has_stood_by(election.timing, now)) {
    prove voters[election.last_run.host].has_stood_by(election.timing, now)  // It's a voter too.
    return
  }

  // One of its loyal voters is a witness, who would have changed sides for any other runner.
  majorities_meet(
    voters,
    voter => voter.is_loyal(election.timing, now),
    election.last_run.witnesses,
    backed => backed,
  )
}

// A node that concludes that it inherits from the last to run the services is right.
pub proof fn inherits_from_last_runner(election: Election, host: HostId, from: HostId) {
  require election.is_sound(), host < election.leases.size
  require election.leases[host].is_heir(from, election.clocks[host] / million)

  claim from == election.last_run.host

  // One of the voters that came straight from the giver is a witness. It had no turn in between in
  // which to back any other runner.
  now = election.clocks[host] / million
  voters = election.leases[host].voters
  turns = voters[from].vote?.handover else return
  prove every at, voter in election.leases[from].voters { turns.get(at) == voter.turn_at_last_run }

  majorities_meet(
    range_list(0, voters.size)
      .map(at => voters[at].is_straight_from(turns[at], election.timing, now)),
    came => came,
    election.last_run.witnesses,
    backed => backed,
  )
}

// Each clock kept to the limit while it went from `before` to `after`, in `passed` milliseconds.
pub spec fn keep_time(
  timing: Timing,
  before: [Nanoseconds],
  after: [Nanoseconds],
  passed: Int,
) -> Bool {
  passed >= 0 and after.size == before.size and every at, clock in after {
    passed * (million - timing.drift) <= clock - before[at] <= passed * (million + timing.drift)
  }
}

pub proof fn after_time(before: Election, clocks: [Nanoseconds], passed: Int) {
  require before.is_sound(), keep_time(before.timing, before.clocks, clocks, passed)

  claim Election { ..before, clocks }.follows(before)

  after = Election { ..before, clocks }
  prove every voter, node in before.leases {
    every holder in 0..before.leases.size {
      every vote: Vote {
        if before.honors(voter, holder, vote) { after.honors(voter, holder, vote) }
      }
    }
  } by {
    // The voter gains no more than the fastest clock, and the holder no less than the slowest.
    still_outlasts(
      before.timing,
      passed,
      node.promise.until * million - before.clocks[voter],
      (vote.asked_at + before.timing.fence_time()) * million - before.clocks[holder],
      clocks[voter] - before.clocks[voter],
      clocks[holder] - before.clocks[holder],
    )
  }
}

// No time has passed, and no lease but the host's has changed.
pub spec fn Election.differs_at(self, before: Election, host: HostId) -> Bool {
  @timing == before.timing
    and @clocks == before.clocks
    and host < @leases.size
    and @leases.size == before.leases.size
    and host < @clocks.size
    and every at, node in @leases { at == host or node == before.leases[at] }
}

pub proof fn after_vote(
  before: Election,
  after: Election,
  voter: HostId,
  holder: HostId,
  asked_at: Int,
) {
  require before.is_sound(), after.differs_at(before, voter), after.last_run == before.last_run
  require after.leases[voter].has_voted(
    before.leases[voter],
    holder,
    before.clocks[voter] / million,
  )
  require holder < before.clocks.size, asked_at * million <= before.clocks[holder]

  claim after.follows(before)
  claim every vote: Vote {
    if after.leases[voter].stands_behind(vote, asked_at) { after.honors(voter, holder, vote) }
  }

  keeps_its_word(before.leases[voter], before.clocks[voter])
  outlasts_at_first(
    before.timing,
    after.leases[voter].promise.until * million - before.clocks[voter],
    (asked_at + before.timing.fence_time()) * million - before.clocks[holder],
  )
}

pub proof fn after_collect(before: Election, after: Election, voter: HostId, holder: HostId) {
  require before.is_sound(), after.differs_at(before, holder), after.last_run == before.last_run
  require after.leases[holder].has_collected(before.leases[holder], voter)

  spec held = after.leases[holder].voters.get(voter)?.vote

  require if held is some(vote) {
    held == before.leases[holder].voters.get(voter)?.vote or before.honors(voter, holder, vote)
  }

  claim after.follows(before)
}

pub spec fn Election.run_by(self, host: HostId) -> LastRun {
  require host < @leases.size, host < @clocks.size

  now = @clocks[host] / million
  LastRun { host, witnesses: @leases[host].voters.map(voter => voter.is_backer(@timing, now)) }
}

pub proof fn after_hold(before: Election, after: Election, host: HostId) {
  require before.is_sound(), after.differs_at(before, host), after.last_run == before.run_by(host)
  require after.leases[host].has_held(before.leases[host], before.clocks[host] / million)

  claim after.follows(before)
}

pub proof fn after_reboot(before: Election, after: Election, host: HostId) {
  require before.is_sound(), after.differs_at(before, host), after.last_run == before.last_run
  require after.leases[host].has_rebooted(before.leases[host], before.clocks[host] / million)

  claim after.follows(before)

  keeps_its_word(before.leases[host], before.clocks[host])
}

// Starting the safe wait again honors every vote that the promise did.
proof fn keeps_its_word(node: Lease, clock: Nanoseconds) {
  require (node.promise.until - node.timing.safe_wait()) * million <= clock

  claim every fence: Int {
    if outlasts(node.timing, node.promise.until * million - clock, fence) {
      outlasts(node.timing, (clock / million + node.timing.safe_wait()) * million - clock, fence)
    }
  }
}

proof fn outlasts_at_first(timing: Timing, wait: Int, fence: Int) {
  require wait >= (timing.safe_wait() - 1) * million, fence <= timing.fence_time() * million

  claim wait > 0 and outlasts(timing, wait, fence)
}

proof fn still_outlasts(
  timing: Timing,
  passed: Int,
  wait: Int,
  fence: Int,
  waited: Int,
  fenced: Int,
) {
  require waited <= passed * (million + timing.drift), fenced >= passed * (million - timing.drift)

  claim if outlasts(timing, wait, fence) {
    outlasts(timing, wait - waited, fence - fenced) and (fence <= fenced or wait > waited)
  }
}

proof fn majorities_meet<A: Exact, B: Exact>(xs: [A], f: fn(A) -> Bool, ys: [B], g: fn(B) -> Bool) {
  require xs.size == ys.size, xs.count(f) + ys.count(g) > xs.size

  claim any at in 0..xs.size { f(xs[at]) and g(ys[at]) }

  last = xs.size - 1
  if not (f(xs[last]) and g(ys[last])) { majorities_meet(xs[..last], f, ys[..last], g) }
}

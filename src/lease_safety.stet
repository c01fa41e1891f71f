// The proof that leases are safe in a whole cluster, of any size.
//
// A Cluster holds the real Lease of every node, and its methods are all that can happen to them,
// in any order. A message may be lost, repeated or delayed for any time, a node may ask whenever
// it likes, and each clock may change speed within the limit. The program doesn't run this module.
import ./lease { HostId, Lease, Promise, Vote }
import ./timing { Timing }
import ./units { million }

pub data Ballot { voter: HostId, holder: HostId, vote: Vote }

// The voter has reached `turn`, and if it's still there, it's on the side of `holder`.
spec fn was_given(turn: Int, holder: HostId, promise: Promise) -> Bool {
  turn < promise.turn or (turn == promise.turn and promise.to == holder)
}

// The fastest clock takes at least as long to count `wait` as the slowest takes to count `fence`.
spec fn outlasts(timing: Timing, wait: Int, fence: Int) -> Bool {
  opaque
  wait * (million - timing.drift) >= fence * (million + timing.drift)
}

// The heart of the proof: while a vote can keep a service alive, its promise has longer to run.
spec fn is_honored(
  timing: Timing,
  vote: Vote,
  holder: HostId,
  holder_clock: Int,
  promise: Promise,
  voter_clock: Int,
) -> Bool {
  fence = (vote.asked_at + timing.fence_time()) * million - holder_clock
  wait = promise.until * million - voter_clock
  was_given(vote.turn, holder, promise)
    and (fence <= 0 or (vote.turn == promise.turn and wait > 0 and outlasts(timing, wait, fence)))
}

pub type Cluster {
  timing: Timing,
  leases: List<Lease>,
  clocks: List<Size>,     // in nanoseconds
  ballots: List<Ballot>,  // every vote that was ever sent
  last_runner: HostId,
  witnesses: List<Bool>,  // the voters that backed it then
}
  claim @clocks.size == @leases.size and @witnesses.size == @leases.size
  claim every at, node in @leases {
    node.timing == @timing
      and node.voters.size == @leases.size
      and (node.promise.until - @timing.safe_wait()) * million <= @clocks[at]
  }

  // Every vote is honored, whether it's in the network or has been collected.
  claim every sent in @ballots {
    sent.voter < @leases.size
      and sent.holder < @leases.size
      and is_honored(
        @timing,
        sent.vote,
        sent.holder,
        @clocks[sent.holder],
        @leases[sent.voter].promise,
        @clocks[sent.voter],
      )
  }
  claim every holder, node in @leases {
    every at, voter in node.voters {
      if voter.vote is some(vote) {
        is_honored(@timing, vote, holder, @clocks[holder], @leases[at].promise, @clocks[at])
      }
    }
  }

  // A majority has changed sides since any node but the last runner ran.
  claim 2 * @witnesses.count(backed => backed) > @leases.size
  claim every holder, node in @leases {
    every at, voter in node.voters {
      was_given(voter.turn_at_last_run, holder, @leases[at].promise)
        and if holder != @last_runner and @witnesses[at] {
          voter.turn_at_last_run < @leases[at].promise.turn
        }
    }
  }

pub fn Cluster.reading(self, host: HostId) -> Int { @clocks[host] / million }

// Rule 1: at no moment may two machines be running the services.
pub proof fn never_runs_twice(cluster: Cluster, a: HostId, b: HostId) {
  require a < cluster.leases.size, b < cluster.leases.size
  require cluster.leases[a].may_be_running(cluster.reading(a))
  require cluster.leases[b].may_be_running(cluster.reading(b))

  claim a == b

  deadline_a = cluster.leases[a].deadline else return
  deadline_b = cluster.leases[b].deadline else return
  majorities_meet(
    cluster.leases[a].voters,
    voter => voter.covers(cluster.timing, deadline_a),
    cluster.leases[b].voters,
    voter => voter.covers(cluster.timing, deadline_b),
  )
}

// Rule 3: a node that concludes that it was the last to run the services is right.
pub proof fn knows_who_ran_last(cluster: Cluster, host: HostId) {
  require host < cluster.leases.size
  require cluster.leases[host].ran_last(cluster.reading(host))

  claim host == cluster.last_runner

  now = cluster.reading(host)
  majorities_meet(
    cluster.leases[host].voters,
    voter => voter.is_loyal(cluster.timing, now),
    cluster.witnesses,
    backed => backed,
  )
}

pub fn Cluster.new(timing: Timing, take clocks: List<Size>, home: HostId) -> Cluster {
  require home < clocks.size

  hosts = clocks.size
  leases = List.filled_by(hosts, me => Lease(timing, hosts, me, home, clocks[me] / million))
  Cluster {
    timing,
    leases,
    clocks,
    ballots: [],
    last_runner: home,
    witnesses: List.filled(hosts, true),
  }
}

// One true millisecond passes, after which the clocks show `clocks`.
pub fn Cluster.pass_time(edit self, take clocks: List<Size>) {
  require clocks.size == @clocks.size
  require every at, clock in clocks {
    million - @timing.drift <= clock - @clocks[at] <= million + @timing.drift
  }

  prove every voter, node in @leases {
    every holder in 0..@leases.size {
      every vote: Vote {
        if is_honored(@timing, vote, holder, @clocks[holder], node.promise, @clocks[voter]) {
          is_honored(@timing, vote, holder, clocks[holder], node.promise, clocks[voter])
        }
      }
    }
  } by {
    // The voter gains no more than the fastest clock, and the holder no less than the slowest.
    still_outlasts(
      @timing,
      node.promise.until * million - @clocks[voter],
      (vote.asked_at + @timing.fence_time()) * million - @clocks[holder],
      clocks[voter] - @clocks[voter],
      clocks[holder] - @clocks[holder],
    )
  }

  @clocks = clocks
}

// A voter gets a request that `holder` made at any time in the past.
pub fn Cluster.ask(edit self, voter: HostId, holder: HostId, asked_at: Int) {
  require voter < @leases.size, holder < @leases.size, asked_at <= @reading(holder)

  now = @reading(voter)
  proof keeps_its_word(@leases[voter], @clocks[voter])
  proof outlasts_at_first(
    @timing,
    (now + @timing.safe_wait()) * million - @clocks[voter],
    (asked_at + @timing.fence_time()) * million - @clocks[holder],
  )
  vote = @leases[voter].vote(holder, asked_at, now) else return
  @ballots.push(Ballot { voter, holder, vote })
}

// A vote arrives. It stays in the network, and may arrive again.
pub fn Cluster.deliver(edit self, ballot: Size) {
  sent = @ballots[ballot]
  @leases[sent.holder].collect(sent.voter, sent.vote)
}

// A node tries to start the services, or to keep them running.
pub fn Cluster.hold(edit self, host: HostId) {
  now = @reading(host)
  witnesses = @leases[host].voters.map(voter => voter.backs(@timing, now))
  if @leases[host].hold(now) {
    @last_runner = host
    @witnesses = witnesses
  }
}

pub fn Cluster.reboot(edit self, host: HostId) {
  now = @reading(host)
  proof keeps_its_word(@leases[host], @clocks[host])
  @leases[host].reboot(now)
}

// Starting the safe wait again honors every vote that the promise did.
proof fn keeps_its_word(node: Lease, clock: Size) {
  require (node.promise.until - node.timing.safe_wait()) * million <= clock

  claim every fence: Int {
    if outlasts(node.timing, node.promise.until * million - clock, fence) {
      outlasts(node.timing, (clock / million + node.timing.safe_wait()) * million - clock, fence)
    }
  }
}

proof fn outlasts_at_first(timing: Timing, wait: Int, fence: Int) {
  require wait >= (timing.safe_wait() - 1) * million, fence <= timing.fence_time() * million

  claim wait > 0 and outlasts(timing, wait, fence)
}

proof fn still_outlasts(timing: Timing, wait: Int, fence: Int, waited: Int, fenced: Int) {
  require waited <= million + timing.drift, fenced >= million - timing.drift

  claim if outlasts(timing, wait, fence) {
    outlasts(timing, wait - waited, fence - fenced) and (fence <= fenced or wait > waited)
  }
}

proof fn majorities_meet<A: Exact, B: Exact>(xs: [A], f: fn(A) -> Bool, ys: [B], g: fn(B) -> Bool) {
  require xs.size == ys.size, xs.count(f) + ys.count(g) > xs.size

  claim any at in 0..xs.size { f(xs[at]) and g(ys[at]) }

  last = xs.size - 1
  if not (f(xs[last]) and g(ys[last])) { majorities_meet(xs[..last], f, ys[..last], g) }
}

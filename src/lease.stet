// The right to run one group of services, as one node sees it. Every node is both a voter and a
// possible holder. This is all that keeps a service off two machines: the rest of a node only
// decides when to ask. Times are readings of this node's own clock, in milliseconds.
import ./timing { Timing }

// A host's position in the input.
pub type HostId = Size

// `asked_at` is the asker's reading, sent back to it, so time spent in the network shortens a vote.
// `turn` goes up each time that the voter changes sides, and `ran_in` is the turn in which it last
// ran the services itself. A voter that's handing them to the asker adds the turn that every voter
// was in then.
pub data Vote { asked_at: Int, turn: Int, ran_in: Int, handover: Frozen<List<Int>>? = none }

// A voter's word that it won't vote for anybody else before `until`.
pub data Promise { to: HostId, until: Int, turn: Int }

// What a possible holder knows of one voter. Turns start at 1, so 0 matches none of them.
pub data Voter { vote: Vote?, turn_at_last_run: Int }

pub fn Voter.backs(self, timing: Timing, now: Int) -> Bool {
  @vote is some(vote) and now < vote.asked_at + timing.lease
}

// Whether it backs this node, and has backed no other since the services last ran here.
pub fn Voter.is_loyal(self, timing: Timing, now: Int) -> Bool {
  @backs(timing, now) and @vote is some(vote) and vote.turn == @turn_at_last_run
}

// Whether it backs this node, and hasn't run the services itself since they last ran here.
pub fn Voter.has_stood_by(self, timing: Timing, now: Int) -> Bool {
  @backs(timing, now) and @vote is some(vote) and vote.ran_in <= @turn_at_last_run
}

// Whether it backs this node, has come straight from `turn`, and has backed no run here since.
pub fn Voter.came_from(self, turn: Int, timing: Timing, now: Int) -> Bool {
  @backs(timing, now)
    and @vote is some(vote)
    and vote.turn == turn + 1
    and @turn_at_last_run <= turn
}

// What `backs` tests, in a proof's exact arithmetic.
pub spec fn Voter.is_backer(self, timing: Timing, now: Int) -> Bool {
  @vote is some(vote) and now < vote.asked_at + timing.lease
}

// And what `came_from` tests.
pub spec fn Voter.is_straight_from(self, turn: Int, timing: Timing, now: Int) -> Bool {
  @is_backer(timing, now)
    and @vote is some(vote)
    and vote.turn == turn + 1
    and @turn_at_last_run <= turn
}

pub spec fn Voter.covers(self, timing: Timing, deadline: Int) -> Bool {
  @vote is some(vote) and deadline <= vote.asked_at + timing.fence_time()
}

pub fn is_majority(count: Size, of: Size) -> Bool { 2 * count > of }

pub type Lease {
  pub readonly me: HostId,
  pub readonly timing: Timing,
  pub readonly promise: Promise,
  pub readonly voters: List<Voter>,

  // When the machine's watchdog kills the services. They're never alive from then on.
  pub readonly deadline: Int?,
}
  claim @me < @voters.size
  claim if @deadline is some(deadline) {
    2 * @voters.count(voter => voter.covers(@timing, deadline)) > @voters.size
  }

// The steps that a lease can take. Each node's methods claim to take no others, and the proof for a
// whole cluster relies on nothing else.

// It's on the side of `home`, and holds no votes.
pub spec fn Lease.is_new(
  self,
  timing: Timing,
  hosts: Int,
  me: Int,
  home: HostId,
  now: Int,
) -> Bool {
  @me == me
    and @timing == timing
    and @promise.to == home
    and @promise.turn == 1
    and @promise.until == now + timing.safe_wait()
    and @voters.size == hosts
    and every voter in @voters {
      voter.vote is none and voter.turn_at_last_run == (if me == home { 1 } else { 0 })
    }
}

// The voter has just bound itself to `asker`, and broke no promise to do so.
pub spec fn Lease.has_voted(self, before: Lease, asker: HostId, now: Int) -> Bool {
  @me == before.me
    and @timing == before.timing
    and @voters == before.voters
    and @deadline == before.deadline
    and @promise.to == asker
    and @promise.until == now + @timing.safe_wait()
    and if asker == before.promise.to {
      @promise.turn == before.promise.turn
    } else {
      now >= before.promise.until and @promise.turn > before.promise.turn
    }
}

// The only change is to the vote that it holds from one voter.
pub spec fn Lease.has_collected(self, before: Lease, from: HostId) -> Bool {
  @me == before.me
    and @timing == before.timing
    and @promise == before.promise
    and @deadline == before.deadline
    and @voters.size == before.voters.size
    and every at, voter in @voters {
      voter.turn_at_last_run == before.voters[at].turn_at_last_run
        and (at == from or voter.vote == before.voters[at].vote)
    }
}

// A majority, with this node in it, has just let the services run.
pub spec fn Lease.has_held(self, before: Lease, now: Int) -> Bool {
  @me == before.me
    and @timing == before.timing
    and @promise == before.promise
    and @deadline is some(deadline)
    and now < deadline
    and before.voters[@me].is_backer(@timing, now)
    and 2 * before.voters.count(voter => voter.is_backer(@timing, now)) > before.voters.size
    and @voters.size == before.voters.size
    and every at, voter in before.voters {
      @voters[at].vote == voter.vote
        and @voters[at].turn_at_last_run == (voter.vote?.turn else voter.turn_at_last_run)
    }
}

// It has lost its votes, and has made its last promise again.
pub spec fn Lease.has_rebooted(self, before: Lease, now: Int) -> Bool {
  @me == before.me
    and @timing == before.timing
    and @deadline is none
    and @promise.to == before.promise.to
    and @promise.turn == before.promise.turn
    and @promise.until == now + @timing.safe_wait()
    and @voters.size == before.voters.size
    and every at, voter in @voters {
      voter.vote is none and voter.turn_at_last_run == before.voters[at].turn_at_last_run
    }
}

// Its promise stands behind the vote, which tells the truth about its last run.
pub spec fn Lease.stands_behind(self, vote: Vote, asked_at: Int) -> Bool {
  vote.asked_at == asked_at and vote.turn == @promise.turn and @is_described_by(vote)
}

pub spec fn Lease.is_described_by(self, vote: Vote) -> Bool {
  vote.ran_in == @ran_in()
    and if vote.handover is some(turns) {
      turns.size == @voters.size
        and every at, voter in @voters { turns[at] == voter.turn_at_last_run }
    }
}

// Every node starts on the side of `home`, which has the latest data.
pub fn Lease.new(timing: Timing, hosts: Size, me: HostId, home: HostId, now: Int) -> Lease {
  require me < hosts

  Lease {
    me,
    timing,
    promise: Promise { to: home, until: now + timing.safe_wait(), turn: 1 },
    voters: List.filled(hosts, Voter {
      vote: none,
      turn_at_last_run: if me == home { 1 } else { 0 },
    }),
    deadline: none,
  }
}

// The one node that this voter may vote for, or none if it's free to choose.
pub fn Lease.bound_to(self, now: Int) -> HostId? {
  if now < @promise.until { @promise.to } else { none }
}

// The turn that this voter was in when the services last ran here, or 0 if they never have.
pub fn Lease.ran_in(self) -> Int { @voters[@me].turn_at_last_run }

pub fn Lease.vote(
  edit self,
  asker: HostId,
  asked_at: Int,
  now: Int,
  hands_over: Bool = false,
) -> Vote? {
  if @bound_to(now) is some(holder) and holder != asker { return none }

  turn = if asker == @promise.to { @promise.turn } else { @promise.turn + 1 }
  @promise = Promise { to: asker, until: now + @timing.safe_wait(), turn }
  var vote = Vote { asked_at, turn, ran_in: @ran_in() }
  if hands_over {
    vote.handover = Frozen.of(@voters.map(voter => voter.turn_at_last_run))
  }

  vote
}

// Keeps a vote for this node, unless a later one from that voter has overtaken it.
pub fn Lease.collect(edit self, from: HostId, vote: Vote) {
  if @voters[from].vote is some(held) and held.asked_at > vote.asked_at { return }
  @voters[from].vote = vote
}

// If a majority backs this node, lets the services run for a little longer, and returns true.
pub fn Lease.hold(edit self, now: Int) -> Bool {
  // It needs its own vote too, so that it can't start while its vote for another node counts.
  if not @voters[@me].backs(@timing, now) { return false }
  if not is_majority(@voters.count(voter => voter.backs(@timing, now)), @voters.size) {
    return false
  }

  @voters = @voters.map(voter => Voter {
    vote: voter.vote,
    turn_at_last_run: voter.vote?.turn else voter.turn_at_last_run,
  })

  @deadline = now + @timing.watchdog()
  true
}

pub fn Lease.may_be_running(self, now: Int) -> Bool {
  @deadline is some(deadline) and now < deadline
}

// Whether the votes show that nobody else has run the services since this node did. After a
// takeover that won its votes but never started, only the word of every node can show that.
pub fn Lease.ran_last(self, now: Int) -> Bool {
  is_majority(@voters.count(voter => voter.is_loyal(@timing, now)), @voters.size)
    or @voters.all(voter => voter.has_stood_by(@timing, now))
}

// Whether `from` is handing the services to this node, and the votes show that it ran them last.
// That takes its own vote, since it could have restarted them without any voter changing sides.
pub fn Lease.inherits(self, from: HostId, now: Int) -> Bool {
  claim if result { @is_heir(from, now) }

  giver = @voters[from]
  turns = giver.vote?.handover else return false
  came = List.filled_by(@voters.size, at => @voters[at].came_from(turns[at], @timing, now))
  from != @me and giver.backs(@timing, now) and is_majority(came.count(did => did), @voters.size)
}

pub spec fn Lease.is_heir(self, from: HostId, now: Int) -> Bool {
  from != @me
    and @voters.get(from) is some(giver)
    and giver.is_backer(@timing, now)
    and giver.vote?.handover is some(turns)
    and turns.size >= @voters.size
    and 2
        * range_list(0, @voters.size)
          .map(at => @voters[at].is_straight_from(turns[at], @timing, now))
          .count(came => came)
      > @voters.size
}

// Only sides and turns are on disk, so that a heartbeat needs no write. A voter that has lost the
// time of its promise assumes that it has just made it.
pub fn Lease.reboot(edit self, now: Int) {
  @promise.until = now + @timing.safe_wait()
  @deadline = none
  @voters = @voters.map(voter => Voter { ..voter, vote: none })
}

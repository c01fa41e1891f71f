const exact = Timing { drift: 0 }  // A vote lasts for 20s, and a promise for 32.001s.

fn lease_on(me: HostId) -> Lease { Lease(exact, hosts: 3, me: me, home: 0, now: 0) }

test "a voter changes sides only after the safe wait, which each vote starts again" {
  var voter = lease_on(2)
  expect voter.vote(0, asked_at: 7, now: 5000) == Vote { asked_at: 7, turn: 1, ran_in: 0 }
  expect voter.vote(1, asked_at: 8, now: 37_000) is none
  expect voter.vote(1, asked_at: 9, now: 37_001) == Vote { asked_at: 9, turn: 2, ran_in: 0 }
  expect voter.vote(0, asked_at: 10, now: 37_002) is none
}

test "a voter that reboots waits in full" {
  var voter = lease_on(2)
  voter.reboot(100_000)
  expect voter.bound_to(132_000) == 0 and voter.bound_to(132_001) is none
}

test "holding takes a majority of votes, timed from when they were asked for" {
  var holder = lease_on(0)
  for _ in 0..2 {
    holder.collect(0, Vote { asked_at: 1000, turn: 1, ran_in: 0 })
  }

  expect not holder.hold(1000) and not holder.may_be_running(1000)

  holder.collect(1, Vote { asked_at: 1000, turn: 1, ran_in: 0 })
  holder.collect(1, Vote { asked_at: 0, turn: 1, ran_in: 0 })
  expect holder.hold(20_999) and not holder.hold(21_000)
  expect holder.may_be_running(32_998) and not holder.may_be_running(32_999)
}

test "half of the votes aren't a majority" {
  var holder = Lease(exact, hosts: 4, me: 0, home: 0, now: 0)
  for from in 0..2 {
    holder.collect(from, Vote { asked_at: 0, turn: 1, ran_in: 0 })
  }

  expect not holder.hold(0)
}

test "a node knows that it ran last only if a majority never changed sides" {
  me = each(0, 1)
  turn = each(1, 3)
  var holder = lease_on(me)
  holder.collect(0, Vote { asked_at: 0, turn: 1, ran_in: 0 })
  holder.collect(1, Vote { asked_at: 0, turn, ran_in: 0 })
  expect holder.ran_last(0) == (me == 0 and turn == 1)
  expect holder.hold(0) and holder.ran_last(0)
}

test "a node also knows that it ran last if every voter says that it hasn't run since" {
  (last_word, knows) = each<(Int?, Bool)>((0, true), (2, false), (none, false))
  var holder = lease_on(0)
  holder.collect(0, Vote { asked_at: 0, turn: 1, ran_in: 1 })
  holder.collect(1, Vote { asked_at: 0, turn: 3, ran_in: 0 })
  if last_word is some(ran_in) { holder.collect(2, Vote { asked_at: 0, turn: 3, ran_in }) }
  expect holder.ran_last(0) == knows
  expect not holder.ran_last(20_000)
}

test "a node doesn't hold without its own vote" {
  var holder = lease_on(0)
  for from in 1..3 {
    holder.collect(from, Vote { asked_at: 0, turn: 1, ran_in: 0 })
  }

  expect not holder.hold(0)
}

test "a node inherits only with the last runner's word, and a majority that came straight from it" {
  (hands_over, turn, inherits) = each((true, 2, true), (false, 2, false), (true, 3, false))
  var giver = lease_on(0), heir = lease_on(1)
  heir.collect(0, giver.vote(1, 40_000, 40_000, hands_over) else panic("its promise has lapsed"))
  expect not heir.inherits(0, 40_000)
  heir.collect(1, Vote { asked_at: 40_000, turn, ran_in: 0 })
  expect heir.inherits(0, 40_000) == inherits

  // Once it has run the services, its own disks are the latest.
  expect heir.hold(40_000) and not heir.inherits(0, 40_000)
}

test "the last runner's word only lasts as long as its vote" {
  var giver = lease_on(0), heir = lease_on(1)
  heir.collect(0, giver.vote(1, 40_000, 40_000, true) else panic("its promise has lapsed"))
  for from in 1..3 {
    heir.collect(from, Vote { asked_at: 50_000, turn: 2, ran_in: 0 })
  }

  expect heir.inherits(0, 59_999) and not heir.inherits(0, 60_000)
}

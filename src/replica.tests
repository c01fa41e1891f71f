import ./samples { three_hosts }
import ./units { hour, minute }

// The group is at home on host 0. Host 1 has copies that are 5m old, and host 2 lacks one.
fn replica_on(me: HostId) -> Replica {
  sample = three_hosts([
    "s; on a; memory 1G; max-age 1h; copy b 5m ago every 6m; copy c 0s ago",
    "t; with s; memory 1G; max-age 10m; copy b 5m ago every 6m",
  ])
  Replica(sample, sample.groups[0], me, 0)
}

fn Replica.start_with_votes(edit self, turn: Int, now: Int) -> Basis? {
  @begin_asking()
  for from in [@lease.me, (@lease.me + 1) % 3] {
    @collect(from, Vote { asked_at: now, turn, ran_in: 0 })
  }

  @try_to_start(now, has_waited: true)
}

test "young copies aren't enough without the votes" {
  var spare = replica_on(1)
  spare.begin_asking()
  expect spare.try_to_start(0, has_waited: true) is none
}

test "every copy has to be young enough, even if the clock is as slow as it may be" {
  var spare = replica_on(1)
  (now, basis) = each<(Int, Basis?)>((299_399, :young_copies), (299_400, none))
  expect spare.start_with_votes(2, now) == basis
}

test "the latest disks never grow too old, but ones that may have been superseded do" {
  var home = replica_on(0)
  (turn, basis) = each<(Int, Basis?)>((1, :latest_disks), (3, none))
  expect home.start_with_votes(turn, 9 * hour) == basis
}

test "the owner's order excuses an old copy for a while, and never a missing one" {
  (me, wait, basis) =
    each<(HostId, Int, Basis?)>((1, minute, :owners_order), (1, 2 * minute, none), (2, 0, none))
  var spare = replica_on(me)
  spare.order_restore(hour)
  expect spare.start_with_votes(2, hour + wait) == basis
}

test "the owner's order lapses after twice the takeover time" {
  var spare = replica_on(1)
  spare.order_restore(hour)
  (wait, basis) = each<(Int, Basis?)>((80_000, :owners_order), (81_000, none))
  expect spare.start_with_votes(2, hour + wait) == basis
}

test "the owner's order is good for one start" {
  sample = three_hosts(["s; on a; memory 1G; max-age 30s; copy b 5m ago"])
  var spare = Replica(sample, sample.groups[0], 1, 0)
  spare.order_restore(0)
  expect spare.start_with_votes(2, 0) == :owners_order
  expect not spare.renew_or_stop(minute) and spare.phase == :idle
  expect spare.start_with_votes(4, minute) is none
}

test "the disks that a group leaves behind grow old from its last renewal" {
  var home = replica_on(0)
  expect home.start_with_votes(1, 0) == :latest_disks
  expect not home.renew_or_stop(10_000) and home.renew_or_stop(20_000)
  expect not home.renew_or_stop(22_000) and home.phase == :idle
  (now, basis) = each<(Int, Basis?)>((609_399, :young_copies), (609_400, none))
  expect home.start_with_votes(3, now) == basis
}

test "a group stops when its votes run out" {
  var home = replica_on(0)
  expect home.start_with_votes(1, 0) == :latest_disks
  expect not home.renew_or_stop(10_000) and home.renew_or_stop(20_000) and home.phase == :stopping
  expect not home.renew_or_stop(22_000) and home.phase == :idle
}

test "a copy never overwrites a disk that's in use, or a newer one" {
  var spare = replica_on(1)
  expect not spare.wants_copy(0, minute - 1) and spare.wants_copy(0, minute)
  expect spare.accept_copy(0, minute) and not spare.accept_copy(0, minute - 1)
  expect spare.start_with_votes(2, 2 * minute) == :young_copies
  expect not spare.accept_copy(0, 3 * minute)
  spare.reboot(3 * minute)
  expect not spare.accept_copy(0, 2 * minute - 1)
}

// Host 1 has a last copy, for a move that was ordered at 1h. It asks for votes, and gets them.
fn start_from_last_copy(age: Int, wait: Int) -> Basis? {
  var giver = replica_on(0), heir = replica_on(1)
  giver.order_departure(1, hour)
  giver.follow_departure(:handing_over, hour)
  heir.order_arrival(0, hour)
  shipment = Shipment { group: 0, asked_at: hour + minute, age, is_last: true }
  expect not heir.accept_shipment(2, shipment, hour + minute)
  expect heir.accept_shipment(0, shipment, hour + minute + 1)

  // A copy that was asked for before it came may have been made before the stop.
  expect not heir.accept_copy(0, hour + minute + 1)

  now = hour + wait
  heir.begin_asking()
  heir.collect(0, giver.vote(1, now, now) else panic("its promise has lapsed"))
  heir.collect(1, Vote { asked_at: now, turn: 2, ran_in: 0 })
  heir.try_to_start(now, has_waited: true)
}

test "a last copy counts whatever its age, but only for three takeover times" {
  age = each(0, 9 * hour)
  expect start_from_last_copy(age, 120_000) == :last_copy
  expect start_from_last_copy(age, 120_400) is none
}

# Notes

## Rules that must always hold
1. A service never runs on two machines at once, whatever fails, while the clocks keep to the stated
   limit.
2. A service never restarts by itself from a copy that's older than its owner allows. Such a
   copy is only used on an order that was given while the service was down.
3. A machine never takes its own disk for the latest once the service has run somewhere else. If
   nobody has heard of that run, the disk may still rank first, but only starts as a copy would.
4. A service is called protected only when a concrete plan fits for every single-machine failure,
   and no host's clock is beyond the limit.
5. A protected service does come back when one machine fails, and every service does once that
   machine is back. However one machine keeps failing and returning, while all else is healthy, a
   protected service is never down for more than three takeover times at a stretch, plus its
   `wait-for-disk` and the clocks' error in that. Rule 2 comes first: a copy that has passed
   `max-age` isn't used, even after repeated failures. So does rule 9: if a machine fails between
   asking for the votes and starting, the wait begins again, unless it returns and says that it
   never started.
6. Whatever fails, a service only starts where it has its memory, its devices and the services it
   belongs with.
7. A move never loses data, unless the machine with the latest data fails.
8. A move's last copy only counts as the latest disk while the move lasts, and not if the old host
   fails before it has voted for the new one. Otherwise it's an ordinary copy, so an unfinished move
   never excuses a copy from `max-age` or the wait.
9. A service never restarts by itself from a copy before its group has been down for its
   `wait-for-disk`, while the clocks keep to the limit. That counts from the last moment when the
   group could have been running, which is a safe wait after a crash. Any restart, however brief,
   begins it again.
10. A wait never delays a restart from disks that are known to be the latest. Rule 5 comes first: a
    host that stands aside, and can't hear a machine that could be taking its group over, holds back
    for up to three takeover times once the wait is over. Rule 13 comes before both.
11. Unless the owner orders it, a takeover never begins from older data while the host where the
    group last ran is in touch, can run it and doesn't stand aside. That holds if the host is
    drained or can't be sure of its disks, and a group with no disks goes back there too.
12. A move never takes the room that's kept for a waiting group, and one that's under way gives that
    room up.
13. A host never gives up its latest disks to machines that it knows have no majority without it, by
    standing aside or by holding back. But a host that only reaches a minority can't run its group,
    so that's taken over, even by a host whose majority needs its vote.

## Other rules

### The file and its clocks
- A file whose services don't fit where they start is refused.
- Devices with the same name are interchangeable, and any number of services can share one.
- A clock that's exactly at `clock-limit` is within it. Clocks needn't agree on the time, but
  they're never set.

### Copies and protection
- Each disk is copied on its own schedule, so a group's disks may be from different moments. A copy
  travels as fast as any other message, and comes straight from the host that's running the service,
  never through a third machine.
- Once a group has moved, its old home gets copies at the service's shortest interval. The first one
  overwrites the data that was left there, even what was never sent.
- A copy's age counts up to the restart, and protection is judged at the worst moment of its
  schedule and for the slowest takeover. So the safe wait or a `wait-for-disk` can cost a group its
  protection.
- A machine has failed if it can speak but not hear, or can only reach a minority. Taking over from
  it can take a lease longer.

### Which host gets a group
- A group ranks where its first service is listed. Nothing that's running is stopped or moved to
  make room, even for a more important group, and nothing moves back by itself.
- A group that isn't protected still restarts if its copies happen to be young enough, but only in
  the memory that the prepared plan leaves over.
- The host where a group last ran has to be back in touch with a majority before another has begun
  to take over. Otherwise the host whose copies are refreshed most often is preferred.
- Which host that is goes by what the hosts in touch know. They remember each run that they hear of,
  through a reboot too.
- A host knows that its disks are the latest if a majority has kept voting only for it, or if every
  machine says that the group hasn't run there since. After several failures or a failed move, it
  may be unable to tell. Its disks still come first, but `wait-for-disk` and `max-age` apply as they
  do to a copy. If they're too old, the group waits for `restore`.
- Disks that a group left behind are only passed over for a host where every disk is from a later
  run, and which is neither drained nor standing aside. Otherwise the two rank by schedule. That
  doesn't displace a more important group, or leave down one that the prepared plan has a host for.
  Nor are disks passed over while their host has an order to `restore` them.
- A drained host takes over a group that could have run elsewhere, if a protected group would
  otherwise stay down. It comes before a host that stands aside, and before a copy that could pass
  `max-age` within the takeover time and the group's wait.

### Standing aside
- A host stands aside for a group if it has returned while the group was down, has failed again, and
  is still failing a safe wait after the group went down. Any steady host that can run the group
  then comes first, although its copy loses data.
- A restart only counts as the end of that outage once it has lasted for a lease.
- Lost or late messages only count as a failure once the host has been back for a lease. So on a bad
  network, a host that has only failed once may still come to stand aside.
- Another host only comes first once it has had a majority for a lease. To come before the latest
  disks, it has to have one without their host.
- For rule 13, a host goes by whom the others say that they're in touch with, so a machine that has
  failed can still count for a lease. Those that it can't hear may be in touch with each other.
- A host that stands aside and can't hear every machine waits until the group has been down for
  three takeover times before it takes it back.
- During a `wait-for-disk`, a host that stands aside still takes its group back, unless another has
  an order to `restore` it. A host that only has copies doesn't stand aside for its failures then.

### Waiting for a disk
- A host that boots during a wait counts the whole wait again before it starts the group from a
  copy. If the group was going to that host, it still does.
- A waiting group keeps its room from other takeovers and from `restore`, and `drain`, `refill` and
  the reasons in `run`'s report count it as used. It's kept from when the others have all lost touch
  with the group's host, and while the group is back on a host that stands aside. None is kept where
  its copy will be too old by the end of the wait.
- The room beside its latest disks, on a host that's back, is kept from less important groups, even
  if they have an order. That holds if the host stands aside, or can't be sure of its disks.

### The owner's orders
- A host that's off or frozen misses an order.
- For `restore`, a group that's stopping or awaiting a watchdog is still running. If it's running
  twice, the refusal names the host that's listed first.
- A `restore` order ends at the group's next start on any host, even if its own host is cut off or
  frozen then. It lapses at a reboot, or after twice the takeover time (longer on a slow clock). It
  never overrides the votes, memory, devices or a missing copy.
- A move's two hosts both get the order at once, and a reboot makes either forget it. The group
  still counts as moving until it restarts or the three takeover times are up.
- A move whose new host isn't ready within two takeover times never stops its group, since it
  couldn't finish in time.
- The old host keeps a moving group's memory until it hears that the group is running elsewhere,
  through any wait after a failed move too.
- After a failed move, a host with the last copy or the disk that it was made from comes before
  those with older copies.
- `stall-copies` doesn't hold up a move of a group that has no disks.
- `drain` prints nothing for a group that's already moving. Neither it nor `refill` does for one
  that's stopping, or whose host is frozen. A takeover that a host began before its `drain` goes on.

### Reports
- `run` lists each copy whose true age is strictly over `max-age` at the end, if its service is then
  running (or still stopping). That includes copies on hosts that are off, and a disk that the
  service left behind, which is aged from when it stopped there.
- Ages, losses and downtime are printed rounded up to a second.

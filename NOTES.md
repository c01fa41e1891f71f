# Notes

## Open questions
- With four or more hosts, the one with the latest disks may only reach a minority, while another
  has a majority only with its vote. Is it right that the group is then taken over? Here it is, since
  the first host can't run it. Rule 13 only stops a host that could from standing aside.
- Should a group with no disks also go first to the host where it last ran, when that host can't be
  sure of it? Here it does, as it would if the host were sure. It saves no data, and after several
  failures it can take the memory that a more important group needed for its best or only copy.
- A group's disks are copied separately, so another host may have newer data for one disk that the
  group left behind, and older data for another. Is it right that the left-behind disks are only
  passed over for a host where every disk is newer? Otherwise the two rank by schedule.

## Rules that must always hold
1. A service never runs on two machines at once, while the clocks keep to the stated limit.
2. A service never restarts by itself from a copy that's older than its owner allows. Such a
   copy is only used on an order that was given while the service was down.
3. A machine never takes its own disk for the latest once the service has run somewhere else. If
   nobody has heard of that run, the disk may still rank first, but only starts as a copy would.
4. A service is called protected only when a concrete plan fits for every single-machine failure,
   and no host's clock is beyond the limit.
5. A protected service does come back when one machine fails, and every service does once that
   machine is back. However one machine keeps failing and returning, while all else is healthy, a
   protected service is never down for more than three takeover times at a stretch, plus its
   `wait-for-disk` and the clocks' error in that. Rule 2 comes first: a copy that has passed
   `max-age` isn't used, even after repeated failures. So does rule 9: if a machine fails between
   asking for the votes and starting, the wait begins again, unless it returns and says that it never
   started.
6. A service only starts where it has its memory, its devices and the services it belongs with.
7. A move never loses data, unless the machine with the latest data fails. Rules 1 and 6 hold
   whatever fails during a move.
8. An unfinished move never excuses a copy beyond `max-age`.
9. A service never restarts by itself from a copy before its group has been down for its
   `wait-for-disk`, while the clocks keep to the limit.
10. A wait never delays a restart from disks that are known to be the latest. Rule 5 comes first: a
    host that stands aside, and can't hear a machine that could be taking its group over, holds back
    for up to three takeover times once the wait is over. Rule 13 comes before both.
11. Unless the owner orders it, a takeover never begins from older data while the host where the
    group last ran is in touch, can run it and doesn't stand aside.
12. A move never takes the room that's kept for a waiting group.
13. A host never gives up its latest disks to machines that it knows have no majority without it.

## Other rules
- A copy's age counts up to the restart, so the safe wait and any `wait-for-disk` count against
  `max-age`. A wait can therefore cost a group its protection.
- Protection is judged at the worst moment of each copy's schedule.
- A machine has failed if it can speak but not hear, or can only reach a minority. Taking over from
  it can take a lease longer (20s by default), so a protected service's copies have to stay young
  for that long too.
- The file states how fast or slow a clock may run, and exactly that is within the limit. Clocks
  needn't agree on the time, but they're never set, and they run on with the power off.
- A group ranks where its first service is listed. Nothing that's running is stopped or moved to
  make room, even for a more important group.
- A group that isn't protected still restarts if its copies happen to be young enough, but only in
  the memory that the prepared plan leaves over.
- A group restarts on the host with its latest disks, if that's back in touch with a majority before
  another has begun to take over, and doesn't stand aside. Otherwise the host whose copies are
  refreshed most often is preferred. It doesn't move back by itself.
- The host where a group last ran, as far as the hosts in touch know, ranks as the latest disks do,
  even if it's drained. They remember each run that they hear of, through a reboot too.
- A disk that a group left behind is passed over for data from a later run, on a host that's neither
  drained nor standing aside. That doesn't displace a more important group, or leave one with a
  prepared move down. Nor is a disk passed over while its host has an order to `restore` it.
- A host stands aside for a group if it has returned while the group was down, has failed again, and
  is still failing a safe wait (32s by default) after the group went down. Any steady host that can
  run the group then comes first, although its copy loses data. If none can, the host still gets it.
  - A host with the latest disks only stands aside, or holds back, if the others could have a
    majority without it. It goes by whom they say that they're in touch with, so a machine that has
    failed can still count for a lease. Those that it can't hear may be in touch with each other.
  - Another host only comes first once it has had a majority for a lease. To come before the latest
    disks, it has to have one without their host.
  - A restart only counts as the end of that outage once it has lasted for a lease (20s).
  - Lost or late messages only count as a failure once the host has been back for a lease. So on a
    bad network, a host that has only failed once may still come to stand aside.
  - A host that stands aside and can't hear every machine waits until the group has been down for
    three takeover times before it takes it back.
- Once a group has moved, its old home gets copies at the service's shortest interval. The first one
  overwrites the data that was left there, even what was never sent.
- A host knows that its disks are the latest if a majority has kept voting only for it, or if every
  machine says that the group hasn't run there since. When several machines have failed, it may be
  unable to tell. Its disk still comes first, but `wait-for-disk` and `max-age` apply as they do to
  a copy. If it's too old, the group waits for `restore`.
- A `restore` is refused, and changes nothing, if the group is running anywhere, or is stopping or
  awaiting a watchdog. If it's running twice, the timeline names the host that's listed first. A
  host that's off or frozen misses the order instead.
- A `restore` order ends at the group's next start on any host, even if its own host is cut off or
  frozen then. It lapses at a reboot, or after twice the takeover time (80s by default, and longer
  on a slow clock). It never overrides the votes, memory, devices or a missing copy.
- A move's two hosts both get the order at once, and a reboot makes either forget it. The group
  still counts as moving until it restarts or the three takeover times are up.
- The old host keeps a moving group's memory until it hears that the group is running elsewhere.
- A last copy only counts as the latest disk while its move lasts. After that it's an ordinary copy.
  It also has to be within `max-age` if the old host fails before it has voted for the new one.
- After a failed move, a host with the last copy or the disk that it was made from comes before
  those with older copies.
- A move whose new host isn't ready within two takeover times never stops its group, since it
  couldn't finish in time.
- `stall-copies` doesn't hold up a move of a group that has no disks.
- `drain` prints nothing for a group that's already moving. A takeover that the host has already
  begun goes on.
- `drain` and `refill` print nothing for a group that's stopping, or whose host is frozen.
- A drained host takes over a group that could have run elsewhere, if a protected group would
  otherwise stay down. It also comes before a host that stands aside.
- A drained host isn't passed over for a copy that could pass `max-age` within the takeover time
  and the group's wait.
- A wait counts from the last moment when the group could have been running, which is a safe wait
  after a crash. Any restart, however brief, begins it again.
- A host that boots during a wait only delays its own start. If the group was going to that host,
  it still does. A host that only has copies doesn't stand aside for its failures during the wait.
- A waiting group keeps its room from other takeovers, from `restore` and from moves. `move`, `drain`,
  `refill` and `run` count that room as used, and a move that's under way gives it up. It's kept from
  when the others have all lost touch with the group's host, and while the group is back on a host
  that stands aside. None is kept where its copy will be too old by the end of the wait.
- While a group waits, a less important one never takes the room beside its latest disks, on a host
  that's back, even by an order. That holds if the host stands aside, or can't be sure of its disks.
- During a wait, a host that stands aside still takes its group back, unless another has an order to
  `restore` it.
- After a failed move, a disk or a last copy that only counts as a copy has to wait like any other.
  The old host keeps the group's memory meanwhile.
- Devices with the same name are interchangeable, and any number of services can share one.
- Each disk is copied on its own schedule, so a group's disks may be from different moments. A copy
  travels as fast as any other message, and comes only from a host that's running the service. It
  never travels through a third machine, so the copies behind a broken link grow old.
- `run` lists each copy whose true age is strictly over `max-age` at the end, if its service is then
  running (or still stopping). That includes copies on hosts that are off, and a disk that the
  service left behind, which is aged from when it stopped there. The list doesn't change the exit
  code.
- A run's default end only grows for the clocks' error in a wait if, on the file's slowest clock, the
  usual few minutes wouldn't also hold the slowest takeover.
- A file whose services don't fit where they start is refused.
- Ages, losses and downtime are printed rounded up to a second.

# Reviews

## 2027-01-08, at 501d7c9

### What I tried
- About 100,000 random runs of the built program, judged from its output, with two to five hosts:
  single and repeated failures, power cuts, reboots during a wait, failing moves, `drain`, `restore`,
  and extreme settings. Many were compared with the same file without its waits. None panicked or
  printed `RULE BROKEN`, and where I measured it, no wait was cut short.
- Files cut at every byte, doubled, linked, piped, and with a byte order mark, CR LF or tabs. The
  edges of `wait-for-disk`, `--seed` and `--until`. All were read or refused properly.
- Speed: with one wait of 1d, a run of 40 services on five hosts takes 7s, and the default 100 storms
  on 20 services take 78s.

### Bugs, worst first
**1. A 12-hour-old disk is used while the latest one is up and in the majority.**

    tmp/main run test/late.closet '10m crash nuc' '12h crash pi' '12h5m boot nuc'

- Right: photos restarts on mini, losing nothing more. It has run there since 0:20:35, and only
  stopped because pi's crash left it no majority. mini never fails, and has a majority again at
  12:05. Even as a mere copy, its disk is minutes old, and nuc's is 12 hours old. The ticket says "If
  the latest disk is back in time, the group restarts there".
- Seen: `12:15:00  nuc starts photos`, `from a copy that's 12h5m1s old, losing 11h39m54s of data`,
  with exit code 0. Seeds 1 to 6 all do it. Without `wait-for-disk` it happens at 12:05:24. It also
  happens if mini and pi lose power together at 12h, and mini and nuc boot at 12h5m.
- NOTES.md allows that a host may be unable to tell that its disk is the latest, and prefers hosts by
  their copies' schedules. But no owner would want this result of the two.

**2. A less important service takes the memory beside the disk that a group is waiting for.**

    host nuc
      memory 8G
    host mini
      memory 8G
    host pi
      memory 4G
    service photos
      on nuc
      memory 6G
      max-age 1d
      wait-for-disk 10m
      copy mini 40m ago every 1h
    service game
      on pi
      memory 4G
      stateless

    tmp/main run FILE '10m crash nuc' '11m boot nuc' '11m10s crash nuc' '11m10s crash pi' '11m20s boot nuc'

- Right: photos restarts on nuc, losing nothing, and game goes to mini, as `check` plans for it. nuc
  is back with the latest disk ten seconds into a 10m wait, and stays up. The ticket says that the
  group then restarts there, and NOTES.md says "During a wait, a host that stands aside still takes
  its group back". Without game in the file, it does, at 0:12:14.
- Seen: `0:11:54  nuc starts game`, which leaves nuc 4G. photos stays down for the whole wait, and
  then `0:21:23  mini starts photos`, `losing 50m6s of data`. Seeds 1 to 6 all do it, and booting pi
  at 13m doesn't help. A power cut that flickers does the same: all three crash at 10m, boot at 11m
  and crash at 11m10s, and then nuc and mini boot at 11m20s, and pi a minute later.

**3. (Small.) A host that boots near the end of a wait delays another host's start.**

    tmp/main run test/late.closet '10m crash nuc' '20m30s boot pi'

- Right, by NOTES.md: "A host that boots during a wait only delays its own start", so mini starts
  photos at about 0:20:35, as it does without the boot. pi has no copy of photos.
- Seen: `0:21:07  mini starts photos`. It also happens among five hosts, where the booting host's
  vote isn't needed. It may be the sentence that's wrong.

### Named gaps that could hurt, for the owner to decide
I saw each of these. The file is test/late.closet, unless it says otherwise.
- **A move can take the room of a protected group that's waiting, with no warning.** With bug 2's
  file, `'10m crash nuc' '12m drain pi'` moves game to mini, and photos stays down after its wait.
- **A short wait can run out while the latest disk's host stands aside.** With `wait-for-disk 45s`,
  `'10m crash nuc' '10m20s boot nuc' '10m40s crash nuc' '10m40s crash pi' '10m50s boot nuc'` has nuc
  back after 10s, but mini starts photos at 0:11:39, losing 50m16s. With 90s, nuc gets it back.
- **A brief return costs a second wait** (the first open question in NOTES.md).
  `'10m crash nuc' '15m boot nuc' '15m3s crash nuc'` keeps photos down until 0:25:39, though it never
  restarted. Rule 5's limit doesn't mention that.
- **A move that fails in its last seconds costs the whole wait.**
  `'10m move photos mini' '10m38s crash mini'` keeps photos down for 10m40s, on a healthy nuc, and
  then says "from its latest disk". A second earlier, it's 18s. With no wait and `max-age 30s`,
  photos stays down.
- **A default run can end just before a long wait's takeover.** With `wait-for-disk 1d`, `max-age 3d`
  and `clock -1000ppm` on mini, `'10m crash nuc'` ends at 24:13:00 with photos DOWN. It would have
  started at 24:13:24.
- **A `restore` can come to nothing without a word.** Give mini 6G and photos 2G, add
  `copy pi 1m ago every 5m`, and give dns 5G. `'10m crash nuc' '10m10s restore photos mini'` prints no
  objection, but the stateless service takes mini's memory, and photos waits the full 10m for pi.
- **A link that broke earlier leaves a protected service down.** In examples/home.closet,
  `'0s cut nuc pi' '1h crash nuc'` leaves home-assistant down, since pi's copy has grown too old.

## 2027-01-08, second review, at 6ae3631

### What I tried
- About 240,000 random runs with three to five hosts, judged from their output. They tried links that
  stay broken, faults aimed at a move, overlapping moves, drains and refills, `drain` and `restore`
  around a takeover, and an outage after earlier ones have settled. Nothing panicked, broke a rule or
  stayed down for lack of votes, and no move lost data while its old host was well.
- 70,000 of those left the service's own host alone, and only failed the others. That found bugs 1
  and 2. Unlike the last review's bug 1, nuc knows that its disk is the latest in both.
- Storms with clocks beyond the limit. All 171 replay lines gave the same broken rules in `run`.
- The speed of tightly packed closets, with 30 to 60 services.

### Bugs, worst first
**1. Adding `wait-for-disk` loses data that's kept without it.** Add `copy pi 40m ago every 1h` to
photos in test/late.closet.

    tmp/main run FILE '5m isolate mini' '10m crash pi' '10m30s boot pi' '10m35s crash pi' '21m30s heal'

- Right: photos restarts on nuc at about 0:21:36, losing nothing, as it does without the
  `wait-for-disk` line. nuc is on throughout, has the latest disk, and regains its majority at the
  same moment as mini. The ticket and rule 10 say that a wait never delays such a restart.
- Seen: `0:21:55  mini starts photos`, `losing 50m59s of data`, with exit code 0. Seeds 1 to 6 all
  do it. With the `heal` at 20m30s, nuc gets it back.
- The second open question in NOTES.md allows the delay, but says that it only matters if no other
  machine can run the group. Here one can, and it costs the data. pi, the silent machine, hasn't
  even the memory for photos.
- With four hosts, nothing has to fail twice. Also add a host nas with 8G and the same copy, and run
  `'5m crash nas' '10m isolate mini' '11m isolate pi' '21m heal'`. It loses 50m30s with the wait,
  and nothing without.

**2. A host that stayed up loses its service to an old copy, because another machine flickered.**

    tmp/main run examples/home.closet '5m crash mini' '10m crash pi' '10m30s boot pi' '10m35s crash pi' '11m boot mini'

- Right: photos restarts on nuc soon after 0:11:00, losing nothing. It does if pi's five-second
  return is left out. nuc's power, node and links never fail, and it has the latest disk. mini's
  majority is just itself and nuc, so mini is no safer a place.
- Seen: `0:11:34  mini starts photos`, `losing 50m58s of data`. nuc's other services stay down until
  0:12:33, and then start from their latest disks. Seeds 1 to 8 all do it.
- NOTES.md allows this, since a machine in a minority "has failed", and one that fails twice stands
  aside. But that rule is there to end an outage sooner, and here it gives a later restart, and
  loses data too. I don't think that any owner would want it.

**3. (Small.) A `restore` is told that a copy is too old, when what stops it is a missing copy.**
Remove zigbee2mqtt's `copy` line from examples/home.closet.

    tmp/main run FILE '0s stall-copies' '2h crash nuc' '2h5m restore home-assistant pi'

- Right: `pi gets the order, but has no copy of zigbee2mqtt`, as it prints without `stall-copies`.
  README.md says that an order accepts copies "however old", so their age can't be the reason.
- Seen: `pi gets the order, but has a copy of home-assistant that's up to 2h7m8s old (max-age 15m)`.
  The closing reasons blame the age too, and nothing in the run mentions the missing copy.

### Named gaps that could hurt, for the owner to decide
- **`storm` can take minutes on a tightly packed closet, printing nothing meanwhile.** README.md
  names the slow search only for nine hosts and 200 services. The worst of 180 random closets with
  five hosts and 40 services (300M to 2950M each) took about 6 minutes for the default 100 storms,
  though `check` took 0.4s. With twice the memory on each host, the storms took 5s.

# Three Boxes in a Closet

This program simulates a few small computers that run a home's services. When one machine is cut
off, it stops its own services, and the others restart them after a safe wait. You describe your
machines and services in a file. The program then tells you which services would survive the loss of
each machine, and lets you pull the plugs to see what moves, what stays down and how much data is
lost.

## Try it
Build the program with `stet build`, which writes `tmp/main`. Then ask it for the plan for losing
each machine. A service is *protected* if every one of those plans keeps it running.

```
$ tmp/main check examples/home.closet
If nuc fails
  home-assistant+zigbee2mqtt moves to pi
  photos moves to mini
  cameras stays down
    mini has no coral
    pi has no coral
  minecraft stays down
    mini has only 4G left, of 5G needed
    pi has no copy of minecraft
  memory in use afterward: mini 8G of 12G, pi 2816M of 4G

If mini fails
  documents stays down
    nuc could be left with a copy of documents that's 1d2m31s old (max-age 6h)
    pi has no copy of documents
  memory in use afterward: nuc 15872M of 16G, pi 256M of 4G

If pi fails
  dns moves to nuc
  memory in use afterward: nuc 16128M of 16G, mini 2G of 12G

Protected: home-assistant, zigbee2mqtt, dns, photos
Not protected: cameras, documents, minecraft
```

Now cut one machine off, ten minutes into a simulated run.

```
$ tmp/main run examples/home.closet '10m isolate nuc'
0:10:00  ** isolate nuc
0:10:18  pi loses touch with nuc
0:10:18  mini loses touch with nuc
0:10:19  nuc loses touch with mini
0:10:19  nuc loses touch with pi
0:10:19  nuc has lost its majority, and is stopping home-assistant+zigbee2mqtt
0:10:19  nuc has lost its majority, and is stopping photos
0:10:19  nuc has lost its majority, and is stopping cameras
0:10:19  nuc has lost its majority, and is stopping minecraft
0:10:29  nuc has stopped home-assistant+zigbee2mqtt
0:10:29  nuc has stopped photos
0:10:29  nuc has stopped cameras
0:10:29  nuc has stopped minecraft
0:10:36  pi starts home-assistant+zigbee2mqtt
           home-assistant: from a copy that's 2m36s old, losing 2m29s of data
           zigbee2mqtt: from a copy that's 20m37s old, losing 20m30s of data
0:10:36  mini starts photos
           photos: from a copy that's 50m37s old, losing 50m30s of data

SERVICE         AT 0:13:00              STOPPED FOR  DATA LOST
home-assistant  moved from nuc to pi    8s           2m29s
zigbee2mqtt     moved from nuc to pi    8s           20m30s
dns             stayed on pi            -            -
photos          moved from nuc to mini  8s           50m30s
cameras         DOWN                    2m31s        -
documents       stayed on mini          -            -
minecraft       DOWN                    2m31s        0s, if nuc's disk survives

cameras is down
  nuc can't reach a majority
  mini has no coral
  pi has no coral
minecraft is down
  nuc can't reach a majority
  mini has only 4G left, of 5G needed
  pi has no copy of minecraft

Copies older than max-age
  nuc's copy of documents is 20h13m old (max-age 6h)

No service ran twice at once, or restarted by itself from a copy that was too old.
```

The data that's lost is the running time whose writes are gone.

## Commands
- `check FILE` prints the plans, and which services are protected. None is protected if a host's
  clock is beyond the limit.
- `run FILE EVENT...` plays your events. `--seed N` decides when heartbeats fall and which messages
  are lost, and `--until TIME` says when to stop. By default it stops a few minutes after the last
  event, plus the file's longest `wait-for-disk`, and later still if the slowest clock needs that to
  finish a takeover after the wait.
- `storm FILE` plays 100 random storms of failures, repairs and moves, or as many as `--count N`
  says. Each ends as a run does. If a rule breaks, it prints the arguments that replay that with
  `run`.

Here are some more to try. The first restores a service from copies that are too old, and the second
switches a machine off without losing anything. In the third, a service waits for its own disk.

    tmp/main run examples/home.closet '0s stall-copies' '2h crash nuc' '2h5m restore home-assistant pi'
    tmp/main run examples/home.closet '10m drain nuc' '12m crash nuc' '17m boot nuc' '18m refill nuc'
    tmp/main run test/closets/late.closet '10m crash nuc' '19m boot nuc'
    tmp/main storm examples/home.closet --count 500

The exit code is 1 if `check` finds a service that isn't protected, 2 for bad input, 3 if a rule was
broken, and 101 if the report couldn't be written. To see a rule break, give nuc `clock -40%` and
isolate it.

## The file
A closet is a text file, such as [examples/home.closet](examples/home.closet). Settings come first,
and services are listed with the most important first. `#` begins a comment, and indentation is
optional. Write times as `90s`, `1h30m` or `2d`, sizes as `512M` or `8G`, and rates as `200ppm` or
`1%`.

| Where | Line | Meaning |
|-|-|-|
| at the top | `clock-limit RATE` | the most that any clock gains or loses (default 1000ppm, at most 50%) |
| | `heartbeat TIME` | how often nodes speak (default 2s) |
| | `lease TIME` | how long a vote lasts (default 20s, at least three heartbeats) |
| | `stop-time TIME` | how long a service gets to stop before the watchdog kills it (default 10s) |
| `host NAME` | `memory SIZE` | what it has for services |
| | `device NAME` | something that's plugged in |
| | `clock RATE` | how its simulated clock really runs, such as `-400ppm` |
| `service NAME` | `on HOST` or `with SERVICE` | where it starts, or an earlier service that it always moves with |
| | `memory SIZE` | what it uses |
| | `needs DEVICE` | a device that its host must have |
| | `max-age TIME` or `stateless` | the oldest copy that it may restart from, or that it has no disk |
| | `wait-for-disk TIME` | how long it has to be down before it restarts by itself from a copy, in case its own disk comes back (0s to 1d, default 0s). A group uses its longest. The wait counts against `max-age`. |
| | `copy HOST TIME ago [every TIME]` | a copy of its disk, and how often that's refreshed |

## Events
Each event is one argument to `run`. It has a time from the start, and then an action.

| Action | What happens |
|-|-|
| `crash HOST`, `boot HOST` | It loses its power, or starts up. Booting a live host reboots it. |
| `freeze HOST`, `thaw HOST` | Its node hangs, leaving its services to the watchdog, or wakes up. |
| `isolate HOST`, `cut HOST HOST`, `block FROM TO` | All its links fail, or one does, or one does in one direction. |
| `lose 30%`, `delay TIME` | Messages are lost and repeated, or take up to that long. |
| `stall-copies` | Disks are no longer copied. |
| `heal` | The links, the messages and the copying all work again. |
| `restore SERVICE HOST` | The owner accepts that host's copies of the service and all that move with it, however old, and skips any `wait-for-disk`. It's refused if they're still running anywhere. |
| `move SERVICE HOST` | The service's group moves there, losing nothing, or the timeline says why it can't. By default that takes about 40s, with under 10s of downtime. Memory that's kept for a waiting group counts as used. An unfinished move ends after three takeover times, or when the group restarts any other way. |
| `drain HOST` | Its running groups move, as far as they fit elsewhere. From then on nothing can be moved to it, and it's the last resort of a takeover, even after a reboot. |
| `refill HOST` | It's no longer drained, and the running groups that began the run there are moved back. |

## How the nodes work
Each machine runs a *node*, and services that belong together form a *group*. A node runs a group
only while a majority of the nodes, itself included, keeps voting for that, so it takes three
machines to survive losing one. Without those votes, it stops the group, or its watchdog does.

A voter won't change sides until a lease, a heartbeat and the stop time have passed, stretched for
the clocks' error. That's the *safe wait*, which is 32s by default. Each node keeps a plan for
losing every machine, and asks for its share when the safe wait is over. From the failure to the
restart is the *takeover time*, which is about 40s by default.

A group goes back to the host where it last ran, if that can run it, and a disk that it left behind
is passed over for newer data. But a machine that keeps failing and returning would begin the safe
wait again each time. So it *stands aside*, and only takes back the groups that no steady machine
can run.

In a move, the new host fetches the disks at every heartbeat. Once it has them, the old host stops
asking for votes, and runs the group until they lapse, so most of the safe wait passes with the
group still up. It then sends a *last copy*, and the new host asks for the votes. Meanwhile the old
host has the voters refuse takeovers. If the new host falls silent or its copies stop arriving, the
old host asks for the votes again.

With `wait-for-disk`, a host only starts from a copy once the wait is over by its own count, by that
of every voter that it hears, and since its own boot. Until then it keeps the group's memory, which
is called its *room*. It doesn't ask for the votes, so they stay free for the host with the latest
disks.

[NOTES.md](NOTES.md) has the rules that must always hold, and the finer ones.

## Finding your way in src/
| To learn | Read |
|-|-|
| why a service can't run twice | `lease`, and its proof in `lease_safety` and `cluster` |
| when a group may start from its disks | `replica` |
| what a node does at each heartbeat | `node`, and then its parts, `node_*` |
| what a node remembers of runs, failures, moves and waits | `history`, `steadiness`, `handover`, `disk_wait` |
| which host gets a group | `plan` for the prepared plans, and `rescue` for the order of preference |
| how a run is played, answered and judged | `simulation`, `orders`, `moves`, `referee` |

The tests share `samples.tests` for closets, `faults.tests` for failures and `playback.tests` for
playing them. Before you commit, run `stet prove --thorough` and `stet test --thorough --scripts`.

## How sure it is
The numbers are those of the rules in NOTES.md.

### Proved
The proofs are about the code that the program runs. They don't show that it never panics, that
anything ever starts, or which disk is chosen. The first three need the file's clocks to be within
its limit, and hold for any number of machines and any events.

| This is proved | This part is only tested |
|-|-|
| A simulated service never runs on two machines at once (1). | |
| A machine only starts from its own disks as the latest if it was the last to run the service (3). | No copy has overwritten them since. |
| A move's last copy is only sent once the group has stopped. It's only used beyond `max-age` within three takeover times of the order, and if the old host was the last to run the group (8). | The node remembers the order's time and the old host correctly. |
| Any other start is on your order, or from copies whose dates are within `max-age`, even on the slowest clock allowed (2). | A new copy gets the right date. |
| A `restore` changes nothing if the group is running anywhere. It ends at the group's next start, at a reboot and at its deadline, and never makes up for a missing copy (2). | The deadline is right, and the order reaches the right group. |
| A group's wait is the longest of its services'. Without an order, a node won't start from an ordinary copy until its counts say that the wait is over (9). | A reboot begins the count since its boot again. |
| The wait plays no part in a node's judgment that it has the latest disks, or a move's last copy (10). | It then starts as soon as it would without a wait. |
| A service is called protected exactly when there are three or more machines, all their clocks are within the limit, and each plan puts it on a survivor with its devices, enough memory and, if it moves, refreshed copies whose worst age is within `max-age` (4). | The formula for the worst age is right, and so is the printed verdict. |
| A host always has the devices and the memory for the groups that it's asking for, running or stopping (6). | `with` puts a service in the right group. |
| A host is judged fit for a move exactly when it isn't off, frozen or drained, and has the group's devices, a copy of each disk and the free memory. | Its state and its free memory are found correctly. |

### Checked in every run
A referee checks each start in true time. It looks for a second instance, an old or superseded disk,
a last copy that lacks the final data, a wait that was cut short, and missing memory or devices. It
takes a node's word that you gave an order.

### Only tested
Everything else is only tested, mostly on random closets.

- **Protected services come back when one machine fails (5).** If it stays away, they're running
  within the takeover time, or a lease later if it goes deaf or loses only some links. If it keeps
  failing, and their copies last, they're never down for more than three takeover times at a
  stretch. A `wait-for-disk`, and the clocks' error in it, add to those times. The other machines
  and the network are healthy in these tests.
- **Moves finish and lose nothing (7).** By default a healthy one takes a minute at most, with 15s
  of downtime at most. If the new host, the link or the copying fails, the group next starts with
  all its data, and within three takeover times and its wait if `max-age` allows.
- **The best disk is chosen (11, 13)** while machines crash and return, and links are cut. These
  tests lose and delay no messages, and don't judge a takeover within six heartbeats of an event.
- **A wait only delays a takeover (9, 10, 12).** After one failure, a group whose copies last goes
  to the same host as without waits, and no move keeps a protected group down past its wait. With
  one group, a machine that's back in time restarts it as soon as it would with no wait and no
  copies.

The same goes for `drain` and `refill`, the search for a plan, reading the input, measuring lost
data and the reports.

## Limits
Real machines would need what the simulated ones have: clocks that run on with the power off, and a
watchdog that never fails.

**A protected service can stay down, or be down for longer.**
- Protection covers one failure, with services where the file puts them. It doesn't cover several
  failures, or services that have already moved.
- The copies behind a link that's already broken grow old, and so can those of a machine that keeps
  failing. Once they pass `max-age`, the service waits for its own machine. `run` lists such copies
  while the service is still running.
- After two failures, a group goes back to where it last ran, even if it has no disks, or that
  leaves a more important group down.
- If a machine fails between asking for the votes and starting, and isn't heard from again in time,
  that can cost another `wait-for-disk` each time. The tests allow for one such failure.
- A host that boots in a wait's last seconds can delay another's start by a safe wait.
- A host that reboots after missing a move can cost that group a stop and its wait, if the group's
  former host fails just then.
- If a move fails just after the new host has asked for the votes, the old host can't tell whether
  the group started there. Its disk then counts as a copy, and waits as one does. So a `max-age` of
  under about a minute keeps the group down until every machine is back in touch, or you `restore`
  it.

**A takeover can lose more data than it had to.**
- Copies rank by their schedules, and not by their ages. So one that has missed its refreshes can be
  chosen over a newer one, as long as it's within `max-age`.
- Newer data wins even if the disk that was left behind holds more.

**A `restore` can mislead you.**
- One that's given before the safe wait ends can lose its room without a word.
- One that lacks one copy may blame another's age.

**Tight closets are slow.**
- The search for a plan gives up after a million steps, and `check` then says so.
- Three hosts with 1,000 services simulate in about a second, and a week of the example in about 2s.
  But nine hosts packed tight with 200 services take about 40s.
- A review measured six minutes for `storm` on a tight closet of five hosts and 40 services.

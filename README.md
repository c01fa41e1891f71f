# Three Boxes in a Closet

A simulated home cluster. A machine that's cut off stops its own services, and the others restart
them after a safe wait. The command says beforehand which services would survive each single
failure, and then lets you pull the plugs, or move services first and lose nothing.

    stet build
    tmp/main check examples/home.closet
    tmp/main run examples/home.closet '10m isolate nuc'
    tmp/main run examples/home.closet '0s stall-copies' '2h crash nuc' '2h5m restore home-assistant pi'
    tmp/main run examples/home.closet '10m drain nuc' '12m crash nuc' '17m boot nuc' '18m refill nuc'
    tmp/main run test/closets/late.closet '10m crash nuc' '19m boot nuc'
    tmp/main storm examples/home.closet --count 500

- `check` prints the plan for losing each machine, and which services are protected. None is, if a
  host's clock is beyond the limit.
- `run` plays your events, and prints a timeline, the table below, why anything stayed down, and
  which copies of running services are older than `max-age` at the end. It takes `--until TIME` and
  `--seed N`. Without `--until`, it goes on for a few minutes after the last event, plus the file's
  longest `wait-for-disk` and time for the clocks' error in that, as each storm does. Data lost is the
  running time whose writes are gone.
- `storm` plays random failures, repairs and moves. If a rule breaks, it prints the arguments that
  replay it.

```
SERVICE         AT 0:13:00              STOPPED FOR  DATA LOST
home-assistant  moved from nuc to pi    8s           2m29s
zigbee2mqtt     moved from nuc to pi    8s           20m30s
dns             stayed on pi            -            -
photos          moved from nuc to mini  8s           50m30s
cameras         DOWN                    2m31s        -
documents       stayed on mini          -            -
minecraft       DOWN                    2m31s        0s, if nuc's disk survives
```

The exit code is 1 if `check` finds a service that isn't protected, 2 for bad input, 3 if a rule was
broken, and 101 if the report couldn't be written. To see a rule break, give nuc `clock -40%` and
isolate it.

## The file
[examples/home.closet](examples/home.closet) is a whole one. Settings come first, and services are
listed with the most important first. `#` begins a comment, and indentation is optional. Write times
as `90s`, `1h30m` or `2d`, sizes as `512M` or `8G`, and rates as `200ppm` or `1%`.

| Where | Line | Meaning |
|-|-|-|
| at the top | `clock-limit RATE` | the most that any clock gains or loses (default 1000ppm, at most 50%) |
| | `heartbeat TIME` | how often nodes speak (default 2s) |
| | `lease TIME` | how long a vote lasts (default 20s, at least three heartbeats) |
| | `stop-time TIME` | how long a service gets to stop before the watchdog kills it (default 10s) |
| `host NAME` | `memory SIZE` | what it has for services |
| | `device NAME` | something that's plugged in |
| | `clock RATE` | how its simulated clock really runs, such as `-400ppm` |
| `service NAME` | `on HOST` or `with SERVICE` | where it starts, or an earlier service that it always moves with |
| | `memory SIZE` | what it uses |
| | `needs DEVICE` | a device that its host must have |
| | `max-age TIME` or `stateless` | the oldest copy that it may restart from, or that it has no disk |
| | `wait-for-disk TIME` | how long it has to be down before it restarts by itself from a copy, in case its own disk comes back (0s to 1d, default 0s). A group uses its longest. The wait counts against `max-age`. |
| | `copy HOST TIME ago [every TIME]` | a copy of its disk, and how often that's refreshed |

## Events
Each is one argument: a time from the start, and then an action.

| Action | What happens |
|-|-|
| `crash HOST`, `boot HOST` | It loses its power, or starts up. Booting a live host reboots it. |
| `freeze HOST`, `thaw HOST` | Its node hangs, leaving its services to the watchdog, or wakes up. |
| `isolate HOST`, `cut HOST HOST`, `block FROM TO` | All its links fail, or one does, or one does in one direction. |
| `lose 30%`, `delay TIME` | Messages are lost and repeated, or take up to that long. |
| `stall-copies` | Disks are no longer copied. |
| `heal` | The links, the messages and the copying all work again. |
| `restore SERVICE HOST` | The owner accepts that host's copies of the service and all that move with it, however old, and skips any `wait-for-disk`. It's refused if they're still running anywhere. |
| `move SERVICE HOST` | The service's group moves there, losing nothing, or the timeline says why it can't. By default that takes about 40s, with under 10s of downtime. Memory that's kept for a waiting group counts as used. An unfinished move ends after three takeover times, or when the group restarts any other way. |
| `drain HOST` | Its running groups move, as far as they fit elsewhere. From then on nothing can be moved to it, and it's the last resort of a takeover, even after a reboot. |
| `refill HOST` | It's no longer drained, and the running groups that began the run there are moved back. |

## How the nodes work
Services that belong together form a group. A node runs a group only while a majority of the nodes,
itself included, keeps voting for that, so it takes three machines to survive losing one. Without those votes, it
stops the group, or its watchdog does. A voter won't change sides until a lease, a heartbeat and the
stop time have passed, stretched for the slowest holder and the fastest voter. Each node keeps a plan
for losing every machine, and asks for its share when that wait is over. A machine that keeps
failing and returning would start the wait again each time, so it stands aside, and only takes back
the groups that no steady machine can run. It keeps its latest disks from machines that have no
majority without it, since they'd be no safer.

The nodes tell each other of each group's last run, and note which run each disk comes from. A group
goes back to the host where it last ran, if that can run it, and a disk that it left behind is passed
over for newer data. **Other copies rank by their schedules, and not by their ages,** so a copy that
has missed its refreshes can be chosen over a newer one, as long as it's within `max-age`.

In a move, the new host fetches the disks at every heartbeat. Once it has them, the old host stops
asking for votes, and runs the group until they lapse, so most of the safe wait passes with the group
still up. It then sends a last copy, and the new host asks for the votes. Meanwhile the old host keeps
the group's memory, and has the voters refuse takeovers. If the new host falls silent or its copies
stop arriving, the old host asks for the votes again.

With `wait-for-disk`, each voter counts the wait from the end of its last promise, and a host only
starts from a copy once its own count and those of all the voters that it hears are over. It also
counts from its own boot. Until then it keeps the group's room, but doesn't ask for the votes, so
they stay free for the host with the latest disks. Once that host is back, it leaves room for the
group too, and turns away less important ones.

In src/, the rules are in `lease`, `replica`, `history`, `steadiness`, `handover`, `disk_wait`,
`node` and `plan`. `cluster` holds the nodes, `simulation` runs them, `orders` and `moves` answer the
owner, and `referee` watches in true time.

## How sure it is
The numbers are those of the rules in NOTES.md. The proofs are about the code that the program runs.
They don't show that it never panics, or that anything ever starts.

**Proved**

The first three hold if the file's clocks are within its limit, for any number of machines and any
events, including moves, reboots and lost, repeated or late messages.
- (1) A simulated service never runs on two machines at once. The nodes' part also holds for clocks
  that change speed within the limit. Real machines would need what the simulated ones have: clocks
  that run on with the power off, and a watchdog that never fails.
- (3) A machine only starts from its own disks as the latest, free of `max-age` and the wait, if it
  was the last to run the service. That no copy has overwritten them since is only tested.
- (8) A move's last copy is only used beyond `max-age` within three takeover times of the order, and
  if the old host was the last to run the group. It's only sent once the group has stopped there.
  That it really has the final data is checked in every run. That the node remembers the order's
  time and old host correctly is only tested.
- (2) A service only starts from its latest disks, from such a last copy, on your order, or from
  copies whose dates are within `max-age`, even on the slowest clock allowed. A disk's date only
  comes from the file, from a moment when the service was running on it, or with a new copy. That a
  new copy's date is right is only tested.
- (2) A `restore` changes nothing if the group is running anywhere. An order ends at the group's
  next start on any host, at a reboot and at its deadline, and never makes up for a missing copy.
  How long it lasts, and that it reaches the right group, are only tested.
- (9) A group's wait is the longest of its services'. Without an order, a node's check for a start
  refuses an ordinary copy until the wait is over by three counts: its own, that of every machine it
  hears, and the time since its boot. That the group has then really been down that long is checked
  in every run. That a reboot begins that last count again is only tested.
- (10) The wait plays no part in a node's judgment that it has the latest disks, or a move's last
  copy. That it then starts the group as soon as it would without a wait is only tested.
- (4) A service is called protected exactly when there are three or more machines, their clocks are
  all within the limit, and the plan for losing each one puts it on a survivor that has:
  - its devices
  - memory for all that's planned there, including that host's own services, which never move
  - if it moves, refreshed copies whose worst-case age is within `max-age`

  A service that's called protected never runs twice at once. The formula for the worst-case age,
  which includes the group's wait, and printing the verdict, are only tested.
- (6) A host always has the devices and the memory for all the groups that it's asking for, running
  or stopping. That `with` puts a service in the right group is only tested.
- A host is judged fit for a move exactly when it isn't off, frozen or drained, and has the group's
  devices, a copy of each disk and the free memory. Finding its state and its free memory is only
  tested.

None of this says which disk is chosen. That's only tested.

**Checked in every run**
- The referee checks each start, in true time, for a second instance, an old or superseded disk, a
  copy used before the group has been down for its wait, and missing memory or devices. It takes a
  node's word that the owner gave an order.

**Only tested**
- (5) That protected services come back. These are tried on random closets, with the other machines
  and the network healthy:

  | One machine | Its protected services |
  |-|-|
  | crashes, freezes or is isolated, for good | run where the plan said, within the takeover time (about 40s by default) |
  | stops hearing, but is still heard | do the same, up to a lease later |
  | loses any of its links at one moment, in either direction | are running within the takeover time and a lease |
  | fails up to four times, and comes back | are running within the takeover time of its return, and so are all its other services |
  | crashes after an earlier outage that moved nothing has settled | run where the plan said, within the takeover time |
  | fails up to four times, and stays away | are running within the takeover time of the last failure, given a `max-age` of a day |
  | keeps failing and returning, to a drawn rhythm or at the worst moments | are never down for more than three takeover times at a stretch, given the same `max-age` |
  | returns in the middle of a takeover, with any of its links still broken | keep to that limit too |

  With `wait-for-disk`, the limits grow by the wait and the clocks' error in it. That's tried for
  one failure, for returns, and for a machine that keeps failing. If a machine fails between asking
  for the votes and starting, and isn't heard from again in time, it can cost another wait each
  time. The tests allow for one such failure.

  The checks of rule 5 stop there, and a protected service can stay down in these cases:
  - Several machines fail.
  - A machine keeps failing, and its copies pass `max-age`, as they can even while it runs the
    service. The service waits for it.
  - A link was already broken, so the copies behind it have grown old. `run` lists such copies while
    the service is still running.
  - Services have already moved, since `check` judges them where the file puts them.
- (7) That moves finish and lose nothing, on random closets:

  | During a move | The group |
  |-|-|
  | all is healthy | moves, whatever the settings and `max-age`, and by default within a minute and with 15s of downtime at most |
  | the link is already dead | never stops |
  | the new host, the link or copying fails, once or repeatedly | next starts with all its data, and within three takeover times if `max-age` allows |
  | any one machine keeps failing | is never down for more than three takeover times, if `max-age` allows |
  | there's a storm | next starts with all its data, unless the old host crashes, freezes or is left in a minority |

  If a move fails just after the new host has asked for the votes, the old host can't tell whether
  the group started there. Its disk then counts as a copy, so a `max-age` of under about a minute
  keeps the group down until every machine is back in touch, or you `restore` it. With
  `wait-for-disk`, that disk waits as a copy does, and the limits grow as they do for rule 5.
- (9, 10) That after one failure each group goes to the same host as it would without any waits,
  later by at most its own and a message's delay, if its copies last. That a machine which is back
  in time restarts its group just when it would with no wait and no usable copy elsewhere, which is
  tried with one group and the other machines healthy. That a wait makes no difference to a healthy
  move, and that `restore` skips it. That after one failure, a run's default end outlasts the wait.
- (11, 13) Which disk is chosen, when machines crash and return at random, and links are cut. The host
  where the group last ran is only passed over if it stands aside, and for a host that has a majority
  without it. A left-behind disk isn't used beside newer data that has room to spare. Takeovers that
  start within six heartbeats of an event aren't judged, and no messages are lost or late. That in
  storms, the nodes put any two disks' runs in their true order.
- (13) That a machine which stays up, while the others come and go without ever having a majority of
  their own, keeps its groups and restarts them within the takeover time, with or without waits.
- (12) That after one crash, no moves, drains or refills keep a protected group down past its wait.
  That when machines fail at random, no start takes the room beside the latest disks of a more
  important group that's waiting.
- What `drain` and `refill` move, and that protected services come back as soon with hosts drained.
- (2) That no node takes a disk for younger than it truly is, and that each start on an owner's
  order had one that was given while the service was down, in random storms.
- That a machine doesn't stand aside after just one failure, on a healthy network. That once a storm
  is over, no service stays down just for lack of votes.
- That the search finds a plan if there is one. It gives up after a million steps, and `check` then
  says so. Three hosts with 1,000 services simulate in about a second, and nine hosts packed tight
  with 200 in about 40s. A simulated week of the example takes about 2s.
- Reading the input, measuring lost data, finding old copies, and the reports.

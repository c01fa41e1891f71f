# Three Boxes in a Closet

A simulated home cluster. A machine that's cut off stops its own services, and the others restart
them after a safe wait. The command says beforehand which services would survive each single
failure, and then lets you pull the plugs.

    stet build
    tmp/main check examples/home.closet
    tmp/main run examples/home.closet '10m isolate nuc'
    tmp/main run examples/home.closet '0s stall-copies' '2h crash nuc' '2h5m restore home-assistant pi'
    tmp/main storm examples/home.closet --count 500

- `check` prints the plan for losing each machine, and which services are protected.
- `run` plays your events, and prints a timeline, the table below, and why anything stayed down. It
  takes `--until TIME` and `--seed N`. Data lost is the running time whose writes are gone.
- `storm` plays random events. If a rule breaks, it prints the arguments that replay it.

```
SERVICE         AT 0:13:00              STOPPED FOR  DATA LOST
home-assistant  moved from nuc to pi    8s           2m29s
zigbee2mqtt     moved from nuc to pi    8s           20m30s
dns             stayed on pi            -            -
photos          moved from nuc to mini  8s           50m30s
cameras         DOWN                    2m31s        -
documents       stayed on mini          -            -
minecraft       DOWN                    2m31s        0s, if nuc's disk survives
```

The exit code is 1 if `check` finds a service that isn't protected, 2 for bad input, and 3 if a rule
was broken. To see that happen, give nuc `clock -40%` and isolate it.

## The file
[examples/home.closet](examples/home.closet) is a whole one. Settings come first, and services are
listed with the most important first. `#` begins a comment, and indentation is optional. Write times
as `90s`, `1h30m` or `2d`, sizes as `512M` or `8G`, and rates as `200ppm` or `1%`.

| Where | Line | Meaning |
|-|-|-|
| at the top | `clock-limit RATE` | the most that any clock gains or loses (default 1000ppm, at most 50%) |
| | `heartbeat TIME` | how often nodes speak (default 2s) |
| | `lease TIME` | how long a vote lasts (default 20s, at least three heartbeats) |
| | `stop-time TIME` | how long a service gets to stop before the watchdog kills it (default 10s) |
| `host NAME` | `memory SIZE` | what it has for services |
| | `device NAME` | something that's plugged in |
| | `clock RATE` | how its simulated clock really runs, such as `-400ppm` |
| `service NAME` | `on HOST` or `with SERVICE` | where it starts, or an earlier service that it always moves with |
| | `memory SIZE` | what it uses |
| | `needs DEVICE` | a device that its host must have |
| | `max-age TIME` or `stateless` | the oldest copy that it may restart from, or that it has no disk |
| | `copy HOST TIME ago [every TIME]` | a copy of its disk, and how often that's refreshed |

## Events
Each is one argument: a time from the start, and then an action.

| Action | What happens |
|-|-|
| `crash HOST`, `boot HOST` | It loses its power, or starts up. Booting a live host reboots it. |
| `freeze HOST`, `thaw HOST` | Its node hangs, leaving its services to the watchdog, or wakes up. |
| `isolate HOST`, `cut HOST HOST`, `block FROM TO` | All its links fail, or one does, or one does in one direction. |
| `lose 30%`, `delay TIME` | Messages are lost and repeated, or take up to that long. |
| `stall-copies` | Disks are no longer copied. |
| `heal` | The links, the messages and the copying all work again. |
| `restore SERVICE HOST` | The owner accepts that host's copies, however old. |

## How the nodes work
Services that belong together form a group. A node runs a group only while a majority of the nodes
keeps voting for that, so it takes three machines to survive losing one. Without those votes, it
stops the group, or its watchdog does. A voter won't change sides until a lease, a heartbeat and the
stop time have passed, stretched for the slowest holder and the fastest voter. Each node keeps a plan
for losing every machine, and asks for its share when that wait is over.

In src/, the rules are in `lease`, `replica`, `node` and `plan`. `simulation` runs them, and
`referee` watches in true time.

## How sure it is
**Proved**
- No two machines ever have the right to run a service at once. That holds for any number of
  machines, through reboots and lost, repeated or late messages, if the clocks keep to the limit
  (src/lease_safety.stet). It assumes that clocks run on with the power off, and that the watchdog
  kills a service when its right ends.
- On the same terms, a machine whose votes show that it was the last to run a service is right.
- The rule for starting a service allows only those latest disks, an owner's order, or copies that
  are within `max-age` even if the clock is as slow as it may be. That each disk's time and limit
  are recorded correctly is only tested.
- A service is called protected exactly when the plan for each failure has it on a surviving machine
  with its devices, memory for all that's planned there and, if it moves, refreshed copies whose
  worst-case age is within `max-age`. The search for plans isn't proved: this check is run on them
  every time. The formula for the worst-case age is only tested.

**Only tested**
- That the nodes and the simulator use the lease as its proof supposes, and start a service only
  where it fits. In every run, the referee also checks each start for a second instance, an old or
  superseded disk, and missing memory or devices.
- That protected services do come back, where the plan said and in time (about 40s by default),
  when one machine fails and the rest is healthy.
- That the search finds a plan if there is one. It gives up after a million steps, and `check` then
  says so. Three hosts with 1,000 services simulate in about a second, and nine hosts packed tight
  with 200 in about 40s.
- Reading the input, measuring lost data, and the reports.

# Notes

## Open questions
- Is a copy's age counted up to the failure, or up to the restart? Here it's up to the restart, which
  is stricter: the safe wait counts against the owner's limit.
- Is a service protected if its copy is young enough now, but won't always be? Here it isn't. The
  plan has to work at the worst moment of the copy's schedule.
- The spec doesn't say what the clock limits are. Here the input states how fast or slow a clock may
  run. Clocks needn't agree on the time, but they're never set, and they run on with the power off.

## Rules that must always hold
1. A service never runs on two machines at once, while the clocks keep to the stated limit.
2. A service never restarts by itself from a copy that's older than its owner allows.
3. A machine never takes its own disk for the latest once the service has run somewhere else.
4. A service is called protected only when a concrete plan fits for every single-machine failure.
5. A protected service does come back when one machine fails.
6. A service only starts where it has its memory, its devices and the services it belongs with.

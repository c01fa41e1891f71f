import random
import ./samples { lenient_closet }
import ./simulation
import ./storm

// The nodes compare runs without the true time, which the referee has.
fn try_order(seed: Int) {
  var rng = random.new(seed)
  sample = lenient_closet(edit rng)
  events = storm.random_events(sample, seed)
  end = rng.between(0, events[events.size - 1].at)
  world = simulation.run(sample, events, end, seed)
  for id, runs in world.referee.runs {
    var disks = List<(RunMark, Int)>()
    for host, member in world.cluster.nodes {
      marks = member.histories[id].disks
      if marks.is_empty() or not member.replicas[id].has_every_disk() { continue }
      for index, snapshot in world.referee.snapshots(id, host, end) {
        disks.push((marks[index], snapshot.run))
      }
    }

    for (mark, run) in disks {
      expect mark.host == runs[run].host
      for (other_mark, other_run) in disks { expect mark.is_after(other_mark) == (run > other_run) }
    }
  }
}

test "in a storm, the nodes know which of any two disks is from the later run" (seed: Int) {
  try_order(seed)
}

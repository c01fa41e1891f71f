// The memory that's kept for a waiting group, tried from end to end.
import ./closet { Host }
import ./samples { outcome, play_until, room_closet }

test "a less important group doesn't take the room beside a waiting group's latest disks" {
  script = each(
    "10m crash nuc; 11m boot nuc; 11m10s crash nuc; 11m10s crash pi; 11m20s boot nuc",
    "10m crash nuc; 10m crash mini; 10m crash pi; 11m boot nuc; 11m boot mini; 11m boot pi;"
      + "11m10s crash nuc; 11m10s crash mini; 11m10s crash pi; 11m20s boot nuc; 11m20s boot mini",
  )

  // With two more voters, the others have a majority without nuc.
  var sample = room_closet()
  for voter in 0..each(0, 2) {
    sample.hosts.push(Host { name: "voter{voter}", memory: 0, devices: [], clock_error: 0 })
  }

  expect outcome(play_until(sample, script, "12m30s"), "photos") == "on nuc, losing 0s"
  expect outcome(play_until(sample, script, "14m"), "game") == "on mini, losing 0s"
}

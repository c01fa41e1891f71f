// Which disk a group restarts from after several machines have failed, tried from end to end.
import ./samples { late_closet, outcome, play_until, third_closet, without_waits }

test "a group restarts where it last ran, even if that host can't be sure of it" {
  (script, seed) = ("10m crash nuc; 12h crash pi; 12h5m boot nuc", each(1, 2))
  expect outcome(play_until(late_closet(), script, "12h16m", seed), "photos")
    == "on mini, losing 0s"
  expect outcome(play_until(without_waits(late_closet()), script, "12h6m", seed), "photos")
    == "on mini, losing 0s"
}

test "a disk that the group left behind is passed over for a newer copy" {
  world = play_until(third_closet(), "10m crash nuc; 12h crash mini; 12h5m boot nuc", "12h6m")
  expect outcome(world, "photos").starts_with("on pi")
}

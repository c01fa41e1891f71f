// When a host stands aside, tried from end to end.
import ./samples { home_closet, outcome, play_until }

test "a host that stayed up keeps its services if the others flicker" {
  script = "5m crash mini; 10m crash pi; 10m30s boot pi; 10m35s crash pi; 11m boot mini"
  world = play_until(home_closet(), script, "11m30s", each(1..=4))
  for name in ["home-assistant", "photos", "cameras", "minecraft"] {
    expect outcome(world, name) == "on nuc, losing 0s"
  }
}

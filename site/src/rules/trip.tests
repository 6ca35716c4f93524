import ../streets { seeded_street }

// The time so far comes from the runs, and what's seen at each moment from asking each obstacle.
test "the stopwatch runs just while the whole panel is said to be in view" (seed: u32, choice: u8) {
  street = seeded_street(seed)
  passes = street.scene().passes
  (pass, patch) = (passes[Int(choice) % passes.size], street.wall.panels[0].patch)
  trip = Trip(pass, patch, street.obstacles)
  step = if pass.heading == :right { 1 } else { -1 }
  var at = trip.position(0.0), seen = 0
  while at != trip.position(1.0) {
    if trip.glimpse(min(at, at + step), street.obstacles) is :whole { seen += 1 }
    at += step
    expect trip.time_seen(at) == seen * 360 / pass.speed
  }

  expect trip.time_seen(at) == viewing.whole_time(pass, patch, street.obstacles)
}

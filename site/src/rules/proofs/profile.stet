// The lemmas behind the claims about the chart and the overview's band.
part of profile

// In an empty street every strip gets the same time as the first, and obstacles only take from
// that.
proof fn empty_street_is_best(pass: Pass, length: WallLength, obstacles: [Obstacle], band: Band) {
  claim every index in 0..2000 {
    stopwatch(pass, half_meter(index, length, band), [])
        == stopwatch(pass, half_meter(0, length, band), [])
      and 0
        <= stopwatch(pass, half_meter(index, length, band), obstacles)
        <= stopwatch(pass, half_meter(0, length, band), [])
  }
}

proof fn row_never_rises(
  now: Profile,
  was: Profile,
  more: [Obstacle],
  fewer: [Obstacle],
  band: Band,
) {
  require every obstacle in fewer { more.has(obstacle) }
  require now.pass == was.pass
    and now.length == was.length
    and now.measures(more, band)
    and was.measures(fewer, band)
  claim now.open_time == was.open_time and is_nowhere_above(now.times, was.times)

  prove every index in 0..now.times.size { now.times[index] <= was.times[index] } by {
    viewing.stopwatch_never_gains(now.pass, half_meter(index, now.length, band), fewer, more)
  }
}

proof fn band_follows_the_chart(now: [Profile], was: [Profile]) {
  require is_no_higher(now, was)
  claim time_possible(now) == time_possible(was) >= 0
  claim if time_possible(was) > 0 {
    every index in 0..2000 {
      time_seen(now, index) * 100 / time_possible(was)
        <= time_seen(was, index) * 100 / time_possible(was)
    }
  }

  // Each share has the same divisor as before, and no more to divide.
  prove every index in 0..2000 { time_seen(now, index) <= time_seen(was, index) }
}

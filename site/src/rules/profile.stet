// The seconds of visibility all along the wall, which is measured in narrow upright strips.
import ./lane { Pass }
import ./obstacle { Obstacle }
import ./sight { Cm, Patch }
import ./street { Scene, Street }
import ./viewing { stopwatch, whole_time }
import ./wall { WallLength }

part proofs/profile

pub const strip_width = 50

// The heights between which the wall is measured.
pub data Band { bottom: Cm, top: Cm } where bottom < top

// Each strip's milliseconds for one pass, and what a strip would get in an empty street.
pub type Profile {
  pub readonly pass: Pass,
  pub readonly length: WallLength,
  pub readonly times: List<Int>,
  pub readonly open_time: Int,
}
  claim @times.size == @length.ceil_div(50)
  claim @open_time >= 0 and every time in @times { 0 <= time <= @open_time }

// The half meter of wall that has this index. The last one ends where the wall does.
spec fn half_meter(index: Int, length: WallLength, band: Band) -> Patch {
  require 0 <= index < 2000
  claim result.right <= length and result.right - result.left == 50

  right = min(index * 50 + 50, length)
  Patch { left: right - 50, right, bottom: band.bottom, top: band.top }
}

spec fn Profile.measures(self, obstacles: [Obstacle], band: Band) -> Bool {
  every index, time in @times {
    time == stopwatch(@pass, half_meter(index, @length, band), obstacles)
      and @open_time == stopwatch(@pass, half_meter(index, @length, band), [])
  }
}

pub fn profiles(scene: Scene, length: WallLength, band: Band) -> List<Profile> {
  claim result.size == scene.passes.size
  claim every row, profile in result {
    profile.pass == scene.passes[row]
      and profile.length == length
      and profile.measures(scene.obstacles, band)
  }

  strips = List.filled_by(length.ceil_div(strip_width), index => strip(index, length, band))
  scene.passes.map(pass => measure(pass, length, strips, scene.obstacles, band))
}

fn measure(
  pass: Pass,
  length: WallLength,
  strips: [Patch],
  obstacles: [Obstacle],
  band: Band,
) -> Profile {
  proved require strips.size == length.ceil_div(50)
  proved require every index, patch in strips { patch == half_meter(index, length, band) }
  claim result.pass == pass and result.length == length
  claim result.measures(obstacles, band)

  proof empty_street_is_best(pass, length, obstacles, band)
  Profile {
    pass,
    length,
    times: strips.map(patch => whole_time(pass, patch, obstacles)),
    open_time: whole_time(pass, strips[0], []),
  }
}

fn strip(index: Int, length: WallLength, band: Band) -> Patch {
  left = min(index * strip_width, length - strip_width)
  Patch { left, right: left + strip_width, bottom: band.bottom, top: band.top }
}

pub fn Profile.time_at(self, position: Int) -> Int? {
  claim (result is none) == not (0 <= position < @length)
  claim every index, time in @times {
    if index * 50 <= position < min(index * 50 + 50, @length) { result == time }
  }

  if not (0 <= position < @length) { return none }
  @times[position / strip_width]
}

// The time that everyone, between them, has a strip in view, and would have in an empty street.
spec fn time_seen(profiles: [Profile], index: Int) -> Int {
  profiles.sum(profile => profile.pass.people * (profile.times.get(index) else 0))
}

spec fn time_possible(profiles: [Profile]) -> Int {
  profiles.sum(profile => profile.pass.people * profile.open_time)
}

// For each strip, the percentage of an empty street's viewing time that the obstacles leave it.
pub fn openness(profiles: [Profile]) -> List<Int> {
  require every profile in profiles { profile.times.size == profiles[0].times.size }
  claim if time_possible(profiles) == 0 {
    result.is_empty()
  } else {
    result.size == profiles[0].times.size and every index, share in result {
      share == time_seen(profiles, index) * 100 / time_possible(profiles)
    }
  }

  claim every share in result { 0 <= share <= 100 }

  most = profiles.sum(profile => profile.pass.people * profile.open_time)
  if most == 0 { return [] }
  List.filled_by(
    profiles[0].times.size,
    index => profiles.sum(profile => profile.pass.people * profile.times[index]) * 100 / most,
  )
}

spec fn is_nowhere_above(now: [Int], was: [Int]) -> Bool {
  now.size == was.size and every index in 0..now.size { now[index] <= was[index] }
}

// The same rows, to the same scales, with no strip that's higher.
spec fn is_no_higher(now: [Profile], was: [Profile]) -> Bool {
  now.size == was.size and every row in 0..now.size {
    now[row].pass == was[row].pass
      and now[row].open_time == was[row].open_time
      and is_nowhere_above(now[row].times, was[row].times)
  }
}

// Adding obstacles never raises a strip in any row of the chart, or in the overview's band.
pub proof fn obstacles_never_raise_the_chart(before: Street, after: Street, band: Band) {
  require after.adds_obstacles_to(before)
  claim if profiles(before.scene(), before.wall.length, band) returns was
      and profiles(after.scene(), after.wall.length, band) returns now {
    is_no_higher(now, was)
      and if openness(was) returns old_band and openness(now) returns new_band {
        is_nowhere_above(new_band, old_band)
      }
  }

  if profiles(before.scene(), before.wall.length, band) returns was
      and profiles(after.scene(), after.wall.length, band) returns now {
    // Obstacles have no bearing on who passes, so the two charts have the same rows.
    prove before.scene().passes == after.scene().passes
    prove every row in 0..now.size {
      now[row].open_time == was[row].open_time and is_nowhere_above(now[row].times, was[row].times)
    } by {
      row_never_rises(now[row], was[row], after.obstacles, before.obstacles, band)
    }

    band_follows_the_chart(now, was)
  }
}

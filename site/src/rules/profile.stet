// The seconds of visibility all along the wall, which is measured in narrow upright strips.
import ./lane { Pass }
import ./sight { Cm, Patch }
import ./street { Scene }
import ./viewing { whole_time }
import ./wall { WallLength }

pub const strip_width = 50

// The heights between which the wall is measured.
pub data Band { bottom: Cm, top: Cm } where bottom < top

// Each strip's milliseconds for one pass, and what a strip would get in an empty street.
pub data Profile { pass: Pass, times: List<Int>, open_time: Int }

pub fn profiles(scene: Scene, length: WallLength, band: Band) -> List<Profile> {
  strips = List.filled_by(length.ceil_div(strip_width), index => strip(index, band))
  scene.passes.map(pass => Profile {
    pass,
    times: strips.map(patch => whole_time(pass, patch, scene.obstacles)),
    open_time: whole_time(pass, strip(0, band), []),
  })
}

fn strip(index: Int, band: Band) -> Patch {
  Patch {
    left: index * strip_width,
    right: (index + 1) * strip_width,
    bottom: band.bottom,
    top: band.top,
  }
}

pub fn Profile.time_at(self, position: Int) -> Int? {
  if position < 0 { return none }
  @times.get(position / strip_width)
}

// For each strip, the percentage of an empty street's viewing time that the obstacles leave it.
pub fn openness(profiles: [Profile]) -> List<Int> {
  most = profiles.sum(profile => profile.pass.people * profile.open_time)
  if most == 0 { return [] }
  List.filled_by(
    profiles[0].times.size,
    index => profiles.sum(profile => profile.pass.people * profile.times[index]) * 100 / most,
  )
}

// Everything that the painters enter, which is what's saved, and what they learn from it.
import json { Json }
import ./lane { Eyesight, Lane, Pass }
import ./obstacle { Obstacle }
import ./reading { Lettering, Reader }
import ./sight { Patch }
import ./viewing
import ./wall { Wall }

pub const most_lanes = 8
pub const most_obstacles = 400

pub data Street {
  name: Text,
  wall: Wall,
  lanes: List<Lane>,
  obstacles: List<Obstacle>,
  eyesight: Eyesight = Eyesight {},
  reader: Reader = Reader {},
} where lanes.size <= most_lanes and obstacles.size <= most_obstacles

pub Street is Json

// The part of a street that decides what's seen, with each lane's passes worked out.
pub data Scene { passes: List<Pass>, obstacles: List<Obstacle>, reader: Reader }

// How many people an hour can read a panel, and the average time for which it's wholly visible.
pub data Score { readers: Int, time: Int }

pub fn Street.scene(self) -> Scene {
  Scene { passes: lane.passes(@lanes, @eyesight), obstacles: @obstacles, reader: @reader }
}

// How far out from the wall the street goes.
pub fn Street.depth(self) -> Int { max(@lanes.map(it => it.far()).max() else 0, 1000) }

pub fn Scene.crowd(self) -> Int { viewing.crowd(@passes) }

pub fn Scene.score(self, patch: Patch, lettering: Lettering) -> Score {
  var readers = 0
  for pass in @passes {
    if @reader.can_read(pass, patch, lettering, @obstacles) { readers += pass.people }
  }

  Score { readers, time: viewing.average_time(@passes, patch, @obstacles) }
}

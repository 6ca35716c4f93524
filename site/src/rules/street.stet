// Everything that the painters enter, which is what's saved, and what they learn from it.
import json { Json }
import ./boxes { box_for, words_area }
import ./lane { Eyesight, Lane, Pass }
import ./layout { fit_of }
import ./obstacle { Obstacle }
import ./reading { Lettering, Reader }
import ./sight { Patch }
import ./viewing { stopwatch }
import ./wall { Design, Wall }

pub const most_lanes = 8
pub const most_obstacles = 400

pub data Street {
  name: Text,
  wall: Wall,
  lanes: List<Lane>,
  obstacles: List<Obstacle>,
  eyesight: Eyesight = Eyesight {},
  reader: Reader = Reader {},
} where lanes.size <= most_lanes and obstacles.size <= most_obstacles

pub Street is Json

// The part of a street that decides what's seen, with each lane's passes worked out.
pub data Scene { passes: List<Pass>, obstacles: List<Obstacle>, reader: Reader }

// How many people an hour can read a panel, and the average time for which it's wholly visible.
// `picture` is the same average for its picture's box, if it has one.
pub data Score { readers: Int, time: Int, picture: Int? = none }

pub fn Street.scene(self) -> Scene {
  claim result.obstacles == @obstacles and result.reader == @reader
  claim every pass in result.passes { pass.lane < @lanes.size and pass.is_of(@lanes[pass.lane]) }
  claim lane.has_each_once(result.passes, @lanes)

  Scene { passes: lane.passes(@lanes, @eyesight), obstacles: @obstacles, reader: @reader }
}

// How far out from the wall the street goes.
pub fn Street.depth(self) -> Int { max(@lanes.map(it => it.far()).max() else 0, 1000) }

spec fn Scene.everyone(self) -> Int { @passes.sum(pass => Int(pass.people)) }

pub fn Scene.crowd(self) -> Int {
  claim result == @everyone()

  viewing.crowd(@passes)
}

spec fn Scene.readers_in(self, pass: Pass, patch: Patch, lettering: Lettering) -> Int {
  if @reader.reads(pass, patch, lettering, @obstacles) { pass.people } else { 0 }
}

// This takes the letters as painted on this patch. A score also asks whether they fit.
pub fn Scene.readers(self, patch: Patch, lettering: Lettering) -> Int {
  claim result == @passes.sum(pass => @readers_in(pass, patch, lettering))

  var readers = 0
  for pass in @passes {
    if @reader.can_read(pass, patch, lettering, @obstacles) { readers += pass.people }
  }

  readers
}

pub spec fn Scene.average(self, patch: Patch) -> Int {
  @passes.sum(pass => pass.people * stopwatch(pass, patch, @obstacles)) / max(@everyone(), 1)
}

pub fn Scene.score(self, patch: Patch, design: Design) -> Score {
  spec words = words_area(design, patch)

  // Nobody is counted as reading lettering that can't be painted there.
  claim result.readers
    == if fit_of(design, patch) == :fits {
      @passes.sum(pass => @readers_in(pass, words, design.lettering))
    } else {
      0
    }

  claim result.time == @average(patch)
  claim if box_for(:picture, design, patch) is some(box) {
    result.picture == @average(box)
  } else {
    result.picture is none
  }

  // No more people read it than pass it, and if all of them do then no lane is left out.
  claim 0 <= result.readers <= @everyone()
  claim if result.readers == @everyone() {
    every pass in @passes { @reader.reads(pass, words, design.lettering, @obstacles) }
  }

  time = viewing.average_time(@passes, patch, @obstacles)
  picture =
    box_for(:picture, design, patch).map(box => viewing.average_time(@passes, box, @obstacles))
  if fit_of(design, patch) != :fits { return Score { readers: 0, time, picture } }

  Score { readers: @readers(words_area(design, patch), design.lettering), time, picture }
}

// Whether this is the `other` street, with obstacles added anywhere in its list.
pub spec fn Street.adds_obstacles_to(self, other: Street) -> Bool {
  identical(self, Street { ..other, obstacles: @obstacles })
    and every obstacle in other.obstacles { @obstacles.has(obstacle) }
}

// Adding obstacles never raises "Wholly visible for", "Can be read by" or "Picture seen for", for
// any panel.
pub proof fn obstacles_never_raise_the_score(
  before: Street,
  after: Street,
  patch: Patch,
  design: Design,
) {
  require after.adds_obstacles_to(before)

  claim if before.scene().score(patch, design) returns was
      and after.scene().score(patch, design) returns now {
    now.readers <= was.readers
      and now.time <= was.time
      and (now.picture else 0) <= (was.picture else 0)
  }

  claim after.scene().crowd() == before.scene().crowd()

  (fewer, more) = (before.scene(), after.scene())
  words = words_area(design, patch)
  sum_le(
    fewer.passes,
    pass => more.readers_in(pass, words, design.lettering),
    pass => fewer.readers_in(pass, words, design.lettering),
  )
  viewing.average_never_grows(fewer.passes, patch, before.obstacles, after.obstacles)
  if box_for(:picture, design, patch) is some(box) {
    viewing.average_never_grows(fewer.passes, box, before.obstacles, after.obstacles)
    prove more.average(box) <= fewer.average(box)
  }
}

// The sidewalks and traffic lanes, and how much of the wall their travelers can turn to look at.
import math { pi }
import ./sight { Patch, Track, longest }
import ./span { Span }

pub type Setback = Int where 0 <= it <= 5000
pub type LaneWidth = Int where 50 <= it <= 2000
pub type EyeHeight = Int where 50 <= it <= 600
pub type Speed = Int where 5 <= it <= 1300  // In tenths of a km/h.
pub type People = Int where 1 <= it <= 100_000
pub type HeadTurn = Int where 30 <= it <= 170  // In degrees from straight ahead.
pub type Slant = Int where 5 <= it <= 80       // In degrees between the sight line and the wall.
pub type Range = Int where 500 <= it <= 20_000
pub type Reach = Int where -longest <= it <= longest

// The columns are what a new lane of each kind starts with.
pub table Mode | label: Str   | eye_height: EyeHeight | speed: Speed | head_turn: HeadTurn {
  walk         | "Walkers"    | 155                   | 45           | 120
  bike         | "Cyclists"   | 165                   | 150          | 90
  bus          | "Bus riders" | 230                   | 300          | 120
  car          | "Drivers"    | 120                   | 400          | 60
}

pub table Heading | arrow: Str {
  right           | "→"
  left            | "←"
}

pub table Flow | label: Str {
  both         | "Both ways"
  right        | "To the right"
  left         | "To the left"
}

pub data Lane {
  name: Text,
  mode: Mode,
  flow: Flow,
  near: Setback,
  width: LaneWidth,
  eye_height: EyeHeight,
  speed: Speed,
  head_turn: HeadTurn,
  people: People,  // An hour, in each direction that the lane flows.
}

// The wall is too foreshortened to see at less than `slant`, and too far off beyond `range`.
pub data Eyesight { slant: Slant = 15, range: Range = 5000 }

// The travelers of one lane who go one way. They can see the wall from `behind` centimeters behind
// them to `ahead` in front. `behind` is negative for those who can't look as far round as sideways.
pub data Pass {
  lane: Size,
  heading: Heading,
  track: Track,
  speed: Speed,
  people: People,
  ahead: Reach,
  behind: Reach,
}

pub fn Lane.new(
  name: Str,
  mode: Mode,
  flow: Flow,
  near: Setback,
  width: LaneWidth,
  people: People,
) -> Lane {
  Lane {
    name,
    mode,
    flow,
    near,
    width,
    people,
    eye_height: mode.eye_height,
    speed: mode.speed,
    head_turn: mode.head_turn,
  }
}

pub fn Lane.title(self) -> Text {
  if @name.is_blank() { @mode.label } else { @name.trim() }
}

pub fn Lane.far(self) -> Int { @near + @width }

// Travelers keep to the middle of their lane.
pub fn Lane.track(self) -> Track { Track { distance: @near + @width / 2, height: @eye_height } }

pub fn Lane.headings(self) -> List<Heading> {
  match @flow {
    :both => [:right, :left]
    :right => [:right]
    :left => [:left]
  }
}

spec fn Lane.carries(self, heading: Heading) -> Bool {
  @flow == :both or (@flow == :right) == (heading == :right)
}

// Whether the pass has this lane's travelers, in the middle of it and going a way that it flows.
pub spec fn Pass.is_of(self, lane: Lane) -> Bool {
  lane.carries(@heading)
    and @track.distance == lane.near + lane.width / 2
    and @track.height == lane.eye_height
    and @speed == lane.speed
    and @people == lane.people
}

spec fn count_going(passes: [Pass], lane: Int, heading: Heading) -> Int {
  passes.count(pass => pass.lane == lane and pass.heading == heading)
}

pub spec fn has_each_once(passes: [Pass], lanes: [Lane]) -> Bool {
  every index, lane in lanes {
    every heading: Heading {
      count_going(passes, index, heading) == if lane.carries(heading) { 1 } else { 0 }
    }
  }
}

pub fn passes(lanes: [Lane], eyesight: Eyesight) -> List<Pass> {
  claim every pass in result { pass.lane < lanes.size and pass.is_of(lanes[pass.lane]) }

  // Nobody is left out or counted twice.
  claim has_each_once(result, lanes)

  var found = List<Pass>()
  for index, lane in lanes {
    invariant has_each_once(found, lanes[..index]) and every pass in found { pass.lane < index }

    track = lane.track()
    ahead = min(along_at_angle(track, eyesight.slant), along_at_range(track, F64(eyesight.range)))
    behind = min(ahead, -along_at_angle(track, lane.head_turn))
    headings = lane.headings()
    for done, heading in headings {
      invariant has_each_once(found, lanes[..index])
      invariant every way: Heading {
        count_going(found, index, way) == headings[..done].count(it => it == way)
      }

      found.push(Pass {
        lane: index,
        heading,
        track,
        speed: lane.speed,
        people: lane.people,
        ahead,
        behind,
      })
    }
  }

  found
}

// How far ahead the wall is met by a sight line that's this many degrees from straight ahead.
fn along_at_angle(track: Track, degrees: Int) -> Reach {
  to_reach(F64(track.distance) / (F64(degrees) * pi / 180.0).tan())
}

// How far ahead the wall is met by a sight line of this length, or 0 if it's too short to get
// there.
fn along_at_range(track: Track, range: F64) -> Reach {
  distance = F64(track.distance)
  to_reach(max(range * range - distance * distance, 0.0).sqrt())
}

fn to_reach(length: F64) -> Reach { length.round().to_int_clamped(-longest, longest) }

// Whether a traveler who is `at` this position can turn to look at the place `x` on the wall.
spec fn Pass.can_face(self, x: Int, at: Int) -> Bool {
  in_front = if @heading == :right { x - at } else { at - x }
  0 - @behind <= in_front <= @ahead
}

// The positions from which both ends of the patch are in view, if nothing is in the way. Each
// stands for the centimeter of the way that's to its right.
pub fn Pass.window(self, patch: Patch) -> Span {
  claim every at: Int {
    result.has(at)
      == (@can_face(patch.left, at)
        and @can_face(patch.right, at)
        and @can_face(patch.left, at + 1)
        and @can_face(patch.right, at + 1))
  }

  match @heading {
    :right => Span { from: patch.right - @ahead, to: patch.left + @behind }
    :left => Span { from: patch.right - @behind, to: patch.left + @ahead }
  }
}

// The same travelers, if they could see no farther along the wall than `reach`.
pub fn Pass.within(self, reach: Reach) -> Pass {
  Pass { ..self, ahead: min(@ahead, reach), behind: min(@behind, reach) }
}

// The milliseconds that it takes to travel this many centimeters.
pub fn Pass.time_for(self, distance: Int) -> Int { distance * 360 / @speed }

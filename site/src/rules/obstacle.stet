// The things that stand between the travelers and the wall, and the blocks that stand for them.
import ./lane { Range }
import ./limits { Limits, limits_of }
import ./sight { Block }
import ./viewport { margin }
import ./wall { WallLength }

pub type Place = Int where -25_000 <= it <= 120_000
pub type Length = Int where 10 <= it <= 5000
pub type Gap = Int where 10 <= it <= 5000
pub type Height = Int where 10 <= it <= 3000
pub type Clearance = Int where 0 <= it <= 2990

const trunk_width = 30

// The columns are what a new obstacle of each kind starts with.
pub table Kind | label: Str | length: Length | near: Gap | depth: Length | height: Height
    | clearance: Clearance {
  tree  | "Tree"  | 400 | 280 | 360 | 700 | 260
  kiosk | "Kiosk" | 300 | 330 | 160 | 260 | 0
  truck | "Truck" | 800 | 510 | 230 | 340 | 0
  car   | "Car"   | 440 | 530 | 180 | 145 | 0
  pole  | "Pole"  | 20  | 470 | 20  | 800 | 0
}

// `clearance` is the open space underneath, as below a tree's crown or an awning.
pub data Obstacle {
  kind: Kind,
  left: Place,
  length: Length,
  near: Gap,
  depth: Length,
  height: Height,
  clearance: Clearance,
} where clearance < height

pub fn Obstacle.new(kind: Kind, left: Place) -> Obstacle {
  Obstacle {
    kind,
    left,
    length: kind.length,
    near: kind.near,
    depth: kind.depth,
    height: kind.height,
    clearance: kind.clearance,
  }
}

// Where an obstacle may start, which is wherever the farthest look could touch the longest one.
pub fn places(wall_length: WallLength) -> Limits {
  farthest = limits_of<Range>.high
  Limits { low: -farthest - limits_of<Length>.high, high: wall_length + farthest }
}

// Moves it along the street and out from the wall, but no farther out of the stage's reach.
pub fn Obstacle.moved(self, along: Int, out: Int, wall_length: WallLength) -> Obstacle {
  (first, last) = (min(-margin, @left), max(wall_length + margin - @length, @left))
  left = (@left + along).clamp(first, last)
  Obstacle { ..self, left, near: limits_of<Gap>.nearest(@near + out) }
}

pub fn Obstacle.body(self) -> Block {
  claim result.left == @left and result.right - result.left == @length
  claim result.near == @near and result.far - result.near == @depth
  claim result.bottom == @clearance and result.top == @height

  Block {
    left: @left,
    right: @left + @length,
    near: @near,
    far: @near + @depth,
    bottom: @clearance,
    top: @height,
  }
}

// What holds a tree's crown up, which is under the middle of it.
pub fn Obstacle.trunk(self) -> Block {
  spec crown = @body()
  claim result.bottom == 0 and result.top == crown.bottom
  claim result.right - result.left == min(30, @length)
    and result.far - result.near == min(30, @depth)
  claim 0 <= (crown.right - result.right) - (result.left - crown.left) <= 1
  claim 0 <= (crown.far - result.far) - (result.near - crown.near) <= 1

  (length, depth) = (min(trunk_width, @length), min(trunk_width, @depth))
  (left, near) = (@left + (@length - length) / 2, @near + (@depth - depth) / 2)
  Block { left, right: left + length, near, far: near + depth, bottom: 0, top: @clearance }
}

pub fn Obstacle.blocks(self) -> List<Block> {
  if @kind == :tree { [@trunk(), @body()] } else { [@body()] }
}

expect Obstacle(:tree, 1000).blocks() == [
  Block { left: 1185, right: 1215, near: 445, far: 475, bottom: 0, top: 260 },
  Block { left: 1000, right: 1400, near: 280, far: 640, bottom: 260, top: 700 },
]

expect Obstacle(:truck, 0).blocks()
  == [Block { left: 0, right: 800, near: 510, far: 740, bottom: 0, top: 340 }]

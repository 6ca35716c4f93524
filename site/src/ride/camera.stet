// Perspective, for the picture of what a traveler sees. The camera is level, and turns to the
// panel.
import ../rules/lane { Eyesight }
import ../rules/sight { Block, Patch, Track }

// Nothing that's nearer to the eye than this many centimeters is drawn.
const nearest = 15.0

// Nothing that starts farther along the street than this many centimeters is drawn. It leaves room
// for the longest obstacle at the end of the farthest look.
pub fn horizon(eyesight: Eyesight) -> Int { eyesight.range + 7000 }

// A place in the street: along the wall, out from it, and up.
pub data Point { x: Int, y: Int, z: Int }

// A place on the screen is `x / depth` across and `y / depth` down. Until they're divided, all
// three change evenly along any straight line, which makes it simple to cut one short.
pub data Projected { x: F64, y: F64, depth: F64 }

// `turn` is to the right of facing the wall, and the horizon is at `center_y`.
pub data Camera { eye: Point, turn: F64, focus: F64, center_x: F64, center_y: F64 }

// It zooms in on a far panel, though not so much that coming closer makes no difference.
pub fn Camera.new(track: Track, at: Int, patch: Patch, width: F64, height: F64) -> Camera {
  distance = F64(track.distance)
  (to_left, to_right) =
    (F64(patch.left - at).atan2(distance), F64(patch.right - at).atan2(distance))
  turn = (to_left + to_right) / 2.0
  range = distance / turn.cos()
  fits_across = 0.25 * width / ((to_right - to_left) / 2.0).tan()
  fits_up = 0.4 * height * range / F64(patch.top - patch.bottom)
  focus = min(fits_across, fits_up).clamp(0.12 * width, 1.5 * width)
  above_eye = F64(patch.bottom + patch.top) / 2.0 - F64(track.height)
  Camera {
    eye: Point { x: at, y: track.distance, z: track.height },
    turn,
    focus,
    center_x: width / 2.0,
    center_y: height / 2.0 + focus * above_eye / range,
  }
}

pub fn Camera.project(self, point: Point) -> Projected {
  (along, toward, up) = (F64(point.x - @eye.x), F64(@eye.y - point.y), F64(point.z - @eye.z))
  depth = along * @turn.sin() + toward * @turn.cos()
  aside = along * @turn.cos() - toward * @turn.sin()
  Projected { x: @center_x * depth + @focus * aside, y: @center_y * depth - @focus * up, depth }
}

pub fn Projected.is_in_front(self) -> Bool { @depth >= nearest }

// The corners of a flat shape as an SVG polygon's points, with what's behind the eye cut off.
pub fn Camera.polygon(self, corners: [Point]) -> Text {
  projected = corners.map(corner => @project(corner))
  var kept = List<Projected>()
  for index, from in projected {
    to = projected[(index + 1) % projected.size]
    if from.is_in_front() { kept.push(from) }
    if from.is_in_front() != to.is_in_front() {
      share = (nearest - from.depth) / (to.depth - from.depth)
      kept.push(Projected {
        x: from.x + share * (to.x - from.x),
        y: from.y + share * (to.y - from.y),
        depth: nearest,
      })
    }
  }

  kept.map(it => "{(it.x / it.depth).to_fixed(1)},{(it.y / it.depth).to_fixed(1)}").join(" ")
}

pub type Side = end | front | level

// The sides of a block that are turned toward the eye.
pub fn Camera.sides(self, block: Block) -> List<(Side, List<Point>)> {
  var sides = List<(Side, List<Point>)>()
  if not (block.bottom <= @eye.z <= block.top) {
    z = @eye.z.clamp(block.bottom, block.top)
    sides.push((:level, level(block.left, block.right, block.near, block.far, z)))
  }

  if not (block.left <= @eye.x <= block.right) {
    x = @eye.x.clamp(block.left, block.right)
    sides.push(
      (:end, around(block.near, block.far, block.bottom, block.top, (y, z) => Point { x, y, z }))
    )
  }

  if not (block.near <= @eye.y <= block.far) {
    y = @eye.y.clamp(block.near, block.far)
    sides.push((:front, upright(block.left, block.right, block.bottom, block.top, y)))
  }

  sides
}

// The squared distance to the middle of a block, by which the farthest are drawn first.
pub fn Camera.remoteness(self, block: Block) -> Int {
  ((block.left + block.right) / 2 - @eye.x).pow(2) + ((block.near + block.far) / 2 - @eye.y).pow(2)
}

pub fn upright(left: Int, right: Int, bottom: Int, top: Int, y: Int) -> List<Point> {
  around(left, right, bottom, top, (x, z) => Point { x, y, z })
}

pub fn level(left: Int, right: Int, near: Int, far: Int, z: Int) -> List<Point> {
  around(left, right, near, far, (x, y) => Point { x, y, z })
}

fn around(from: Int, to: Int, low: Int, high: Int, corner: fn(Int, Int) -> Point) -> List<Point> {
  [corner(from, low), corner(to, low), corner(to, high), corner(from, high)]
}

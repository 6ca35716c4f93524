// Which part of the wall is on the screen. Positions along the wall are in centimeters.

// How much street shows beyond each end of the wall, and the least that fills the screen.
pub const margin = 1000
pub const least_span = 1000.0

pub data Viewport { left: F64, span: F64 }

// A viewport that's drawn this many pixels wide.
pub data Frame { viewport: Viewport, width: F64 }

pub fn full_span(wall_length: Int) -> F64 { F64(wall_length + 2 * margin) }

pub fn Viewport.around(middle: F64, span: F64) -> Viewport {
  Viewport { left: middle - span / 2.0, span }
}

pub fn Viewport.right(self) -> F64 { @left + @span }

// The nearest viewport that stays on the street.
pub fn Viewport.fitted(self, wall_length: Int) -> Viewport {
  span = @span.clamp(least_span, full_span(wall_length))
  Viewport { left: @left.clamp(-F64(margin), F64(wall_length + margin) - span), span }
}

// Magnifies by `factor`, and keeps still what's this share of the way across the screen.
pub fn Viewport.zoomed(self, factor: F64, share: F64, wall_length: Int) -> Viewport {
  span = (@span / max(factor, 0.001)).clamp(least_span, full_span(wall_length))
  Viewport { left: @left + share * (@span - span), span }.fitted(wall_length)
}

// Pixels to the centimeter.
pub fn Frame.scale(self) -> F64 { @width / @viewport.span }

pub fn Frame.x(self, position: Int) -> F64 { (F64(position) - @viewport.left) * @scale() }

pub fn Frame.pixels(self, length: Int) -> F64 { F64(length) * @scale() }

pub fn Frame.position(self, x: F64) -> Int { to_cm(@viewport.left + x / @scale()) }

pub fn Frame.shows(self, left: Int, right: Int) -> Bool {
  F64(right) >= @viewport.left and F64(left) <= @viewport.right()
}

// Round positions on the wall, far enough apart to be labeled.
pub fn Frame.ticks(self, wall_length: Int) -> List<Int> {
  step =
    [100, 200, 500, 1000, 2000, 5000, 10_000].first_where(it => @pixels(it) >= 56.0) else 20_000
  first = max(@position(0.0), 0).ceil_div(step)
  last = min(@position(@width), wall_length).floor_div(step)
  List.filled_by(max(last - first + 1, 0), i => (first + i) * step)
}

pub fn to_cm(length: F64) -> Int { length.round().to_int_clamped(-1_000_000, 1_000_000) }

test "zooming keeps the place under the pointer where it is" {
  expect Viewport { left: 4000.0, span: 8000.0 }.zoomed(2.0, 0.25, 30_000)
    == Viewport { left: 5000.0, span: 4000.0 }
}

test "the wall can't be lost off either end" {
  expect Viewport { left: -9000.0, span: 4000.0 }.fitted(30_000).left == -1000.0
  expect Viewport { left: 90_000.0, span: 4000.0 }.fitted(30_000).right() == 31_000.0
  expect Viewport { left: 0.0, span: 4000.0 }.zoomed(0.0, 0.5, 30_000)
    == Viewport { left: -1000.0, span: 32_000.0 }
}

test "the ticks are round, and on the wall" {
  frame = Frame { viewport: Viewport { left: -1000.0, span: 4000.0 }, width: 800.0 }
  expect frame.ticks(2200) == [0, 500, 1000, 1500, 2000]
}

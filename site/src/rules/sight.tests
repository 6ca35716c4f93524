const panel = Patch { left: 1000, right: 1400, bottom: 100, top: 300 }
const walker = Track { distance: 1000, height: 150 }
const bus_rider = Track { distance: 1000, height: 250 }

// A thin screen halfway to the wall, where each of its centimeters counts as two at the eye.
fn screen(bottom: Cm, top: Cm) -> Block {
  Block { left: 1100, right: 1200, near: 500, far: 500, bottom, top }
}

expect blind_span(screen(0, 400), walker, panel) == Span { from: 800, to: 1401 }

test "a bus rider sees over what stops a walker" {
  expect blind_span(screen(0, 150), walker, panel) is not none
  expect blind_span(screen(0, 150), bus_rider, panel) is none
}

test "a walker sees under what stops a bus rider" {
  expect blind_span(screen(250, 600), walker, panel) is none
  expect blind_span(screen(250, 600), bus_rider, panel) is not none
}

test "grazing the lowest sight line counts as hiding" {
  expect blind_span(screen(0, 125), walker, panel) is not none
  expect blind_span(screen(0, 124), walker, panel) is none
}

test "what's behind the traveler hides nothing" {
  expect blind_span(Block { ..screen(0, 400), near: 1001, far: 1200 }, walker, panel) is none
}

type Tiny = Int where 0 <= it <= 6
type Step = Int where 1 <= it <= 6
data Extent { start: Tiny, size: Step }

// Cuts the pyramid of sight lines at every fraction that numbers this small can need, and sees
// whether the rectangle there meets the block.
fn hides_by_slicing(block: Block, track: Track, patch: Patch, at: Int) -> Bool {
  for whole in 1..=36 {
    for part in 1..=whole {
      rest = whole - part
      if block.near * whole <= part * track.distance <= block.far * whole
          and rest * patch.left + part * at <= block.right * whole
          and rest * patch.right + part * at >= block.left * whole
          and rest * patch.bottom + part * track.height <= block.top * whole
          and rest * patch.top + part * track.height >= block.bottom * whole {
        return true
      }
    }
  }

  false
}

test "a blind span holds just the places from which the block hides something" (
  across: Extent,
  out: Extent,
  up: Extent,
  wide: Extent,
  tall: Extent,
  eye: Extent,
) {
  block = Block {
    left: across.start,
    right: across.start + across.size,
    near: out.size,
    far: out.size + out.start,
    bottom: up.start,
    top: up.start + up.size,
  }

  patch = Patch {
    left: wide.start,
    right: wide.start + wide.size,
    bottom: tall.start,
    top: tall.start + tall.size,
  }

  track = Track { distance: eye.size * 2, height: eye.start * 2 }
  blind = blind_span(block, track, patch) else Span { from: 0, to: 0 }
  for at in -12..=24 {
    expect blind.has(at) == hides_by_slicing(block, track, patch, at)
  }
}

import ../streets { seeded_street, walkers }
import ./lane { Eyesight, Lane }

const panel = Patch { left: 10_000, right: 10_400, bottom: 100, top: 300 }

// Halfway to the wall, it hides the panel's right edge from 96 m and its left edge until 103.2 m.
const pole = Obstacle { ..Obstacle(:pole, 10_000), length: 160, near: 490, depth: 10 }

expect whole_time(walkers, panel, []) == 6000

test "which way they're going matters" {
  shifted = Obstacle { ..pole, left: 10_050 }
  expect whole_time(walkers, panel, [shifted]) == 2860
  expect whole_time(Pass { ..walkers, heading: :left }, panel, [shifted]) == 5710
}

test "an interruption leaves two looks, and the longer is the one to read by" {
  far_sighted = Pass { ..walkers, ahead: 2000, behind: 1000 }
  expect clear_runs(far_sighted, panel, [pole])
    == [Span { from: 8400, to: 9584 }, Span { from: 10_327, to: 11_000 }]
  expect whole_time(far_sighted, panel, [pole]) == 18_570
  expect longest_look(far_sighted, panel, [pole]) == 11_840
}

test "a tree's trunk hides what its crown is too high to" {
  tree = Obstacle(:tree, 9900)
  expect whole_time(walkers, panel, [tree]) < 6000
  expect whole_time(walkers, panel, [Obstacle { ..tree, kind: :kiosk }]) == 6000
}

test "the average leans toward the busier lane" {
  runners = Pass { ..walkers, speed: 108, people: 300 }
  expect average_time([walkers, runners], panel, []) == 3000
  expect average_time([], panel, []) == 0
}

type Nearby = Int where 7000 <= it <= 13_000

test "each obstacle that's added leaves the same time or less" (
  mode: lane.Mode,
  things: List<(obstacle.Kind, Nearby)>,
) {
  passes = lane.passes([Lane("Lane", mode, :both, 750, 350, 100)], Eyesight {})
  var obstacles = List<Obstacle>()
  for (kind, left) in things {
    before = average_time(passes, panel, obstacles)
    obstacles.insert(0, Obstacle(kind, left))
    expect average_time(passes, panel, obstacles) <= before
  }
}

// Whether the ray from (x, z) on the wall to the eye meets the block, if that's swollen by `margin`
// along the wall and up it. This is the usual test of a ray against a box, in floats.
fn ray_hits(block: Block, track: Track, at: Int, x: Int, z: Int, margin: F64) -> Bool {
  var enters = 0.0, leaves = 1.0
  for (start, end, low, high) in [
    (F64(x), F64(at), F64(block.left) - margin, F64(block.right) + margin),
    (F64(z), F64(track.height), F64(block.bottom) - margin, F64(block.top) + margin),
    (0.0, F64(track.distance), F64(block.near), F64(block.far)),
  ] {
    if start == end {
      if start < low or start > high { return false }
      continue
    }

    (one, other) = ((low - start) / (end - start), (high - start) / (end - start))
    (enters, leaves) = (max(enters, min(one, other)), min(leaves, max(one, other)))
  }

  enters <= leaves
}

fn some_ray_hits(blocks: [Block], track: Track, patch: Patch, at: Int, margin: F64) -> Bool {
  for x in patch.left..=patch.right by 20 {
    for z in patch.bottom..=patch.top by 20 {
      if blocks.any(block => ray_hits(block, track, at, x, z, margin)) { return true }
    }
  }

  false
}

// The rays are 20 cm apart, so any sight line is within 10 cm of one. The places that are checked
// are where a mistake would show first, on each side of where a run begins and ends.
test "in a street of real size, the clear runs are those that are found by casting rays" (
  seed: u32,
) {
  street = seeded_street(seed)
  (patch, pass) = (street.wall.panels[0].patch, street.scene().passes[0])
  blocks = street.obstacles.flat_map(it => it.blocks())
  (window, runs) = (pass.window(patch), clear_runs(pass, patch, street.obstacles))
  edges = runs.flat_map(run => [run.from - 1, run.from, run.to - 1, run.to])
  for at in edges + [window.from, (window.from + window.to) / 2, window.to - 1] {
    if runs.any(run => run.has(at)) {
      expect not some_ray_hits(blocks, pass.track, patch, at, 0.0)
    } else if window.has(at) {
      expect some_ray_hits(blocks, pass.track, patch, at, 10.01)
    }
  }
}

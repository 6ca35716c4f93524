import ./lane { Eyesight, Lane }

const panel = Patch { left: 10_000, right: 10_400, bottom: 100, top: 300 }

// They're 10 m out and go 1 m a second, and see from 10 m ahead of them to straight sideways.
const walkers = Pass {
  lane: 0,
  heading: :right,
  track: Track { distance: 1000, height: 150 },
  speed: 36,
  people: 100,
  ahead: 1000,
  behind: 0,
}

// Halfway to the wall, it hides the panel's right edge from 96 m and its left edge until 103.2 m.
const pole = Obstacle { ..Obstacle(:pole, 10_000), length: 160, near: 490, depth: 10 }

expect whole_time(walkers, panel, []) == 6000

test "which way they're going matters" {
  shifted = Obstacle { ..pole, left: 10_050 }
  expect whole_time(walkers, panel, [shifted]) == 2860
  expect whole_time(Pass { ..walkers, heading: :left }, panel, [shifted]) == 5710
}

test "an interruption leaves two looks, and the longer is the one to read by" {
  far_sighted = Pass { ..walkers, ahead: 2000, behind: 1000 }
  expect clear_runs(far_sighted, panel, [pole])
    == [Span { from: 8400, to: 9584 }, Span { from: 10_327, to: 11_000 }]
  expect whole_time(far_sighted, panel, [pole]) == 18_570
  expect longest_look(far_sighted, panel, [pole]) == 11_840
}

test "a tree's trunk hides what its crown is too high to" {
  tree = Obstacle(:tree, 9900)
  expect whole_time(walkers, panel, [tree]) < 6000
  expect whole_time(walkers, panel, [Obstacle { ..tree, kind: :kiosk }]) == 6000
}

test "the average leans toward the busier lane" {
  runners = Pass { ..walkers, speed: 108, people: 300 }
  expect average_time([walkers, runners], panel, []) == 3000
  expect average_time([], panel, []) == 0
}

type Nearby = Int where 7000 <= it <= 13_000

test "each obstacle that's added leaves the same time or less" (
  mode: lane.Mode,
  things: List<(obstacle.Kind, Nearby)>,
) {
  passes = lane.passes([Lane("Lane", mode, :both, 750, 350, 100)], Eyesight {})
  var obstacles = List<Obstacle>()
  for (kind, left) in things {
    before = average_time(passes, panel, obstacles)
    obstacles.insert(0, Obstacle(kind, left))
    expect average_time(passes, panel, obstacles) <= before
  }
}

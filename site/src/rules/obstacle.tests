import ../ride/camera { horizon }
import ./lane { Eyesight, Lane, passes }
import ./sight { Patch }

// The longest obstacle that just touches a sight line starts 50 m before it.
test "whatever a sight line can touch can be entered, and is drawn for the traveler" (
  lane: Lane,
  eyesight: Eyesight,
  length: WallLength,
  is_at_start: Bool,
) {
  left = if is_at_start { 0 } else { length - 50 }
  patch = Patch { left, right: left + 50, bottom: 0, top: 100 }
  for pass in passes([lane], eyesight) {
    window = pass.window(patch)
    if window.size() == 0 { continue }
    for eye in [window.from, window.to] {
      for start in [min(eye, patch.left) - 5000, max(eye, patch.right)] {
        expect places(length).has(start)
        expect (start - eye).abs() < horizon(eyesight)
      }
    }
  }
}

test "the form offers no place that an obstacle can't hold" (length: WallLength) {
  expect Place.of(places(length).low) is not none and Place.of(places(length).high) is not none
}

test "an obstacle that reaches past the stage's edge isn't pulled in by a small move" {
  expect [-100, 100].map(along => Obstacle(:truck, -1500).moved(along, 0, 6000).left)
    == [-1500, -1400]
  expect [-100, 100].map(along => Obstacle(:truck, 6900).moved(along, 0, 6000).left) == [6800, 6900]
  expect [-9000, 9000].map(along => Obstacle(:truck, 0).moved(along, 0, 6000).left) == [-1000, 6200]
}

import random
import ../streets { kiosk, plain_design, plain_street, seeded_obstacle, seeded_street }

// Three words take 2 s. Each way, 100 walkers have 6 s, and the 300 on the bus have only 1.6 s.
test "the readers are those of the lanes that can read it, and the time is everyone's average" {
  sol = plain_street().wall.panels[0]
  expect plain_street().scene().crowd() == 500
  expect plain_street().scene().score(sol.patch, sol.design) == Score { readers: 200, time: 3360 }
  expect plain_street([kiosk]).scene().score(sol.patch, plain_design("", 30)).readers == 0
}

test "no obstacle that's added raises a panel's score" (seed: u32) {
  var street = seeded_street(seed), rng = random.new(Int(seed) + 1)
  (patch, design) = (street.wall.panels[0].patch, street.wall.panels[0].design)
  for _ in 0..6 {
    was = street.scene().score(patch, design)
    street.obstacles.insert(rng.below(street.obstacles.size + 1), seeded_obstacle(edit rng))
    now = street.scene().score(patch, design)
    expect now.readers <= was.readers and now.time <= was.time
  }
}

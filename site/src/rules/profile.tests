import random
import ../streets { kiosk, plain_street, seeded_obstacle, seeded_street }

const band = Band { bottom: 100, top: 300 }

// The strip at 30 m keeps 5.99 s, 9.5 s and 1.199 s, for 100, 100 and 300 people.
test "openness weighs each pass by its people" {
  shares = openness(profiles(plain_street([kiosk]).scene(), 6000, band))
  expect shares.size == 120 and shares[60] == 76 and shares[110] == 100
}

test "a street with nobody in it has no profile" {
  expect openness(profiles(street.Street { ..plain_street(), lanes: [] }.scene(), 6000, band)) == []
}

test "a wall that ends partway through a strip has a time up to its end, and no farther" {
  profile = profiles(plain_street().scene(), 1001, band)[0]
  expect [-1, 0, 1000, 1001].map(at => profile.time_at(at)) == [none, some(9500), some(9500), none]
}

test "no obstacle that's added raises a strip of the chart or of the band" (seed: u32) {
  var street = seeded_street(seed), rng = random.new(Int(seed) + 1)
  was = profiles(street.scene(), 6000, band)
  street.obstacles.insert(rng.below(street.obstacles.size + 1), seeded_obstacle(edit rng))
  now = profiles(street.scene(), 6000, band)
  for row, profile in now {
    expect every index, time in profile.times { time <= was[row].times[index] }
  }

  shares = openness(was)
  expect every index, share in openness(now) { share <= shares[index] <= 100 }
}

import ../helpers { kiosk, plain_street }

const band = Band { bottom: 100, top: 300 }

// The strip at 30 m keeps 5.99 s, 9.5 s and 1.199 s, for 100, 100 and 300 people.
test "openness weighs each pass by its people" {
  shares = openness(profiles(plain_street([kiosk]).scene(), 6000, band))
  expect shares.size == 120 and shares[60] == 76 and shares[110] == 100
}

test "a street with nobody in it has no profile" {
  expect openness(profiles(street.Street { ..plain_street(), lanes: [] }.scene(), 6000, band)) == []
}

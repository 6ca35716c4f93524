const panel = Patch { left: 10_000, right: 10_400, bottom: 100, top: 300 }

// Its travelers are 10 m from the wall.
fn lane(head_turn: HeadTurn) -> Lane {
  Lane { ..Lane("Lane", :bus, :both, 900, 200, 100), head_turn }
}

fn windows(head_turn: HeadTurn, eyesight: Eyesight) -> List<Span> {
  passes([lane(head_turn)], eyesight).map(pass => pass.window(panel))
}

test "the panel is in view from when its far end is steep enough until its near end is abreast" {
  expect windows(90, Eyesight { slant: 45 })
    == [Span { from: 9400, to: 10_000 }, Span { from: 10_400, to: 11_000 }]
}

test "looking over the shoulder keeps it in view for longer" {
  expect windows(135, Eyesight { slant: 45 })[0] == Span { from: 9400, to: 11_000 }
}

test "the wall is no easier to see backward than forward" {
  expect windows(170, Eyesight { slant: 45 })[0] == Span { from: 9400, to: 11_000 }
}

test "a driver loses it before drawing level, and a sight line of 26 m reaches 24 m ahead" {
  expect windows(45, Eyesight { slant: 5, range: 2600 })[0] == Span { from: 8000, to: 9000 }
}

test "a lane that's out of range sees nothing" {
  expect windows(120, Eyesight { range: 900 }).map(window => window.size()) == [0, 0]
}

test "a one-way lane has one pass" {
  lanes = [lane(90), Lane { ..lane(90), flow: :left }]
  expect passes(lanes, Eyesight {}).map(pass => (pass.lane, pass.heading))
    == [(0, :right), (0, :left), (1, :left)]
}

// At 30 km/h, 25 m takes 3 seconds.
expect passes([lane(90)], Eyesight {})[0].time_for(2500) == 3000

// The angles are in floats, so they're checked here from the other side, by the angle and length of
// the sight line to each place. A centimeter either way is left for rounding.
test "the wall is in view just where it's steep enough, near enough and within a turn of the head" (
  near: Setback,
  head_turn: HeadTurn,
  eyesight: Eyesight,
) {
  pass = passes([Lane { ..lane(head_turn), near }], eyesight)[0]
  out = F64(near + 100)
  for edge in [Int(pass.ahead), -pass.behind] {
    for along in edge - 3..=edge + 3 {
      degrees = out.atan2(F64(along)) * 180.0 / pi
      is_seen = F64(eyesight.slant) <= degrees <= F64(min(head_turn, 180 - eyesight.slant))
        and F64(along).hypot(out) <= F64(eyesight.range)
      if -pass.behind < along < pass.ahead { expect is_seen }
      if along < -pass.behind or along > pass.ahead { expect not is_seen }
    }
  }
}

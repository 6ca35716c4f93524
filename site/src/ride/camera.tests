import ../rules/sight { Track }

const panel = Patch { left: 1000, right: 1400, bottom: 100, top: 300 }
const track = Track { distance: 1000, height: 200 }
const face_on = Camera(track, 1200, panel, 400.0, 250.0)

// From 10 m, a panel of 4 m by 2 m is drawn half as wide as the picture.
expect face_on.polygon(upright(1000, 1400, 100, 300, 0))
  == "100.0,175.0 300.0,175.0 300.0,75.0 100.0,75.0"

// What's half as far is twice as large, and what's behind the eye isn't drawn.
expect face_on.polygon(upright(1000, 1400, 100, 300, 500))
  == "0.0,225.0 400.0,225.0 400.0,25.0 0.0,25.0"

expect face_on.polygon(upright(1000, 1400, 100, 300, 1100)) == ""

test "from the left, a block shows its left end and its front, and a crown its underside" {
  camera = Camera(track, 0, panel, 400.0, 200.0)
  crown = Block { left: 500, right: 900, near: 300, far: 700, bottom: 260, top: 700 }
  sides = camera.sides(crown)
  expect sides.map(side => side.0) == [:level, :end, :front]
  expect sides[0].1.all(it => it.z == 260)
    and sides[1].1.all(it => it.x == 500)
    and sides[2].1.all(it => it.y == 700)
}

const door = Door { left: 1000, right: 1200 }

fn panel(left: Cm, right: Cm) -> Panel {
  Panel {
    patch: Patch { left, right, bottom: 50, top: 400 },
    design: Design { name: "Sol", picture: :sun, lettering: Lettering { words: "", height: 30 } },
  }
}

fn small_wall() -> Wall {
  var wall = Wall(3000, 500)
  wall.put_door(0, door)
  wall.put_panel(0, panel(2000, 2500))
  wall
}

test "a panel may touch a door or a panel, but not share a centimeter with one" {
  var wall = small_wall()
  expect wall.put_panel(1, panel(1199, 2000)) fails Conflict.on_door(_)
  expect wall.put_panel(1, panel(1200, 2001)) fails Conflict.on_panel(_)
  expect wall.put_panel(1, panel(2500, 3001)) fails Conflict.off_the_wall
  wall.put_panel(1, panel(1200, 2000))
  expect wall.panels.size == 2
}

test "a panel can move onto its own old place" {
  var wall = small_wall()
  wall.put_panel(0, panel(2100, 2600))
  expect wall.panels.values() == [panel(2100, 2600)]
}

test "a door isn't cut through a panel" {
  var wall = small_wall()
  expect wall.put_door(1, Door { left: 1900, right: 2001 }) fails Conflict.on_panel(_)
  wall.put_door(1, Door { left: 1900, right: 2000 })
  wall.remove_panel(0)
  wall.put_door(1, Door { left: 1900, right: 2001 })
  wall.remove_door(0)
  expect unused_id(wall.doors) == 0 and wall.doors.size == 1
}

test "a door may reach the wall's end but not pass it, and leaves the other doors as they were" {
  var wall = small_wall()
  expect wall.put_door(1, Door { left: 2900, right: 3001 }) fails Conflict.off_the_wall
  wall.put_door(1, Door { left: 2900, right: 3000 })
  expect wall.doors.values() == [door, Door { left: 2900, right: 3000 }]
}

test "the wall doesn't shrink from under what's on it" {
  var wall = small_wall()
  expect wall.resize(2499, 500) fails Conflict.on_panel(_)
  expect wall.resize(3000, 399) fails Conflict.on_panel(_)
  expect wall.resize(1100, 500) fails Conflict.on_door(_)
  wall.resize(2500, 400)
}

test "a file with a panel over a door can't be read" {
  saved = json.encode(small_wall())
  expect json.try_decode<Wall>(saved) == small_wall()
  expect json.try_decode<Wall>(saved.replace(`"left":2000`, `"left":1100`)) is none
}

// The second panel is from 25 m to 29 m and reaches 4 m up, so each of these is a centimeter out.
test "a file whose panels overlap, or that has something off the wall, can't be read" {
  var wall = small_wall()
  wall.put_panel(1, panel(2500, 2900))
  wall.put_door(1, Door { left: 2950, right: 2990 })
  saved = json.encode(wall)
  expect json.try_decode<Wall>(saved) == wall
  for (right, wrong) in [
    (`"left":2500`, `"left":2499`),
    (`"right":2900`, `"right":2951`),
    (`"right":2990`, `"right":3001`),
    (`"height":500`, `"height":399`),
  ] {
    expect json.try_decode<Wall>(saved.replace(right, wrong)) is none
  }
}

test "a new door goes at the nearest whole meter that's free" {
  expect small_wall().room_for_door(2200) == Door { left: 2500, right: 2620 }
  expect small_wall().room_for_door(2100) == Door { left: 1800, right: 1920 }
}

test "a new door finds a gap that holds no whole meter, unless it's a centimeter short" {
  var wall = Wall(1000, 500)
  wall.put_panel(0, panel(0, 410))
  wall.put_panel(1, panel(530, 1000))
  expect wall.room_for_door(0) == Door { left: 410, right: 530 }
  wall.put_panel(1, panel(529, 1000))
  expect wall.room_for_door(0) is none
}

// The first panel is 5 m wide and the second 2 m, so the first needs 3 m more than it's left.
fn with_narrow_panel_at(left: Cm) -> Wall {
  var wall = small_wall()
  wall.put_panel(1, panel(left, left + 200))
  wall
}

test "a swap may leave a panel touching a door, the wall's end or the other panel" {
  left = each(500, 2500)
  var wall = with_narrow_panel_at(left)
  wall.swap_panels(0, 1)
  expect wall.panels.values() == [panel(left, left + 500), panel(2000, 2200)]

  wall = with_narrow_panel_at(1500)
  wall.swap_panels(1, 0)
  expect wall.panels.values() == [panel(1500, 2000), panel(2000, 2200)]
}

test "a swap that's a centimeter short of room is refused, and says what's in the way" {
  (first, second) = each((0, 1), (1, 0))
  var wall = with_narrow_panel_at(501)
  expect wall.swap_panels(first, second) fails Blocked { conflict: :on_door(_), .. }
  expect wall == with_narrow_panel_at(501)

  wall = with_narrow_panel_at(2501)
  expect wall.swap_panels(first, second) fails Blocked { conflict: :off_the_wall, .. }

  wall = with_narrow_panel_at(1501)
  expect wall.swap_panels(first, second) fails Blocked { conflict: :on_panel(_), .. }

  wall = with_narrow_panel_at(0)
  wall.put_panel(2, panel(499, 600))
  expect wall.swap_panels(first, second) fails Blocked { conflict: :on_panel(_), .. }
}

test "swapping twice saves the very same text, whichever two are swapped" {
  var wall = with_narrow_panel_at(0)
  wall.put_panel(2, panel(1300, 1600))
  before = json.encode(wall)
  (first, second) = each((0, 1), (0, 2), (2, 1))
  wall.swap_panels(first, second)
  expect json.encode(wall) != before
  wall.swap_panels(first, second)
  expect json.encode(wall) == before
}

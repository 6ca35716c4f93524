import ../streets { seeded_street, walkers }
import ./obstacle { Obstacle }
import ./reading { Lettering, Reader }
import ./sight { Cm }
import ./wall { Door, Panel, Picture }

const words = Design { name: "", picture: :sun, lettering: Lettering { words: "Viva", height: 50 } }

// It stands against the wall from 20 m to 30 m.
const hoarding = Obstacle { ..Obstacle(:truck, 2000), length: 1000, near: 10, depth: 10 }
const scene = Scene { passes: [walkers], obstacles: [hoarding], reader: Reader {} }

fn patch(left: Cm) -> Patch { Patch { left, right: left + 400, bottom: 100, top: 300 } }

fn search(left: Cm, radius: Radius = 2000, moving: Id? = none) -> Search {
  Search { patch: patch(left), design: words, moving, radius }
}

fn starts(search: Search, wall: Wall) -> List<Int> {
  suggest(search, wall, scene).map(found => Int(found.patch.left))
}

fn panel(left: Cm) -> Panel { Panel { patch: patch(left), design: words } }

test "a hidden panel is sent to the nearest stretches that are in the clear" {
  expect starts(search(2200), Wall(6000, 500)) == [1600, 3050, 1200]
  expect suggest(search(2200), Wall(6000, 500), scene)[0].score
    == Score { readers: 100, time: 6000 }
}

test "nothing is suggested for a panel that's as well placed as it can be" {
  expect starts(search(4000), Wall(6000, 500)) == []
}

test "nothing is suggested beyond the radius" {
  expect starts(search(2200, radius: 500), Wall(6000, 500)) == []
}

test "a gap between two doors is found if the panel just fits, and not if it's a centimeter short" {
  var wall = Wall(3000, 500)
  wall.put_door(0, Door { left: 0, right: 713 })
  wall.put_door(1, Door { left: 1113, right: 2000 })
  expect starts(search(2200), wall) == [713]
  wall.put_door(1, Door { left: 1112, right: 2000 })
  expect starts(search(2200), wall) == []
}

test "a panel isn't in its own way, but it's in another's" {
  var wall = Wall(2400, 500)
  wall.put_panel(7, panel(1800))
  expect starts(search(1800, radius: 400, moving: 7), wall) == [1600]
  expect starts(search(1800, radius: 400), wall) == [1400]
}

test "a panel that's over a door is offered a free stretch even if that's no better" {
  var wall = Wall(6000, 500)
  wall.put_door(0, Door { left: 4000, right: 4100 })
  expect starts(search(4000), wall)[0] == 4100
}

test "readers count for more than time" {
  expect is_better(Score { readers: 2, time: 1000 }, Score { readers: 1, time: 9000 })
  expect not is_better(Score { readers: 1, time: 1199 }, Score { readers: 1, time: 1000 })
  expect is_better(Score { readers: 1, time: 1200 }, Score { readers: 1, time: 1000 })
}

test "the picture's time takes the place of the panel's" {
  present = Score { readers: 1, time: 1000, picture: 3000 }
  expect is_better(Score { readers: 1, time: 0, picture: 3200 }, present)
  expect not is_better(Score { readers: 1, time: 3100, picture: 3199 }, present)
  expect is_better(Score { readers: 2, time: 0, picture: 0 }, present)
}

type Spot = Int where 0 <= it <= 5000

test "no free half-meter step beats the first suggestion" (
  start: Spot,
  doors: List<Spot>,
  kiosks: List<Spot>,
) {
  var wall = Wall(6000, 500)
  for id, left in doors { wall.put_door(id, Door { left, right: left + 100 }) }

  street = Scene { ..scene, obstacles: kiosks.map(left => Obstacle(:kiosk, left)) }
  found = suggest(search(start, radius: 1000), wall, street)
  best = found.first()?.score else street.score(patch(start), words)
  for left in start - 1000..=start + 1000 by 50 {
    if left < 0 or doors.any(door => door - 400 < left < door + 100) or left > 5600 { continue }
    expect not is_better(street.score(patch(left), words), best)
    expect not found.is_empty() or wall.conflict(patch(start), none) is none
  }
}

// Both lists come from looking at every centimeter. A free start is flush if the next one isn't
// free.
test "on a busy street, the list is empty only if it should be, and its first can't be beaten" (
  seed: u32,
  is_moving: Bool,
) {
  street = seeded_street(seed)
  (wall, busy) = (street.wall, street.scene())
  (start, moving) = (Int(wall.panels[0].patch.left), if is_moving { some(Id(0)) } else { none })
  taken = wall.doors.values().map(it => (Int(it.left), Int(it.right)))
    + wall.panels.keys()
      .filter(id => moving != id)
      .map(id => (Int(wall.panels[id].patch.left), Int(wall.panels[id].patch.right)))
  free = List.filled_by(5601, left => taken.all(((from, to)) => left + 400 <= from or to <= left))

  found = suggest(search(start, radius: 1000, moving: moving), wall, busy)
  best = found.first()?.score else busy.score(patch(start), words)
  for left in max(start - 1000, 0)..=min(start + 1000, 5600) {
    if not free[left] { continue }
    expect free[start] or not found.is_empty()
    is_flush = left == 0 or left == 5600 or not free[left - 1] or not free[left + 1]
    if is_flush or (left - start) % 50 == 0 {
      expect not is_better(busy.score(patch(left), words), best)
    }
  }

  // They're separate, so the wall takes a panel at all of them at once.
  var painted = copy wall
  if is_moving { painted.remove_panel(0) }
  for index, next in found { painted.put_panel(100 + index, panel(next.patch.left)) }

  expect found.size <= 3
}

type Tall = Int where 20 <= it <= 120

// On these panels of 4 m by 2 m, the words fit up to 42 cm beside a picture, and 72 cm without one.
test "words that don't fit get the suggestions and the time of no words" (
  seed: u32,
  picture: Picture,
  height: Tall,
) {
  street = seeded_street(seed)
  (wall, busy, start) = (street.wall, street.scene(), street.wall.panels[0].patch)
  design = Design { name: "", picture, lettering: Lettering { words: "Tierra y agua", height } }
  blank = Design { ..design, lettering: Lettering { words: "", height } }
  expect busy.score(start, design).time == busy.score(start, blank).time
  if lay_out(design, start).fits { return }
  expect suggest(Search { patch: start, design, moving: 0, radius: 1000 }, wall, busy)
    == suggest(Search { patch: start, design: blank, moving: 0, radius: 1000 }, wall, busy)
}

// Streets for tests: one with round numbers, for answers worked out by hand, and generated ones.
import random
import ./rules/boxes { Mark, Marks }
import ./rules/lane { Eyesight, Flow, Lane, Mode, Pass }
import ./rules/obstacle { Kind, Obstacle }
import ./rules/reading { LetterHeight, Lettering }
import ./rules/sight { Cm, Patch, Track }
import ./rules/street { Street }
import ./rules/wall { Design, Door, Panel, Wall }

// Everyone sees the wall from 45° ahead round to straight sideways, so they see as far along it as
// they are from it. The walkers are 10 m out at 1 m a second, and have a 4 m panel in view for 6 s.
// The bus is 20 m out at 10 m a second, and has it for 1.6 s.
pub fn plain_street(obstacles: List<Obstacle> = []) -> Street {
  var wall = Wall(6000, 500)
  wall.put_door(0, Door { left: 1000, right: 1200 })
  wall.put_panel(0, panel("Sol", "Viva la vida", 3000))
  wall.put_panel(1, panel("Luna", "", 5000))
  Street {
    name: "Calle Uno",
    wall,
    lanes: [
      Lane { ..Lane("Sidewalk", :walk, :both, 900, 200, 100), speed: 36, head_turn: 90 },
      Lane { ..Lane("Bus lane", :bus, :right, 1800, 400, 300), speed: 360, head_turn: 90 },
    ],
    obstacles,
    eyesight: Eyesight { slant: 45 },
  }
}

fn panel(name: Str, words: Str, left: Cm) -> Panel {
  Panel {
    patch: Patch { left, right: left + 400, bottom: 100, top: 300 },
    design: Design { name, picture: :sun, lettering: Lettering { words, height: 30 } },
  }
}

pub fn plain_design(words: Str, height: LetterHeight) -> Design {
  Design { name: "", picture: :plain, lettering: Lettering { words, height } }
}

// It stands from 25 m to 27 m, 4 m to 5 m out, and is too tall to see over. It hides Sol's left
// edge, at 30 m, from walkers between 17.5 m and 24 m, and from the bus between 5 m and 18 m.
pub const kiosk = Obstacle {
  ..Obstacle(:kiosk, 2500),
  length: 200,
  near: 400,
  depth: 100,
  height: 400,
}

// They're 10 m out and go 1 m a second, and see from 10 m ahead of them to straight sideways.
// So they see a 4 m panel from 6 m before it until they reach it, which takes 6 s.
pub const walkers = Pass {
  lane: 0,
  heading: :right,
  track: Track { distance: 1000, height: 150 },
  speed: 36,
  people: 100,
  ahead: 1000,
  behind: 0,
}

// A generated street of 60 m. Generated numbers lean toward their ends, so the layout comes from a
// seed, which spreads things along the wall where they get in each other's way.
pub fn seeded_street(seed: u32) -> Street {
  var rng = random.new(seed), wall = Wall(6000, 500)
  for id in 0..rng.below(9) {
    left = rng.below(5900)
    wall.put_door(id, Door { left, right: left + 100 })
  }

  // The first panel always fits, since the doors that it would cover make way.
  first = panel("First", "Viva la vida", rng.below(5601))
  for id, door in copy wall.doors {
    if door.left < first.patch.right and first.patch.left < door.right { wall.remove_door(id) }
  }

  wall.put_panel(0, first)
  for id in 1..=rng.below(8) {
    next = panel("Other", "", rng.below(5601))
    if wall.conflict(next.patch, id) is none { wall.put_panel(id, next) }
  }

  var lanes = List<Lane>(), obstacles = List<Obstacle>()
  for _ in 0..=rng.below(3) {
    (mode, flow) = (Mode.all[rng.below(4)], Flow.all[rng.below(3)])
    lanes.push(Lane("", mode, flow, rng.below(1500), 300, 1 + rng.below(600)))
  }

  for _ in 0..rng.below(8) { obstacles.push(seeded_obstacle(edit rng)) }

  Street { name: "Seeded", wall, lanes, obstacles }
}

pub fn seeded_obstacle(edit rng: random.Rng) -> Obstacle {
  usual = Obstacle(Kind.all[rng.below(5)], rng.below(7000) - 500)
  if rng.below(2) == 0 { return usual }
  height = 10 + rng.below(600)
  Obstacle {
    ..usual,
    length: 10 + rng.below(900),
    near: 10 + rng.below(1000),
    depth: 10 + rng.below(500),
    height,
    clearance: rng.below(height),
  }
}

// Boxes that often overlap, and often stick out of a seeded panel.
pub fn seeded_marks(edit rng: random.Rng) -> Marks {
  Marks { is_on: true, picture: seeded_mark(edit rng), words: seeded_mark(edit rng) }
}

fn seeded_mark(edit rng: random.Rng) -> Mark {
  bottom = rng.below(400)
  Mark {
    from_left: rng.below(300),
    width: 100 + rng.below(250),
    bottom,
    top: bottom + 50 + rng.below(150),
  }
}

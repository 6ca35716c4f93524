// The street that a first visit shows, and a bare one to start from.
import ./lane { Lane }
import ./obstacle { Kind, Obstacle, Place }
import ./reading { LetterHeight, Lettering }
import ./sight { Cm, Patch }
import ./street { Street }
import ./wall { Design, Door, Panel, Picture, Wall }

const door_places: List<(Cm, Cm)> = [
  (2100, 2250), (5800, 5950), (11_600, 12_000), (17_300, 17_450), (23_100, 23_500),
  (28_200, 28_350),
]

const obstacle_places: List<(Kind, Place)> = [
  (:tree, 300), (:tree, 1200), (:kiosk, 5200), (:tree, 6150), (:truck, 6900),
  (:car, 11_300), (:pole, 12_400), (:tree, 12_900), (:tree, 13_700), (:tree, 14_500),
  (:car, 16_200), (:car, 19_900), (:truck, 22_600), (:truck, 23_600),
  (:tree, 24_900), (:pole, 28_000), (:tree, 28_800), (:kiosk, 29_500),
]

const stall_places: List<Place> = [2700, 6600, 15_600, 21_400]

pub fn bare_street() -> Street {
  Street {
    name: "Our wall",
    wall: Wall(30_000, 500),
    lanes: [
      Lane("Near sidewalk", :walk, :both, 0, 500, 240),
      Lane("Near bus lane", :bus, :left, 750, 350, 600),
      Lane("Far bus lane", :bus, :right, 1100, 350, 600),
      Lane("Far sidewalk", :walk, :both, 1450, 350, 90),
    ],
    obstacles: [],
  }
}

pub fn example_street() -> Street {
  Street {
    ..bare_street(),
    name: "Calzada de los Fresnos",
    wall: example_wall() catch _ { panic("the example has a panel that doesn't fit") },
    obstacles: obstacle_places.map(((kind, left)) => Obstacle(kind, left))
      + stall_places.map(left => stall(left)),
  }
}

// A vendor's stall, which has its back to the wall.
fn stall(left: Place) -> Obstacle {
  Obstacle { ..Obstacle(:kiosk, left), length: 220, near: 30, depth: 140, height: 220 }
}

fn example_wall() -> Wall {
  var wall = Wall(30_000, 500)
  for id, (left, right) in door_places { wall.put_door(id, Door { left, right }) }

  panels = [
    panel("Doña Chelo", :face, "La calle es de todas", 55, 7800, 8500),
    panel("Maíz", :maize, "Sin maíz no hay país", 55, 3400, 4100),
    panel("Quinto sol", :sun, "", 40, 10_700, 11_300),
    panel("Jaguar", :jaguar, "Aquí seguimos", 50, 14_000, 14_700),
    panel("Ofrenda", :skull, "Viven en la memoria", 55, 19_200, 19_900),
    panel(
      "Semillas",
      :plain,
      "Quisieron enterrarnos, no sabían que éramos semillas",
      50,
      26_200,
      26_900,
    ),
  ]
  for id, next in panels { wall.put_panel(id, next) }

  wall
}

fn panel(
  name: Str,
  picture: Picture,
  words: Str,
  height: LetterHeight,
  left: Cm,
  right: Cm,
) -> Panel {
  Panel {
    patch: Patch { left, right, bottom: 70, top: 450 },
    design: Design { name, picture, lettering: Lettering { words, height } },
  }
}

expect example_street().wall.panels.size == 6

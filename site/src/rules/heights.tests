import random
import ../streets { plain_street, seeded_marks, seeded_street }
import ./boxes { switched }
import ./obstacle { Kind, Obstacle }
import ./reading { Lettering }
import ./sight { Cm }

const panel = Patch { left: 3000, right: 3400, bottom: 5, top: 495 }

// A shelf along the whole wall, which is so close to it that it hides little more than its own
// heights.
fn shelf(clearance: Cm, height: Cm) -> Obstacle {
  Obstacle { kind: :kiosk, left: 500, length: 5000, near: 10, depth: 10, height, clearance }
}

// The bottom that's offered to a box of 1 m that's alone on its panel.
fn offered(part: Part, bottom: Cm, obstacles: List<Obstacle>) -> Int? {
  design = Design {
    name: "",
    picture: if part == :words { :plain } else { :sun },
    lettering: Lettering { words: if part == :words { "Viva" } else { "" }, height: 30 },
  }

  box = Patch { ..panel, bottom, top: bottom + 100 }
  marked = with_box(switched(design, true, panel), part, box, panel)
  better_height(part, marked, panel, plain_street(obstacles).scene()).map(it => Int(it.box.bottom))
}

test "of heights that do as well, the nearer is offered, and then the higher" {
  part = each(Part.all)
  expect offered(part, 200, [shelf(245, 255)]) == 260
  expect offered(part, 190, [shelf(245, 255)]) == 140
  expect offered(part, 193, [shelf(245, 255)]) == 143
  expect offered(part, 300, [shelf(245, 255)]) is none
}

test "a box can go flush with the panel's top or bottom, between two steps" {
  part = each(Part.all)
  expect offered(part, 200, [shelf(0, 388)]) == 395
  expect offered(part, 200, [shelf(109, 500)]) == 5
  expect offered(part, 200, [shelf(0, 400)]) is none
}

fn shown_figure(part: Part, design: Design, patch: Patch, scene: Scene) -> Int {
  score = scene.score(patch, design)
  if part == :words { score.readers } else { score.picture else panic("there's no picture") }
}

// This moves the box to each centimeter, from the top down, and reads the summary's figure there.
fn slow_offer(part: Part, design: Design, patch: Patch, scene: Scene) -> Offer? {
  (box, other) = (try box_for(part, design, patch), try box_for(part.other(), design, patch))
  present = shown_figure(part, design, patch, scene)
  var best: Offer? = none, best_rank = (0, 0)
  for bottom in reverse Int(patch.bottom)..=patch.top - box.height() {
    (top, shift) = (bottom + box.height(), (bottom - box.bottom).abs())
    if shift % 10 != 0 and bottom != patch.bottom and top != patch.top { continue }
    if box.left < other.right
        and other.left < box.right
        and bottom < other.top
        and other.bottom < top {
      continue
    }

    moved = Patch { ..box, bottom, top }
    figure = shown_figure(part, with_box(design, part, moved, patch), patch, scene)
    rank = (if part == :words { figure } else { figure / 100 }, -shift)
    is_gain = if part == :words { figure > present } else { figure >= present + 200 }
    if is_gain and (best is none or rank > best_rank) {
      (best, best_rank) = (Offer { box: moved, figure }, rank)
    }
  }

  best
}

test "the offer is the one that's found by moving the box and reading its figure" (seed: u32) {
  var rng = random.new(seed), street = seeded_street(seed)
  patch = Patch { ..street.wall.panels[0].patch, bottom: rng.below(100), top: 400 + rng.below(100) }
  for _ in 0..2 {
    street.obstacles.push(
      Obstacle([Kind.tree, :truck, :car][rng.below(3)], patch.left + rng.below(1600) - 800)
    )
  }

  design = Design { ..street.wall.panels[0].design, marks: seeded_marks(edit rng) }
  for part in Part.all {
    expect better_height(part, design, patch, street.scene())
      == slow_offer(part, design, patch, street.scene())
  }
}

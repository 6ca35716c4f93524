import ./reading { Lettering }
import ./wall { Picture }

const panel = Patch { left: 1000, right: 1600, bottom: 100, top: 300 }

fn marked(picture: Picture, words: Str, patch: Patch = panel) -> Design {
  switched(Design { name: "", picture, lettering: Lettering { words, height: 30 } }, true, patch)
}

fn shown(design: Design, patch: Patch = panel) -> List<Patch> {
  Part.all.filter_map(part => box_for(part, design, patch))
}

test "the picture starts with 45% of the width, or the panel's height if that's less" {
  expect shown(marked(:sun, "Viva"))
    == [Patch { ..panel, right: 1200 }, Patch { ..panel, left: 1200 }]
  tall = Patch { ..panel, top: 500 }
  expect shown(marked(:sun, "Viva", patch: tall), patch: tall)
    == [Patch { ..tall, right: 1270 }, Patch { ..tall, left: 1270 }]
}

test "a box that's alone starts as the whole panel, and an empty one isn't there" {
  expect shown(marked(:plain, "Viva")) == [panel]
  expect shown(marked(:sun, "")) == [panel] and shown(marked(:sun, "—")) == [panel]
  expect shown(marked(:plain, "")) == []
  expect shown(Design { ..marked(:plain, ""), picture: :sun }) == [panel]
}

test "the narrowest panel that a file can have can be marked" {
  sliver = Patch { ..panel, right: 1001 }
  expect shown(marked(:sun, "Viva", patch: sliver), patch: sliver) == [sliver, sliver]
}

test "a box keeps its height from the ground until an edge pushes it, and shrinks last" {
  mark = Mark { from_left: 100, width: 200, bottom: 150, top: 250 }
  box = Patch { left: 1100, right: 1300, bottom: 150, top: 250 }
  expect mark.within(Patch { ..panel, bottom: 140 }) == box
  expect mark.within(Patch { ..panel, bottom: 180 }) == Patch { ..box, bottom: 180, top: 280 }
  expect mark.within(Patch { ..panel, top: 220 }) == Patch { ..box, bottom: 120, top: 220 }
  expect mark.within(Patch { ..panel, top: 160 }) == Patch { ..box, bottom: 100, top: 160 }
}

test "boxes overlap only if they share a square centimeter" {
  box = Patch { left: 100, right: 200, bottom: 100, top: 200 }
  expect overlap(box, Patch { left: 199, right: 300, bottom: 199, top: 300 })
  expect not overlap(box, Patch { ..box, left: 200, right: 300 })
  expect not overlap(box, Patch { ..box, bottom: 0, top: 100 })
}

test "any marks that a file can hold are shown inside any panel" (marks: Marks, patch: Patch) {
  design = Design { ..marked(:sun, "Viva"), marks: Marks { ..marks, is_on: true } }
  for box in shown(design, patch: patch) {
    expect patch.left <= box.left and box.right <= patch.right
    expect patch.bottom <= box.bottom and box.top <= patch.top
  }
}

// Streets for tests: one with round numbers, for answers worked out by hand, and generated ones.
import json
import random
import test_tabs { BoundingBox, BrowserTab, css, open_blank_tab, open_tab }
import ./rules/boxes { Mark, Marks, Part }
import ./rules/lane { Eyesight, Flow, Lane, Mode }
import ./rules/obstacle { Kind, Obstacle }
import ./rules/reading { LetterHeight, Lettering }
import ./rules/sight { Cm, Patch }
import ./rules/street { Street }
import ./rules/wall { Design, Door, Panel, Wall }

// Everyone sees the wall from 45° ahead round to straight sideways, so they see as far along it as
// they are from it. The walkers are 10 m out at 1 m a second, and have a 4 m panel in view for 6 s.
// The bus is 20 m out at 10 m a second, and has it for 1.6 s.
pub fn plain_street(obstacles: List<Obstacle> = []) -> Street {
  var wall = Wall(6000, 500)
  wall.put_door(0, Door { left: 1000, right: 1200 })
  wall.put_panel(0, panel("Sol", "Viva la vida", 3000))
  wall.put_panel(1, panel("Luna", "", 5000))
  Street {
    name: "Calle Uno",
    wall,
    lanes: [
      Lane { ..Lane("Sidewalk", :walk, :both, 900, 200, 100), speed: 36, head_turn: 90 },
      Lane { ..Lane("Bus lane", :bus, :right, 1800, 400, 300), speed: 360, head_turn: 90 },
    ],
    obstacles,
    eyesight: Eyesight { slant: 45 },
  }
}

fn panel(name: Str, words: Str, left: Cm) -> Panel {
  Panel {
    patch: Patch { left, right: left + 400, bottom: 100, top: 300 },
    design: Design { name, picture: :sun, lettering: Lettering { words, height: 30 } },
  }
}

pub fn plain_design(words: Str, height: LetterHeight) -> Design {
  Design { name: "", picture: :plain, lettering: Lettering { words, height } }
}

// It stands from 25 m to 27 m, 4 m to 5 m out, and is too tall to see over. It hides Sol's left
// edge, at 30 m, from walkers between 17.5 m and 24 m, and from the bus between 5 m and 18 m.
pub const kiosk = Obstacle {
  ..Obstacle(:kiosk, 2500),
  length: 200,
  near: 400,
  depth: 100,
  height: 400,
}

// A generated street of 60 m. Generated numbers lean toward their ends, so the layout comes from a
// seed, which spreads things along the wall where they get in each other's way.
pub fn seeded_street(seed: u32) -> Street {
  var rng = random.new(seed), wall = Wall(6000, 500)
  for id in 0..rng.below(9) {
    left = rng.below(5900)
    wall.put_door(id, Door { left, right: left + 100 })
  }

  // The first panel always fits, since the doors that it would cover make way.
  first = panel("First", "Viva la vida", rng.below(5601))
  for id, door in copy wall.doors {
    if door.left < first.patch.right and first.patch.left < door.right { wall.remove_door(id) }
  }

  wall.put_panel(0, first)
  for id in 1..=rng.below(8) {
    next = panel("Other", "", rng.below(5601))
    if wall.conflict(next.patch, id) is none { wall.put_panel(id, next) }
  }

  var lanes = List<Lane>(), obstacles = List<Obstacle>()
  for _ in 0..=rng.below(3) {
    (mode, flow) = (Mode.all[rng.below(4)], Flow.all[rng.below(3)])
    lanes.push(Lane("", mode, flow, rng.below(1500), 300, 1 + rng.below(600)))
  }

  for _ in 0..rng.below(8) { obstacles.push(seeded_obstacle(edit rng)) }

  Street { name: "Seeded", wall, lanes, obstacles }
}

pub fn seeded_obstacle(edit rng: random.Rng) -> Obstacle {
  usual = Obstacle(Kind.all[rng.below(5)], rng.below(7000) - 500)
  if rng.below(2) == 0 { return usual }
  height = 10 + rng.below(600)
  Obstacle {
    ..usual,
    length: 10 + rng.below(900),
    near: 10 + rng.below(1000),
    depth: 10 + rng.below(500),
    height,
    clearance: rng.below(height),
  }
}

// Boxes that often overlap, and often stick out of a seeded panel.
pub fn seeded_marks(edit rng: random.Rng) -> Marks {
  Marks { is_on: true, picture: seeded_mark(edit rng), words: seeded_mark(edit rng) }
}

fn seeded_mark(edit rng: random.Rng) -> Mark {
  bottom = rng.below(400)
  Mark {
    from_left: rng.below(300),
    width: 100 + rng.below(250),
    bottom,
    top: bottom + 50 + rng.below(150),
  }
}

pub fn open_street(street: Street) -> BrowserTab {
  tab = open_tab("/")
  tab.store(:local, "street", json.encode(street))
  tab.reload()
  tab.resize(1440, 1000)
  tab
}

pub fn open_as_file(tab: BrowserTab, street: Street) {
  tab.add_file("street.json", "application/json", json.encode(street).bytes)
  tab.type(css("input[type=file]"), "street.json")
}

// Fills Chromium's storage as another page on the same host could, but for about this many
// characters. Stet keeps a note of its own there, of under 200, which a test can't see.
pub fn fill_storage(tab: BrowserTab, free: Int) {
  tab.store(:local, "filler", "")
  used = all_stored(tab).sum(((key, text)) => key.utf16_size() + text.utf16_size())
  tab.store(:local, "filler", "x".repeat(5 * 1024 * 1024 - 200 - used - free))
}

pub fn all_stored(tab: BrowserTab) -> List<(Text, Text)> {
  tab.stored_keys(:local).map(key => (key, tab.stored(:local, key) else panic("it's listed")))
}

pub fn open_on_phone() -> BrowserTab {
  tab = open_blank_tab()
  tab.add_touch_screen()
  tab.visit("/")
  tab.resize(390, 800)
  tab
}

pub fn choose_in_example(panel_name: Str, width: Int = 1440) -> BrowserTab {
  tab = open_tab("/")
  tab.resize(width, 1000)
  tab.click(panel_name)
  tab
}

pub const marking = "Mark the picture and words"

pub fn mark_in_example(panel_name: Str, width: Int = 1440) -> BrowserTab {
  tab = choose_in_example(panel_name, width: width)
  tab.click(marking)
  tab
}

const box_fields: List<Text> = ["From left", "Width", "Bottom", "Top"]

// A box is written as its four fields, with commas between them.
pub fn box_shown(tab: BrowserTab, part: Part) -> Text {
  box_fields.map(field => tab.value("{part.title}: {field}")).join(", ")
}

pub fn enter_box(tab: BrowserTab, part: Part, box: Str) {
  for index, text in box.split_text(", ").list() {
    enter(tab, "{part.title}: {box_fields[index]}", text)
  }

  expect box_shown(tab, part) == box
}

// Jaguar, with boxes that leave room to move.
pub fn with_small_boxes(width: Int = 1440) -> BrowserTab {
  tab = mark_in_example("Jaguar", width: width)
  enter_box(tab, :picture, "0.5, 2, 2.5, 4.5")
  enter_box(tab, :words, "3.15, 3.85, 2, 3.5")
  tab
}

// How many pixels down the stage the plain street's panels are.
pub const on_a_panel = 130.0

// The meter that's at the stage's left edge, and how many pixels each meter takes.
fn scale(tab: BrowserTab) -> (F64, F64) {
  shown = tab.attribute(css(".overview"), "aria-valuetext") else panic("there's no overview")
  ends = shown.words().list().filter_map(word => word.to_float())
  (ends[0], tab.bounding_box(css(".scroll")).width / (ends[1] - ends[0]))
}

// Moves the pointer over one of the stage's drawings, to a place that's given in meters.
pub fn point_along(tab: BrowserTab, drawing: Str, meters: F64, y: F64) {
  (first, pixels) = scale(tab)
  tab.point_at(css(drawing), (meters - first) * pixels, y)
}

// The meters between which each of these shapes is drawn on the stage.
pub fn drawn_between(tab: BrowserTab, shapes: Str) -> List<Text> {
  (first, pixels) = scale(tab)
  edge = tab.bounding_box(css(".scroll")).x
  tab.bounding_boxes(css(shapes)).map(box => {
    left = first + (box.x - edge) / pixels
    "{left.to_fixed(1)} to {(left + box.width / pixels).to_fixed(1)}"
  })
}

pub fn contains(outer: BoundingBox, inner: BoundingBox) -> Bool {
  outer.x <= inner.x
    and inner.x + inner.width <= outer.x + outer.width
    and outer.y <= inner.y
    and inner.y + inner.height <= outer.y + outer.height
}

pub fn click_along(tab: BrowserTab, drawing: Str, meters: F64, y: F64) {
  point_along(tab, drawing, meters, y)
  tab.pointer_down()
  tab.pointer_up()
}

// Presses at one place and moves to another, without letting go.
pub fn pull_along(tab: BrowserTab, from: F64, to: F64, y: F64) {
  point_along(tab, ".scroll", from, y)
  tab.pointer_down()
  point_along(tab, ".scroll", to, y)
}

pub fn cursor_places(tab: BrowserTab) -> List<Text> { tab.texts(css(".handle span")) }

pub fn enter(tab: BrowserTab, field: Str, text: Str) {
  tab.type(field, text)
  tab.press("enter")
}

pub fn clear(tab: BrowserTab, field: Str) {
  tab.press_in(field, "ctrl+a")
  tab.press("backspace")
}

// Changes what the example's stage shows in many ways, and calls `check` after each. The hint shows
// for the first half, and then a click puts it away.
pub fn tour_stage(seed: Int, check: fn(BrowserTab)) {
  tab = choose_in_example("Jaguar")
  var rng = random.new(seed)
  for step in 0..48 {
    if step == 24 { tab.click(css(".ruler")) }
    match step % 6 {
      0 => tab.resize([320, 390, 768, 1024, 1440, 1920][rng.below(6)], 1000)
      1 => tab.click(["Maíz", "Doña Chelo", "Jaguar", "Ofrenda", "Semillas"][rng.below(5)])
      2 => tab.press_in(css(".overview"), ["+", "+", "+", "-", "0"][rng.below(5)])
      3 => enter(tab, "Width", "{1 + rng.below(12)}.{rng.below(100)}")
      4 => enter(tab, "Starts at", "{135 + rng.below(20)}.{rng.below(100)}")
      else => tab.scroll_by(css(".chart"), F64(rng.below(600) - 300), 0.0)
    }

    check(tab)
  }
}

// The seconds for which the panel is wholly visible, and the share of people who can read it.
pub fn figures(tab: BrowserTab) -> List<Text> { tab.texts(css(".figures dt + dd")) }

pub fn suggested_starts(tab: BrowserTab) -> List<Text> {
  tab.texts(css(".nearby li strong"))
    .map(line => line.cut_text(", from ").1 else panic("it has no start"))
}

pub fn saved_street(tab: BrowserTab) -> Street {
  json.decode<Street>(tab.stored(:local, "street") else panic("nothing is saved"))
}

// The name and start of each panel that's saved, from left to right.
pub fn saved_panels(tab: BrowserTab) -> List<Text> {
  saved_street(tab).wall.panels
    .values()
    .sorted_by(it => it.patch.left)
    .map(it => "{it.design.name} {it.patch.left}")
}

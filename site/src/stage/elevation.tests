import test_tabs { BrowserTab, css, open_tab }
import ../helpers {
  box_shown, choose_in_example, contains, cursor_places, enter, enter_box, figures, marking,
  open_on_phone, saved_street, tour_stage, with_small_boxes,
}
import ../rules/boxes { Part }

with test_tabs

fn expect_readable_numbers(tab: BrowserTab) {
  expect tab.count(css(".number")) == tab.count(css(".nearby li"))
  if tab.count(css(".number")) == 0 { return }
  (wall, numbers) = (tab.bounding_box(css(".elevation")), tab.bounding_boxes(css(".number")))
  covers = tab.bounding_boxes(css(".hint, .zoom button"))
  for index, number in numbers {
    expect contains(wall, number)
    expect not (numbers[..index] + covers).any(other => other.overlaps(number))
  }

  // What comes later in a drawing is in front.
  expect tab.count(css(":is(.number, :has(> .number)) ~ :is(.silhouette, .panel, .tried)")) == 0
}

test "every suggestion's number shows, with an arrow if it's off the view" {
  width = each(390, 1440)
  tab = choose_in_example("Jaguar", width: width)
  expect_readable_numbers(tab)
  expect tab.texts(css(".number text")) == ["1 →", "2", if width == 390 { "3 →" } else { "3" }]
}

test "the numbers are whole and clear of each other, however the stage is moved" {
  set_time_limit(180s)
  tour_stage(1, tab => expect_readable_numbers(tab))
}

test "a number at the edge takes the cursors to its stretch, and the view follows" {
  tab = choose_in_example("Jaguar", width: 390)
  tab.click(css(".number", text: "1 →"))
  expect cursor_places(tab) == ["165 m", "172 m"]
  expect contains(tab.bounding_box(css(".elevation")), tab.bounding_box(css(".tried > rect")))
}

test "a suggestion that's off to the left has its arrow on that side" {
  tab = choose_in_example("Jaguar")
  tab.scroll_by(css(".chart"), 1200.0, 0.0)
  expect tab.texts(css(".number text")) == ["← 1", "← 2", "← 3"]
}

// Where the middle of a box would be in the wall's view, if it were moved by these meters.
fn beside_box(tab: BrowserTab, part: Part, along: F64, up: F64) -> (F64, F64) {
  (wall, panel) = (tab.bounding_box(css(".elevation")), tab.bounding_box(css(".tried > rect")))
  box = tab.bounding_box(css(".part-{part.name}"))
  width = tab.value("Width").to_float() else panic("the panel has no width")
  (
    box.x + box.width / 2.0 - wall.x + along * panel.width / width,
    box.y + box.height / 2.0 - wall.y - up * panel.height / 3.8,
  )
}

// Presses on a box and moves it, without letting go.
fn pull_box(tab: BrowserTab, part: Part, along: F64, up: F64) {
  (from, to) = (beside_box(tab, part, 0.0, 0.0), beside_box(tab, part, along, up))
  tab.point_at(css(".elevation"), from.0, from.1)
  tab.pointer_down()
  tab.point_at(css(".elevation"), to.0, to.1)
}

test "a box is dragged within its panel, with its figures following, and that's one step to undo" {
  tab = with_small_boxes()
  tab.click("Zoom in")
  before = saved_street(tab)
  pull_box(tab, :words, 0.0, -0.7)
  expect figures(tab)[1] == "67%" and saved_street(tab) == before
  tab.pointer_up()
  expect box_shown(tab, :words) == "3.15, 3.85, 1.3, 2.8"
  pull_box(tab, :picture, 9.0, -5.0)
  tab.pointer_up()
  expect box_shown(tab, :picture) == "5, 2, 0.7, 2.7" and cursor_places(tab) == ["140 m", "147 m"]
  tab.click("Undo")
  tab.click("Undo")
  expect saved_street(tab) == before
}

test "Escape puts back a box that's being dragged" {
  tab = with_small_boxes()
  pull_box(tab, :picture, 1.0, -1.0)
  expect box_shown(tab, :picture) == "1.5, 2, 1.5, 3.5"
  tab.press("escape")
  tab.pointer_up()
  expect box_shown(tab, :picture) == "0.5, 2, 2.5, 4.5"
}

test "a squeezed box still returns after a drag that couldn't move it" {
  tab = with_small_boxes()
  enter(tab, "Width", "5")
  pull_box(tab, :words, 2.0, 0.0)
  tab.pointer_up()
  enter(tab, "Width", "7")
  expect box_shown(tab, :words) == "3.15, 3.85, 2, 3.5"
}

test "a box that fills its panel drags the cursors, and a smaller one can still be picked up" {
  tab = with_small_boxes()
  enter_box(tab, :words, "0, 7, 0.7, 4.5")
  pull_box(tab, :picture, -0.5, 0.0)
  tab.pointer_up()
  expect box_shown(tab, :picture) == "0, 2, 2.5, 4.5"
  pull_box(tab, :words, 5.0, 0.0)
  tab.pointer_up()
  expect cursor_places(tab) == ["145 m", "152 m"]
}

test "a drag doesn't write over what another tab does to the panel meanwhile" {
  tab = with_small_boxes()
  other = open_tab("/")
  other.click("Jaguar")
  pull_box(tab, :picture, 1.0, -1.0)
  other.click(marking)
  theirs = saved_street(other)
  tab.point_at(css(".elevation"), 10.0, 100.0)
  tab.pointer_up()
  expect saved_street(tab) == theirs and not tab.is_checked(marking)
}

test "a finger drags a new panel's box down, without scrolling the page" {
  tab = open_on_phone()
  tab.click("New panel")
  tab.click(marking)
  enter_box(tab, :picture, "1, 3, 2.5, 4.5")
  (from, to) = (beside_box(tab, :picture, 0.0, 0.0), beside_box(tab, :picture, 0.0, -1.5))
  tab.finger_down(css(".elevation"), from.0, from.1)
  tab.finger_move(css(".elevation"), to.0, to.1)
  tab.finger_up()
  expect box_shown(tab, :picture) == "1, 3, 1, 3"
}

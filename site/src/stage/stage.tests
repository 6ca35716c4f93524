import test_tabs { BrowserTab, css, open_tab }
import ../helpers { choose_in_example, contains, drawn_between, open_street, tour_stage }
import ../streets { plain_street }

with test_tabs

const strip = "The part of the wall that's shown"

test "the wall zooms out to its whole length, and in again" {
  tab = open_tab("/")
  expect tab.attribute(strip, "aria-valuetext") == "56.5 m to 106.5 m"
  tab.click("Zoom in")
  expect tab.attribute(strip, "aria-valuetext") == "69 m to 94 m"
  tab.press_in(strip, "0")
  expect tab.attribute(strip, "aria-valuetext") == "-10 m to 310 m"
  expect tab.count(css(".elevation .silhouette")) == 22
  expect tab.is_disabled("Zoom out")
}

test "dragging the wall pans it, and the overview jumps to a place" {
  tab = open_tab("/")
  width = tab.bounding_box(css(".scroll")).width
  tab.point_at(css(".scroll"), width * 0.3, 10.0)
  tab.pointer_down()
  tab.point_at(css(".scroll"), width * 0.1, 10.0)
  tab.pointer_up()
  expect tab.attribute(strip, "aria-valuetext") == "66.5 m to 116.5 m"
  tab.point_at(strip, width / 2.0, 20.0)
  tab.pointer_down()
  tab.pointer_up()
  expect tab.attribute(strip, "aria-valuetext") == "125 m to 175 m"
}

test "a panel's words are painted on it" {
  tab = open_tab("/")
  expect tab.texts(css(".tried .painting text")) == ["LA CALLE", "ES DE", "TODAS"]
}

test "a sideways wheel pans the wall, and an upright one is left to the page" {
  tab = open_tab("/")
  width = tab.bounding_box(css(".scroll")).width
  tab.scroll_by(css(".chart"), width / 2.0, 0.0)
  expect tab.attribute(strip, "aria-valuetext") == "81.5 m to 131.5 m"
  tab.scroll_by(css(".chart"), 0.0, 40.0)
  expect tab.attribute(strip, "aria-valuetext") == "81.5 m to 131.5 m"
}

test "a second finger turns the drag of a cursor into a pinch" {
  tab = open_tab("/")
  middle = tab.bounding_box(css(".scroll")).width / 2.0
  tab.finger_down(css(".scroll"), middle, 188.0)
  tab.finger_move(css(".scroll"), middle - 50.0, 188.0)
  expect tab.attribute("Left cursor", "aria-valuetext") != "78 m"
  tab.finger_down(css(".scroll"), middle + 50.0, 188.0, finger: 2)
  tab.finger_move(css(".scroll"), middle - 100.0, 188.0)
  tab.finger_move(css(".scroll"), middle + 100.0, 188.0, finger: 2)
  tab.finger_up()
  tab.finger_up(finger: 2)
  expect tab.attribute("Left cursor", "aria-valuetext") == "78 m"
  expect tab.attribute(strip, "aria-valuetext") == "69 m to 94 m"
}

test "zooming back in from the whole wall returns to the cursors" {
  tab = open_tab("/")
  tab.click("Show all")
  for _ in 0..4 { tab.click("Zoom in") }

  expect tab.attribute(strip, "aria-valuetext") == "75.78 m to 95.78 m"
}

test "the wall's doors and panels are drawn to scale" {
  tab = open_street(plain_street())
  expect drawn_between(tab, ".elevation .door") == ["10.0 to 12.0"]
  expect drawn_between(tab, ".panel > rect") == ["50.0 to 54.0"]
  expect drawn_between(tab, ".calipers") == ["30.0 to 34.0"]
  panel = tab.bounding_box(css(".tried > rect"))
  expect (panel.width / panel.height).to_fixed(2) == "2.00"
}

fn expect_whole_ruler_labels(tab: BrowserTab) {
  if tab.count(css(".ruler text")) == 0 { return }
  ruler = tab.bounding_box(css(".ruler"))
  covers = tab.bounding_boxes(css(".handle span, .grip-both"))
  for label in tab.bounding_boxes(css(".ruler text")) {
    expect contains(ruler, label) and not covers.any(cover => cover.overlaps(label))
  }
}

test "the ruler leaves out the labels that the cursors' would cover, and keeps the rest" {
  width = each(390, 1440)
  tab = choose_in_example("Jaguar", width: width)
  expect_whole_ruler_labels(tab)
  expect tab.texts(css(".ruler text")).join(", ")
    == if width == 390 { "135 m" } else { "120 m, 125 m, 130 m, 135 m, 155 m, 160 m, 165 m" }
}

test "each ruler label is whole or absent, however the stage is moved" {
  set_time_limit(180s)
  tour_stage(2, tab => expect_whole_ruler_labels(tab))
}

import test_tabs { BrowserTab, css }
import ../helpers {
  choose_in_example, click_along, cursor_places, drawn_between, enter, open_street, pull_along,
  tour_stage,
}
import ../streets { plain_street }

with test_tabs

const on_the_chart = 250.0
const on_the_ruler = 188.0

test "each cursor is dragged by itself, and the bar between them takes both" {
  tab = open_street(plain_street())
  expect cursor_places(tab) == ["30 m", "34 m"]
  pull_along(tab, 34.0, 36.5, on_the_chart)
  tab.pointer_up()
  expect cursor_places(tab) == ["30 m", "36.5 m"]
  pull_along(tab, 33.0, 23.0, on_the_ruler)
  tab.pointer_up()
  expect cursor_places(tab) == ["20 m", "26.5 m"]
}

test "the cursors don't cross, or leave the wall" {
  tab = open_street(plain_street())
  pull_along(tab, 30.0, 45.0, on_the_chart)
  tab.pointer_up()
  expect cursor_places(tab) == ["33.5 m", "34 m"]
  tab.click("Show all")
  click_along(tab, ".scroll", 68.0, on_the_chart)
  expect cursor_places(tab) == ["59.5 m", "60 m"]
}

test "a click on the wall brings the cursors there" {
  tab = open_street(plain_street())
  click_along(tab, ".scroll", 20.0, 100.0)
  expect cursor_places(tab) == ["18 m", "22 m"]
}

test "Escape puts back a cursor that's being dragged" {
  tab = open_street(plain_street())
  pull_along(tab, 34.0, 40.0, on_the_chart)
  expect cursor_places(tab) == ["30 m", "40 m"]
  tab.press("escape")
  tab.pointer_up()
  expect cursor_places(tab) == ["30 m", "34 m"]
}

test "a touch that's interrupted leaves the cursors where they were" {
  tab = open_street(plain_street())
  tab.finger_down("Both cursors", 30.0, 10.0)
  tab.finger_move(css(".scroll"), 100.0, on_the_ruler)
  expect cursor_places(tab) != ["30 m", "34 m"]
  tab.cancel_touch()
  expect cursor_places(tab) == ["30 m", "34 m"]
}

test "the arrow keys move a cursor by 10 cm, or a meter with Shift" {
  tab = open_street(plain_street())
  tab.press_in("Left cursor", "left")
  tab.press_in("Both cursors", "shift+right")
  expect cursor_places(tab) == ["30.9 m", "35 m"]
}

// The measured panel's own words are left out, since they're clipped to between the lines.
fn expect_no_line_through_text(tab: BrowserTab) {
  texts = tab.bounding_boxes(css(".stage :is(text:not(.tried *), .caption, .hint)"))
  for line in tab.bounding_boxes(css(".cursor-line")) {
    expect not texts.any(text => text.overlaps(line))
  }

  expect not tab.overflows_horizontally(css(".grip-both"))
}

test "the cursors' lines cross no text" {
  tab = choose_in_example("Jaguar", width: each(390, 1440))
  expect_no_line_through_text(tab)
}

test "the lines cross no text, however the stage is moved" {
  set_time_limit(180s)
  tour_stage(3, tab => expect_no_line_through_text(tab))
}

fn line_lengths(tab: BrowserTab, drawing: Str) -> List<F64> {
  tab.bounding_boxes(css("{drawing} .cursor-line")).map(box => box.height.round())
}

// The click puts the hint away. From 28 m, the left line meets the number of the stretch from 26 m,
// and the right one meets Sol, which is from 110 to just past 150 pixels down.
test "each line runs down the wall, the ruler and every bar, and breaks for words" {
  tab = open_street(plain_street())
  click_along(tab, ".scroll", 20.0, 100.0)
  expect drawn_between(tab, ".ruler .cursor-line") == ["17.9 to 18.0", "22.0 to 22.1"]
  expect line_lengths(tab, ".chart") == List.filled(6, 17.0)
  tab.click("Luna")
  enter(tab, "Starts at", "40")
  expect line_lengths(tab, ".elevation") == [176.0, 176.0]
  enter(tab, "Starts at", "28")
  expect line_lengths(tab, ".elevation") == [88.0, 68.0, 110.0, 25.0]
  expect_no_line_through_text(tab)
}

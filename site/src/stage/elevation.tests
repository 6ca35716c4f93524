import test_tabs { BrowserTab, css }
import ../helpers { choose_in_example, contains, cursor_places, tour_stage }

with test_tabs

fn expect_readable_numbers(tab: BrowserTab) {
  expect tab.count(css(".number")) == tab.count(css(".nearby li"))
  if tab.count(css(".number")) == 0 { return }
  (wall, numbers) = (tab.bounding_box(css(".elevation")), tab.bounding_boxes(css(".number")))
  covers = tab.bounding_boxes(css(".hint, .zoom button"))
  for index, number in numbers {
    expect contains(wall, number)
    expect not (numbers[..index] + covers).any(other => other.overlaps(number))
  }

  // What comes later in a drawing is in front.
  expect tab.count(css(":is(.number, :has(> .number)) ~ :is(.silhouette, .panel, .tried)")) == 0
}

test "every suggestion's number shows, with an arrow if it's off the view" {
  width = each(390, 1440)
  tab = choose_in_example("Jaguar", width: width)
  expect_readable_numbers(tab)
  expect tab.texts(css(".number text")) == ["1 →", "2", if width == 390 { "3 →" } else { "3" }]
}

test "the numbers are whole and clear of each other, however the stage is moved" {
  set_time_limit(180s)
  tour_stage(1, tab => expect_readable_numbers(tab))
}

test "a number at the edge takes the cursors to its stretch, and the view follows" {
  tab = choose_in_example("Jaguar", width: 390)
  tab.click(css(".number", text: "1 →"))
  expect cursor_places(tab) == ["165 m", "172 m"]
  expect contains(tab.bounding_box(css(".elevation")), tab.bounding_box(css(".tried > rect")))
}

test "a suggestion that's off to the left has its arrow on that side" {
  tab = choose_in_example("Jaguar")
  tab.scroll_by(css(".chart"), 1200.0, 0.0)
  expect tab.texts(css(".number text")) == ["← 1", "← 2", "← 3"]
}

import test_tabs { BoundingBox, BrowserTab, css }
import ../helpers {
  choose_in_example, contains, drawn_between, enter, enter_box, figures, marking, with_small_boxes,
}

with test_tabs

fn expect_painted_in_boxes(tab: BrowserTab) {
  (picture, words) = (tab.bounding_box(css(".part-picture")), tab.bounding_box(css(".part-words")))
  expect contains(picture, tab.bounding_box(css(".tried .painting svg")))
  expect tab.texts(css(".tried text")) == ["AQUÍ", "SEGUIMOS"]

  // A line's own box has room for accents and tails, so it's the middle third that has to be
  // inside.
  for line in tab.bounding_boxes(css(".tried text")) {
    expect contains(words, BoundingBox {
      ..line,
      y: line.y + line.height / 3.0,
      height: line.height / 3.0,
    })
  }
}

// Close up, the wall is stretched more along than upward.
test "the picture and the words are painted in their outlines, at any zoom" {
  tab = with_small_boxes()
  expect drawn_between(tab, ".part-picture") == ["140.5 to 142.5"]
  expect drawn_between(tab, ".part-words") == ["143.2 to 147.0"]
  expect_painted_in_boxes(tab)
  for _ in 0..2 { tab.click("Zoom in") }

  expect_painted_in_boxes(tab)
  enter(tab, "Starts at", "160")
  expect_painted_in_boxes(tab)
}

// Whether the words are below the picture and reach farther left, in this drawing of Jaguar.
fn has_words_below(tab: BrowserTab, drawing: Str) -> Bool {
  words = tab.bounding_box(css("{drawing} text", text: "AQUÍ SEGUIMOS"))
  picture = tab.bounding_box(css("{drawing} .painting svg:has(ellipse)"))
  picture.y + picture.height < words.y and words.x < picture.x
}

test "a marked panel is painted that way for the traveler, and when another is chosen" {
  tab = with_small_boxes()
  enter_box(tab, :picture, "4, 2, 2.5, 4.5")
  enter_box(tab, :words, "0, 7, 0.7, 1.5")
  expect has_words_below(tab, ".tried") and has_words_below(tab, ".sheet")
  tab.click("New panel")
  enter(tab, "Starts at", "148")
  expect tab.count(css(".box")) == 0
  expect has_words_below(tab, ".panel") and has_words_below(tab, ".sheet")
}

test "switching off paints the panel as it was" {
  tab = with_small_boxes()
  expect tab.count(css(".tried .painting")) == 2
  tab.click(marking)
  expect tab.count(css(".tried .painting")) == 1 and tab.count(css(".box")) == 0
}

test "a lone dash is painted though it's no word, until the panel is marked and it has no box" {
  tab = choose_in_example("Quinto sol")
  tab.type("Words", "—")
  expect tab.texts(css(".tried text")) == ["—"] and figures(tab) == ["6.4 s", "–"]
  tab.click(marking)
  expect tab.count(css(".tried text")) == 0 and figures(tab) == ["6.4 s", "–", "6.4 s"]
  expect tab.texts(css(".boxes legend")) == ["Picture's box"]
}

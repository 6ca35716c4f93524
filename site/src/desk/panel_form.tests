import test_tabs { css }
import ../helpers { choose_in_example, enter, open_street }
import ../streets { plain_street }

with test_tabs

test "small letters get no warning, and large ones that don't fit do" {
  tab = open_street(plain_street())
  enter(tab, "Letter height", "5")
  tab.type("Words", "one two three four five six seven")
  expect tab.count(css("small.warning")) == 0
  enter(tab, "Letter height", "100")

  // The picture leaves 1.9 m, which takes eight letters of 29 cm. That makes five lines of 40 cm.
  expect tab.texts(css("small.warning")) == ["The tallest letters that fit are 29 cm."]
}

test "the warning offers the tallest letters that fit, if any do" {
  tab = choose_in_example("Semillas")
  enter(tab, "Width", "2")
  expect tab.texts(css("small.warning")) == ["The tallest letters that fit are 18 cm."]
  enter(tab, "Width", "0.5")
  expect tab.texts(css("small.warning")) == ["These words don't fit at any height."]
  tab.click("Jaguar")
  enter(tab, "Letter height", "60")
  expect tab.texts(css("small.warning")) == ["The tallest letters that fit are 59 cm."]
}

// A test can't see a choice that's cut short. These words take 124 pixels with the field's arrow.
test "the Picture field has room for Lettering only, and the fields beside it stay in line" {
  tab = choose_in_example("Semillas", width: each(320, 390, 1024, 1440))
  (picture, letters) = (tab.bounding_box("Picture"), tab.bounding_box(css(".design .input")))
  expect picture.width >= 124.0 and (picture.y - letters.y).abs() < 2.0
  expect tab.bounding_box("Name").width > 100.0 and not tab.overflows_horizontally(css("html"))
}

import test_tabs { css }
import ../helpers {
  box_shown, choose_in_example, enter, enter_box, figures, mark_in_example, marking, open_street,
  with_small_boxes,
}
import ../streets { plain_street }

with test_tabs

// The average is (100 × 6 + 100 × 6 + 300 × 1.6) / 500. Three words take 2 s, which the bus hasn't.
test "the figures are for the average passer-by, and say how many can read it" {
  tab = open_street(plain_street())
  expect figures(tab) == ["3.3 s", "40%"]
  expect tab.is_visible("200 of 500 an hour")
  expect tab.is_visible("Reading 3 words takes an unbroken look of 2.0 s.")
  tab.type("Words", "¡Viva!")
  expect figures(tab) == ["3.3 s", "100%"]
  tab.type("Words", "")
  expect figures(tab) == ["3.3 s", "–"]
}

test "nobody reads a panel that's too narrow for its words, there or anywhere nearby" {
  tab = choose_in_example("Semillas")
  expect figures(tab) == ["5.7 s", "9%"]
  enter(tab, "Width", "2")
  expect figures(tab) == ["7.5 s", "0%"]
  expect tab.texts(css(".figures dd"))[3] == "The letters don't fit"
  expect tab.texts(css(".nearby li strong")) == [
    "8 m to the right, from 270 m",
    "6 m to the right, from 268 m",
    "10 m to the right, from 272 m",
  ]
  expect tab.texts(css(".nearby li small"))
    == ["Wholly visible for 8.1 s", "Wholly visible for 8.0 s", "Wholly visible for 8.0 s"]
  tab.resize(390, 800)
  expect tab.texts(css(".readout")) == ["Wholly visible for 7.5 s. Doesn't fit"]
}

test "letters that just fit have their readers, and a centimeter more has none" {
  tab = choose_in_example("Semillas")
  enter(tab, "Width", "2")
  enter(tab, "Letter height", "18")
  expect figures(tab) == ["7.5 s", "35%"] and tab.is_visible("660 of 1,860 an hour")
  expect tab.count(css("small.warning")) == 0
  enter(tab, "Letter height", "19")
  expect figures(tab) == ["7.5 s", "0%"] and tab.count(css("small.warning")) == 1
}

test "letters that outgrow their panel lose its readers, and its stretches go by time" {
  tab = choose_in_example("Jaguar")
  enter(tab, "Letter height", "59")
  expect figures(tab) == ["0.9 s", "25%"]
  enter(tab, "Letter height", "60")
  expect figures(tab) == ["0.9 s", "0%"]
  expect tab.texts(css(".nearby li strong")) == [
    "25 m to the right, from 165 m",
    "18 m to the right, from 158 m",
    "20 m to the left, from 120 m",
  ]
}

test "without its picture, a panel has room for taller letters" {
  tab = choose_in_example("Jaguar")
  enter(tab, "Letter height", "60")
  expect tab.count(css("small.warning")) == 1
  tab.type("Picture", "Lettering only")
  expect figures(tab) == ["0.9 s", "25%"] and tab.count(css("small.warning")) == 0
}

test "a panel can be too narrow for even the smallest letters" {
  tab = choose_in_example("Semillas")
  enter(tab, "Width", "0.5")
  expect figures(tab) == ["8.0 s", "0%"]
  enter(tab, "Letter height", "5")
  expect figures(tab) == ["8.0 s", "0%"]
}

test "a lone dash is no words, however tall it is" {
  tab = choose_in_example("Quinto sol")
  tab.type("Words", "—")
  enter(tab, "Letter height", "500")
  expect figures(tab) == ["6.4 s", "–"] and tab.is_visible("It has no words")
  expect tab.count(css("small.warning")) == 0
}

test "a tree before the picture doesn't count against the words" {
  tab = mark_in_example("Jaguar")
  expect figures(tab) == ["0.9 s", "62%", "2.1 s"] and tab.is_visible("1,170 of 1,860 an hour")
  tab.resize(390, 800)
  expect tab.texts(css(".readout"))
    == ["Wholly visible for 0.9 s, read by 62%. Picture seen for 2.1 s"]
}

test "the words must fit their box, which a narrower panel squeezes" {
  tab = with_small_boxes()
  expect figures(tab) == ["0.9 s", "62%", "2.8 s"]
  enter(tab, "Letter height", "55")
  expect figures(tab) == ["0.9 s", "0%", "2.8 s"]
  expect tab.texts(css("small.warning")) == ["The tallest letters that fit are 54 cm."]
  enter(tab, "Letter height", "50")
  enter(tab, "Width", "5")
  expect figures(tab)[1] == "35%"
  enter(tab, "Width", "3")
  expect tab.is_visible("The tallest letters that fit are 45 cm.")
}

test "a panel that's too wide to see whole from near by can be read in a small box" {
  tab = choose_in_example("Semillas")
  tab.type("Words", "Somos semillas")
  enter(tab, "Width", "12")
  tab.click("Move it here")
  expect figures(tab) == ["4.0 s", "74%"]
  times = tab.texts(css(".travelers td:not(:last-child), .panels td, .nearby li"))
  tab.click(marking)
  expect figures(tab) == ["4.0 s", "74%"] and tab.texts(css(".boxes legend")) == ["Words' box"]
  expect tab.texts(css(".travelers td:not(:last-child), .panels td, .nearby li")) == times
  enter_box(tab, :words, "4, 4, 1.5, 3")
  expect figures(tab) == ["4.0 s", "100%"] and tab.count(css(".nearby li")) == 0
}

test "a picture with no words has the only box, and a smaller one is seen for longer" {
  tab = mark_in_example("Quinto sol")
  expect tab.texts(css(".boxes legend")) == ["Picture's box"]
  expect box_shown(tab, :picture) == "0, 6, 0.7, 4.5" and figures(tab) == ["6.4 s", "–", "6.4 s"]
  enter_box(tab, :picture, "2, 2, 2.5, 4.5")
  expect figures(tab) == ["6.4 s", "–", "9.1 s"] and tab.is_visible("It has no words")
}

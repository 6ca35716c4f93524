import test_tabs { css }
import ../helpers { choose_in_example, enter, figures }

with test_tabs

fn verdicts(tab: test_tabs.BrowserTab) -> List<Text> { tab.texts(css(".travelers .status")) }

test "nobody reads a panel that's too narrow for its words, there or anywhere nearby" {
  tab = choose_in_example("Semillas")
  expect figures(tab) == ["5.7 s", "9%"]
  enter(tab, "Width", "2")
  expect figures(tab) == ["7.5 s", "0%"]
  expect tab.texts(css(".figures dd"))[3] == "The letters don't fit"
  expect verdicts(tab) == List.filled(6, "Letters don't fit")
  expect tab.texts(css(".travelers td:nth-child(4)")) == List.filled(6, "–")
  expect tab.texts(css(".nearby li strong")) == [
    "8 m to the right, from 270 m",
    "6 m to the right, from 268 m",
    "10 m to the right, from 272 m",
  ]
  expect tab.texts(css(".nearby li small"))
    == ["Wholly visible for 8.1 s", "Wholly visible for 8.0 s", "Wholly visible for 8.0 s"]
  tab.resize(390, 800)
  expect tab.texts(css(".readout")) == ["Wholly visible for 7.5 s. Doesn't fit"]
}

test "a panel whose words don't fit is placed and saved as it is, and the list says so" {
  tab = choose_in_example("Semillas")
  enter(tab, "Width", "2")
  tab.click("Move it here")
  tab.reload()
  expect tab.texts(css(".panels td"))[25..]
    == ["Semillas", "262 m", "2 m wide", "7.5 s", "Doesn't fit"]
  tab.click("Semillas")
  expect tab.value("Letter height") == "50"
}

test "letters that just fit have their readers, and a centimeter more has none" {
  tab = choose_in_example("Semillas")
  enter(tab, "Width", "2")
  enter(tab, "Letter height", "18")
  expect figures(tab) == ["7.5 s", "35%"] and tab.is_visible("660 of 1,860 an hour")
  expect verdicts(tab)[2..4] == ["Letters too small", "Too brief"]
  expect tab.count(css("small.warning")) == 0
  enter(tab, "Letter height", "19")
  expect figures(tab) == ["7.5 s", "0%"] and tab.count(css("small.warning")) == 1
}

test "a lane that never sees a panel whole says so, even if the letters don't fit" {
  tab = choose_in_example("Jaguar")
  enter(tab, "Letter height", "59")
  expect figures(tab) == ["0.9 s", "25%"]
  enter(tab, "Letter height", "60")
  expect figures(tab) == ["0.9 s", "0%"]
  expect verdicts(tab)
    == List<Text>.filled(3, "Letters don't fit") + List<Text>.filled(3, "Never sees it whole")
  expect tab.texts(css(".nearby li strong")) == [
    "25 m to the right, from 165 m",
    "18 m to the right, from 158 m",
    "20 m to the left, from 120 m",
  ]
}

test "without its picture, a panel has room for taller letters" {
  tab = choose_in_example("Jaguar")
  enter(tab, "Letter height", "60")
  expect tab.count(css("small.warning")) == 1
  tab.type("Picture", "Lettering only")
  expect figures(tab) == ["0.9 s", "25%"] and tab.count(css("small.warning")) == 0
}

test "a panel can be too narrow for even the smallest letters" {
  tab = choose_in_example("Semillas")
  enter(tab, "Width", "0.5")
  expect figures(tab) == ["8.0 s", "0%"]
  enter(tab, "Letter height", "5")
  expect figures(tab) == ["8.0 s", "0%"]
}

test "a lone dash is no words, however tall it is" {
  tab = choose_in_example("Quinto sol")
  tab.type("Words", "—")
  enter(tab, "Letter height", "500")
  expect figures(tab) == ["6.4 s", "–"] and tab.is_visible("It has no words")
  expect verdicts(tab) == List.filled(6, "No words")
  expect tab.count(css("small.warning")) == 0
}

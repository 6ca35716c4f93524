import test_tabs { css, role }
import ../helpers {
  choose_in_example, cursor_places, enter, kiosk, mark_in_example, marking, open_street,
  plain_street,
}

with test_tabs

test "every panel is listed with its own figures, and its name brings the cursors to it" {
  tab = open_street(plain_street([kiosk]))
  expect tab.texts(css(".panels td")) == [
    "Sol", "30 m", "4 m wide", "3.1 s", "–", "40%", "Luna", "50 m", "4 m wide", "3.3 s", "–", "–",
  ]
  tab.click("Luna")
  expect cursor_places(tab) == ["50 m", "54 m"]

  // Sol's readers are still for its own words.
  expect tab.texts(css(".panels td"))[5] == "40%"
}

test "a panel whose words don't fit is sorted as if it said 0%" {
  tab = choose_in_example("Maíz")
  enter(tab, "Letter height", "100")
  tab.click(role(:button, "Read by"))
  expect tab.texts(css(".panels td:last-child")) == ["Doesn't fit", "9%", "25%", "67%", "100%", "–"]
}

test "the list sorts by the picture's time, with the panels that have no box last" {
  tab = mark_in_example("Quinto sol")
  tab.click("Jaguar")
  tab.click(marking)
  tab.click(css(".panels th button", text: "Picture seen for"))
  expect tab.texts(css(".panels td:nth-child(5)")) == ["2.1 s", "6.4 s", "–", "–", "–", "–"]
  tab.click(css(".panels th button", text: "Picture seen for"))
  expect tab.texts(css(".panels td:nth-child(5)")) == ["6.4 s", "2.1 s", "–", "–", "–", "–"]
}

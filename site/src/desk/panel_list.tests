import test_tabs { css }
import ../helpers { cursor_places, kiosk, open_street, plain_street }

with test_tabs

test "every panel is listed with its own figures, and its name brings the cursors to it" {
  tab = open_street(plain_street([kiosk]))
  expect tab.texts(css(".panels td"))
    == ["Sol", "30 m", "4 m wide", "3.1 s", "40%", "Luna", "50 m", "4 m wide", "3.3 s", "–"]
  tab.click("Luna")
  expect cursor_places(tab) == ["50 m", "54 m"]

  // Sol's readers are still for its own words.
  expect tab.texts(css(".panels td"))[4] == "40%"
}

import test_tabs { css }
import ../helpers { kiosk, open_street, plain_street, point_along }

with test_tabs

// A strip is half a meter wide, so it's in view for 9.5 m of a walk and 19.5 m of a ride.
test "each lane and direction has a row, with the seconds that an empty street would give" {
  tab = open_street(plain_street())
  expect tab.texts(css(".chart .name"))
    == ["Sidewalk →up to 9.5 s", "Sidewalk ←up to 9.5 s", "Bus lane →up to 1.9 s"]
  expect tab.attribute(css(".mode-bus path"), "d") == "M0 0H0V1950H120V0Z"
}

// The strip from 30 m is in view from 20.5 m, but the kiosk hides it until 24 m. For the bus it's
// in view from 10.5 m, and hidden until 18 m. Those who come the other way lose nothing.
test "pointing at the wall reads off each row's seconds there" {
  tab = open_street(plain_street([kiosk]))
  point_along(tab, ".chart", 30.25, 50.0)
  expect tab.texts(css(".chart .reading")) == ["5.9 s", "9.5 s", "1.1 s"]
  point_along(tab, ".chart", 55.25, 50.0)
  expect tab.texts(css(".chart .reading")) == ["9.5 s", "9.5 s", "1.9 s"]
  tab.click("Show all")
  point_along(tab, ".chart", 63.0, 50.0)
  expect tab.texts(css(".chart .reading")) == []
}

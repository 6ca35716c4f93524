import test_tabs { css }
import ../helpers { drawn_between, enter, open_street, point_along }
import ../rules/obstacle { Obstacle }
import ../streets { kiosk, plain_street }

with test_tabs

// A strip is half a meter wide, so it's in view for 9.5 m of a walk and 19.5 m of a ride.
test "each lane and direction has a row, with the seconds that an empty street would give" {
  tab = open_street(plain_street())
  expect tab.texts(css(".chart .name"))
    == ["Sidewalk →up to 9.5 s", "Sidewalk ←up to 9.5 s", "Bus lane →up to 1.9 s"]
  expect tab.attribute(css(".mode-bus path"), "d") == "M0 0H0V1950H120V0Z"
}

// The strip from 30 m is in view from 20.5 m, but the kiosk hides it until 24 m. For the bus it's
// in view from 10.5 m, and hidden until 18 m. Those who come the other way lose nothing.
test "pointing at the wall reads off each row's seconds there" {
  tab = open_street(plain_street([kiosk]))
  point_along(tab, ".chart", 30.25, 50.0)
  expect tab.texts(css(".chart .reading")) == ["5.9 s", "9.5 s", "1.1 s"]
  point_along(tab, ".chart", 55.25, 50.0)
  expect tab.texts(css(".chart .reading")) == ["9.5 s", "9.5 s", "1.9 s"]
  tab.click("Show all")
  point_along(tab, ".chart", 63.0, 50.0)
  expect tab.texts(css(".chart .reading")) == []
}

test "each row is as long as the wall, and full where nothing is lost" {
  tab = open_street(plain_street([kiosk]))
  tab.click("Show all")
  expect drawn_between(tab, ".profile path") == ["0.0 to 60.0", "0.0 to 60.0", "0.0 to 60.0"]
  expect tab.bounding_boxes(css(".profile path")).map(box => box.height.round())
    == [17.0, 17.0, 17.0]
}

// It's 1.15 m tall, which is below every sight line to a panel that starts 1 m up.
test "the chart is for the heights that the cursors measure" {
  tab = open_street(plain_street([Obstacle { ..kiosk, height: 115 }]))
  point_along(tab, ".chart", 29.25, 50.0)
  expect tab.texts(css(".chart .reading"))[0] == "9.5 s"
  enter(tab, "Bottom", "0")
  point_along(tab, ".chart", 29.25, 50.0)
  expect tab.texts(css(".chart .reading"))[0] != "9.5 s"
}

// An awning that's open below 2 m is above every sight line to a panel that ends 1.5 m up.
test "the chart is for the cursors' top as well" {
  tab = open_street(plain_street([Obstacle { ..kiosk, clearance: 200 }]))
  point_along(tab, ".chart", 30.25, 50.0)
  expect tab.texts(css(".chart .reading")) == ["5.9 s", "9.5 s", "1.1 s"]
  enter(tab, "Top", "1.5")
  point_along(tab, ".chart", 30.25, 50.0)
  expect tab.texts(css(".chart .reading")) == ["9.5 s", "9.5 s", "1.9 s"]
}

// A hoarding against the wall's first 10 m leaves those 20 strips nothing.
test "the overview's band is empty where the wall is covered" {
  tab = open_street(plain_street([
    Obstacle { ..kiosk, left: -500, length: 1500, near: 10, depth: 10 },
  ]))
  outline = tab.attribute(css(".openness"), "d") else ""
  expect outline.starts_with("M0 0H20V") and outline.ends_with("V100H120V0Z")
}

// Its full height of 13 pixels stands for all the time that an empty street would give.
test "the overview's band runs the length of the wall, and stands on its foot" {
  tab = open_street(plain_street())
  (band, wall) = (tab.bounding_box(css(".openness")), tab.bounding_box(css(".overview .plaster")))
  expect (band.x.round(), band.width.round()) == (wall.x.round(), wall.width.round())
  expect ((band.y - wall.y).round(), band.height.round()) == (19.0, 13.0)
}

// The kiosk stands just past the wall's end, so it hides none of it from those who go to the right.
// The others clear its far corner, 10 cm along and 1.1 m out, when they're 91 cm from the end.
test "the chart ends where the wall does, and its last strip measures nothing beyond that" {
  var street = plain_street([Obstacle { ..kiosk, left: 6030, near: 10 }])
  street.wall.resize(6020, 500)
  tab = open_street(street)
  tab.click("Show all")
  point_along(tab, ".chart", 60.1, 50.0)
  expect tab.texts(css(".chart .reading")) == ["9.5 s", "0.9 s", "1.9 s"]
  point_along(tab, ".chart", 60.4, 50.0)
  expect tab.texts(css(".chart .reading")) == []
  expect drawn_between(tab, ".mode-bus path, .mode-bus .lost") == ["0.0 to 60.2", "0.0 to 60.2"]
}

test "the pointer's line is drawn over the bars, and not through their labels" {
  tab = open_street(plain_street())
  tab.point_at(css(".chart"), 40.0, 50.0)
  expect tab.bounding_boxes(css(".hairline")).map(box => (box.y.round(), box.height.round()))
    == tab.bounding_boxes(css(".lost")).map(box => (box.y.round(), box.height.round()))
}

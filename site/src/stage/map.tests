import test_tabs { css }
import ../helpers { kiosk, open_street, plain_street }

with test_tabs

test "an obstacle is drawn at its place along the wall, and at its distance from it" {
  tab = open_street(plain_street([kiosk]))
  tab.click("Show all")
  expect tab.texts(css(".lane-name")) == ["Sidewalk → ←", "Bus lane →"]

  // The map shows from 10 m before the wall to 10 m after it, and its 169 pixels go 22 m out.
  street = tab.bounding_box(css(".map"))
  drawn = tab.bounding_box(css(".footprint .body"))
  expect ((drawn.x + drawn.width / 2.0 - street.x) / street.width * 80.0 - 10.0 - 26.0).abs() < 0.05
  expect ((drawn.y + drawn.height / 2.0 - street.y - 7.0) / 169.0 * 22.0 - 4.5).abs() < 0.05
}

import test_tabs { BrowserTab, css }
import ../helpers { choose_in_example, contains, kiosk, open_street, plain_street }
import ../rules/example { example_street }

with test_tabs

test "an obstacle is drawn at its place along the wall, and at its distance from it" {
  tab = open_street(plain_street([kiosk]))
  tab.click("Show all")
  expect tab.texts(css(".lane-name")) == ["Sidewalk → ←", "Bus lane →"]

  // The map shows from 10 m before the wall to 10 m after it, and its 169 pixels go 22 m out.
  street = tab.bounding_box(css(".map"))
  drawn = tab.bounding_box(css(".footprint .body"))
  expect ((drawn.x + drawn.width / 2.0 - street.x) / street.width * 80.0 - 10.0 - 26.0).abs() < 0.05
  expect ((drawn.y + drawn.height / 2.0 - street.y - 7.0) / 169.0 * 22.0 - 4.5).abs() < 0.05
}

fn expect_whole_names(tab: BrowserTab) {
  (street, traveler) = (tab.bounding_box(css(".map")), tab.bounding_box(css(".fan circle")))
  names = tab.bounding_boxes(css(".lane-name"))
  for index, name in names {
    expect contains(street, name) and not name.overlaps(traveler)
    expect not names[..index].any(other => other.overlaps(name))
  }
}

test "on a phone, the traveler doesn't cover their lane's name" {
  tab = choose_in_example("Jaguar", width: 390)
  expect tab.count(css(".lane-name")) == 4
  expect_whole_names(tab)
}

test "every lane's name is whole all through a trip, even if it leaves no room beside it" {
  set_time_limit(120s)
  var street = example_street()
  if each(false, true) {
    for edit lane in street.lanes { lane.name = "Carril junto al mercado grande" }
  }

  tab = open_street(street)
  tab.resize(each(320, 390), 1000)
  tab.click("Jaguar")
  tab.click("Zoom out")
  for traveler in ["0", "3", "5"] {
    tab.type("Traveler", traveler)
    for step in 0..=8 {
      tab.type("How far along", "{F64(step) / 8.0}")
      expect_whole_names(tab)
    }
  }
}

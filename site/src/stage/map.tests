import test_tabs { BrowserTab, css, open_tab, role }
import ../helpers { choose_in_example, contains, open_on_phone, open_street, saved_street }
import ../rules/example { example_street }
import ../streets { kiosk, plain_street }

with test_tabs

test "an obstacle is drawn at its place along the wall, and at its distance from it" {
  tab = open_street(plain_street([kiosk]))
  tab.click("Show all")
  expect tab.texts(css(".lane-name")) == ["Sidewalk → ←", "Bus lane →"]

  // The map shows from 10 m before the wall to 10 m after it, and its 169 pixels go 22 m out.
  street = tab.bounding_box(css(".map"))
  drawn = tab.bounding_box(css(".footprint .body"))
  expect ((drawn.x + drawn.width / 2.0 - street.x) / street.width * 80.0 - 10.0 - 26.0).abs() < 0.05
  expect ((drawn.y + drawn.height / 2.0 - street.y - 7.0) / 169.0 * 22.0 - 4.5).abs() < 0.05
}

fn expect_whole_names(tab: BrowserTab) {
  (street, traveler) = (tab.bounding_box(css(".map")), tab.bounding_box(css(".fan circle")))
  names = tab.bounding_boxes(css(".lane-name"))
  for index, name in names {
    expect contains(street, name) and not name.overlaps(traveler)
    expect not names[..index].any(other => other.overlaps(name))
  }
}

test "on a phone, the traveler doesn't cover their lane's name" {
  tab = choose_in_example("Jaguar", width: 390)
  expect tab.count(css(".lane-name")) == 4
  expect_whole_names(tab)
}

test "every lane's name is whole all through a trip, even if it leaves no room beside it" {
  set_time_limit(120s)
  var street = example_street()
  if each(false, true) {
    for edit lane in street.lanes { lane.name = "Carril junto al mercado grande" }
  }

  tab = open_street(street)
  tab.resize(each(320, 390), 1000)
  tab.click("Jaguar")
  tab.click("Zoom out")
  for traveler in ["0", "3", "5"] {
    tab.type("Traveler", traveler)
    for step in 0..=8 {
      tab.type("How far along", "{F64(step) / 8.0}")
      expect_whole_names(tab)
    }
  }
}

// The middle of the truck at 69 m, in the map's pixels. It's left unchosen.
fn find_truck(tab: BrowserTab) -> (F64, F64) {
  tab.click(role(:tab, "Obstacles"))
  tab.click("Truck at 69 m")
  expect tab.value("From the wall") == "5.1"
  (street, truck) = (tab.bounding_box(css(".map")), tab.bounding_box(css(".chosen .body")))
  tab.click(role(:tab, "Panel"))
  tab.hover(css(".overview"))
  (truck.x + truck.width / 2.0 - street.x, truck.y + truck.height / 2.0 - street.y)
}

fn page_top(tab: BrowserTab) -> F64 { tab.bounding_box(css("html")).y }

// The map's 169 pixels go 18 m out, so 40 of them are 4.3 m.
test "a finger drags an obstacle any way that a mouse does, without scrolling the page" {
  set_time_limit(120s)
  (along, down, distance) = each((0.0, 40.0, "9.4"), (0.0, -40.0, "0.8"), (20.0, 40.0, "9.4"))
  (touched, clicked) = (open_on_phone(), open_tab("/", browser: "mouse"))
  (x, y) = find_truck(touched)
  touched.finger_down(css(".map"), x, y)
  top = page_top(touched)
  touched.finger_move(css(".map"), x + along, y + down)
  touched.finger_up()
  expect touched.value("From the wall") == distance and page_top(touched) == top

  clicked.resize(390, 800)
  expect find_truck(clicked) == (x, y)
  clicked.point_at(css(".map"), x, y)
  clicked.pointer_down()
  clicked.point_at(css(".map"), x + along, y + down)
  clicked.pointer_up()
  expect saved_street(touched) == saved_street(clicked)
}

test "a finger on the bare map scrolls the page" {
  tab = open_on_phone()
  tab.finger_down(css(".map"), 300.0, 120.0)
  top = page_top(tab)
  tab.finger_move(css(".map"), 300.0, 20.0)
  tab.finger_up()
  expect page_top(tab) < top - 50.0 and tab.is_disabled("Undo")
}

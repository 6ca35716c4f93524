import json
import test_tabs { css, role }
import ../helpers { enter, figures, open_street, point_along, saved_street }
import ../streets { kiosk, plain_street }
import ../tables { cell_of }

with test_tabs

// The kiosk's middle is 4.5 m out, on a map whose 169 pixels go 22 m out from 7 pixels down.
const on_the_kiosk = 7.0 + 169.0 * 4.5 / 22.0

fn pull_kiosk(tab: test_tabs.BrowserTab, to: F64, y: F64) {
  point_along(tab, ".map", 26.0, on_the_kiosk)
  tab.pointer_down()
  point_along(tab, ".map", to, y)
}

test "the figures follow an obstacle as it's dragged, and it's saved as one step when it's let go" {
  tab = open_street(plain_street([kiosk]))
  pull_kiosk(tab, 16.0, on_the_kiosk)
  point_along(tab, ".map", 11.0, on_the_kiosk + 169.0 * 2.0 / 22.0)
  expect figures(tab)[0] == "3.3 s" and saved_street(tab).obstacles == [kiosk]
  tab.pointer_up()
  expect saved_street(tab).obstacles == [Obstacle { ..kiosk, left: 1000, near: 600 }]
  expect tab.value("From the wall") == "6"
  tab.click("Undo")
  expect figures(tab)[0] == "3.1 s" and tab.is_disabled("Undo")
}

test "the chart and the suggestions follow it too" {
  tab = open_street(plain_street([kiosk]))
  at_first = tab.attribute(css(".mode-bus path"), "d")
  expect tab.count(css(".suggested")) == 3
  pull_kiosk(tab, 11.0, on_the_kiosk)
  dragged = tab.attribute(css(".mode-bus path"), "d")
  expect dragged != at_first and tab.count(css(".suggested")) == 0
  tab.pointer_up()
  expect tab.attribute(css(".mode-bus path"), "d") == dragged
}

test "Escape puts back an obstacle that's being dragged" {
  tab = open_street(plain_street([kiosk]))
  pull_kiosk(tab, 11.0, on_the_kiosk)
  tab.press("escape")
  tab.pointer_up()
  expect figures(tab)[0] == "3.1 s" and tab.is_disabled("Undo")
}

test "a drag doesn't bring back an obstacle that another tab has removed" {
  tab = open_street(plain_street([kiosk]))
  pull_kiosk(tab, 16.0, on_the_kiosk)
  tab.store(:local, "street", json.encode(plain_street()))
  point_along(tab, ".map", 11.0, on_the_kiosk)
  tab.pointer_up()
  expect saved_street(tab).obstacles == []
}

test "an obstacle is added in view, duplicated beside itself, resized and removed" {
  tab = open_street(plain_street())
  tab.click(role(:tab, "Obstacles"))
  expect tab.is_visible("Nothing stands in the street.")
  tab.click("Add a truck")
  tab.click("Duplicate")
  enter(tab, "Height", "2")
  expect tab.texts(css(".obstacle-list td")) == ["Truck", "32 m", "3.4 m", "Truck", "41 m", "2 m"]
  tab.click(css(".obstacle-list [aria-label='Truck at 32 m']"))
  tab.click("Remove obstacle")
  expect saved_street(tab).obstacles.map(it => Int(it.left)) == [4100]
}

test "each field sets its own measurement, and nothing is open above its top" {
  tab = open_street(plain_street([kiosk]))
  tab.click(role(:tab, "Obstacles"))
  tab.click("Kiosk at 25 m")
  for (field, text) in [
    ("Starts at", "-3"), ("Length", "1"), ("Height", "5"), ("From the wall", "2"), ("Depth", "3"),
    ("Open below", "4"),
  ] {
    enter(tab, field, text)
  }

  enter(tab, "Height", "4")
  expect tab.is_visible("“Height” takes 4.01 to 30, in steps of 0.01.")
  expect saved_street(tab).obstacles == [
    Obstacle {
      kind: :kiosk,
      left: -300,
      length: 100,
      height: 500,
      near: 200,
      depth: 300,
      clearance: 400,
    },
  ]
}

test "an obstacle can't be dragged off the bottom of the map" {
  tab = open_street(plain_street([kiosk]))
  pull_kiosk(tab, 26.0, 400.0)
  tab.pointer_up()
  expect saved_street(tab).obstacles == [Obstacle { ..kiosk, near: 2100 }]
}

test "the list's last column isn't cut off" {
  tab = open_street(plain_street([kiosk]))
  tab.click(role(:tab, "Obstacles"))
  expect tab.bounding_box(css(".obstacle-list table")).width
    <= tab.bounding_box(css(".obstacle-list")).width
}

// The seconds and shares in the summary, both tables, the trip, and the chart at the panel's edge.
fn numbers_shown(tab: test_tabs.BrowserTab) -> List<F64> {
  point_along(tab, ".chart", 30.25, 50.0)
  [".figures dt + dd", ".travelers td", ".panels td", ".stopwatch strong", ".chart .reading"]
    .flat_map(place => tab.texts(css(place)))
    .filter_map(text => (text.strip_suffix(" s") else text.strip_suffix("%"))?.to_float())
}

test "adding each kind of obstacle raises no figure on the page, and undoing restores them all" {
  tab = open_street(plain_street())
  tab.click(role(:tab, "Obstacles"))
  at_first = numbers_shown(tab)
  var was = copy at_first
  for kind in obstacle.Kind.all {
    tab.click("Add a {kind.name}")
    enter(tab, "Starts at", "{24 + 2 * Int(kind)}")
    now = numbers_shown(tab)
    expect now.size == 18 and every index, number in now { number <= was[index] }
    was = now
  }

  expect figures(tab) == ["0.0 s", "0%"]
  expect saved_street(tab).obstacles.map(it => it.kind) == obstacle.Kind.all
  while tab.is_enabled("Undo") { tab.click("Undo") }

  expect numbers_shown(tab) == at_first
}

test "the chosen obstacle stays chosen when Undo puts back one that came before it" {
  tab = open_street(plain_street([kiosk, Obstacle(:car, 100), Obstacle(:pole, 4000)]))
  tab.click(role(:tab, "Obstacles"))
  tab.click("Kiosk at 25 m")
  tab.click("Remove obstacle")
  tab.click("Pole at 40 m")
  tab.click("Undo")
  tab.click("Remove obstacle")
  expect saved_street(tab).obstacles.map(it => it.kind) == [:kiosk, :car]
}

// The bus has a panel at the wall's start in view from -16 m to 0 m. A kiosk that ends at -11 m,
// 16 m to 17 m out, hides it until the bus is at -12.94 m.
test "an obstacle that's well beyond the wall's end can be entered, and hides what it should" {
  tab = open_street(plain_street([Obstacle { ..kiosk, near: 1600 }]))
  enter(tab, "Starts at", "0")
  tab.click(role(:tab, "Obstacles"))
  tab.click("Kiosk at 25 m")
  enter(tab, "Starts at", "-13")
  expect cell_of(tab, :travelers, "Bus lane →", "Wholly visible") == "1.2 s"
}

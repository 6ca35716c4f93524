import test_tabs
import ../helpers {
  click_along, cursor_places, enter, figures, on_a_panel, open_street, pull_along, saved_panels,
  switch_street,
}
import ../rules/obstacle { Obstacle }
import ../streets { plain_street }
import ../tables { verdicts }

with test_tabs

test "moving the cursors leaves the wall alone until the panel is moved, which can be undone" {
  tab = open_street(plain_street())
  pull_along(tab, 32.0, 22.0, on_a_panel)
  tab.pointer_up()
  expect saved_panels(tab) == ["Sol 3000", "Luna 5000"]
  tab.click("Move it here")
  expect saved_panels(tab) == ["Sol 2000", "Luna 5000"]
  tab.click("Undo")
  expect saved_panels(tab) == ["Sol 3000", "Luna 5000"] and cursor_places(tab) == ["30 m", "34 m"]
  tab.press("ctrl+shift+z")
  tab.reload()
  expect cursor_places(tab) == ["20 m", "24 m"]
}

test "a click picks a panel, and Go back returns the cursors to it" {
  tab = open_street(plain_street())
  click_along(tab, ".scroll", 52.0, on_a_panel)
  expect tab.value("Name") == "Luna" and cursor_places(tab) == ["50 m", "54 m"]
  enter(tab, "Starts at", "40")
  tab.click("Go back")
  expect cursor_places(tab) == ["50 m", "54 m"]
}

test "a panel can't be put over a door or another panel" {
  tab = open_street(plain_street())
  enter(tab, "Starts at", "11.99")
  expect tab.is_visible("A panel here would overlap the door at 10 m.")
    and tab.is_disabled("Move it here")
  enter(tab, "Starts at", "46.01")
  expect tab.is_visible("A panel here would overlap “Luna”.") and tab.is_disabled("Move it here")
  enter(tab, "Starts at", "46")
  expect tab.is_enabled("Move it here")
}

test "a new panel is added once, and the one that was picked stays as it was" {
  tab = open_street(plain_street())
  tab.click("New panel")
  expect tab.is_visible("A panel here would overlap “Sol”.")
  tab.type("Name", "Río")
  enter(tab, "Starts at", "40")
  tab.click("Add it to the wall")
  expect saved_panels(tab) == ["Sol 3000", "Río 4000", "Luna 5000"]
  expect not tab.is_visible("Add it to the wall")
  tab.click("Undo")
  expect tab.value("Name") == "Río" and tab.is_enabled("Add it to the wall")
}

test "a panel that's added after one is removed takes no other's place" {
  tab = open_street(plain_street())
  tab.click("Remove panel")
  tab.type("Name", "Río")
  tab.click("Add it to the wall")
  expect saved_panels(tab) == ["Río 3000", "Luna 5000"]
}

test "undoing a change of street doesn't measure a panel at the size of the other street's" {
  tab = open_street(plain_street())
  switch_street(tab, :example)
  tab.press_in("Both cursors", "right")
  tab.click("Undo")
  expect tab.value("Name") == "Sol" and cursor_places(tab) == ["30 m", "34 m"]
}

test "a new start slides both cursors, and a wider panel is whole for less time" {
  tab = open_street(plain_street())
  enter(tab, "Starts at", "40,5")
  expect cursor_places(tab) == ["40.5 m", "44.5 m"]
  enter(tab, "Width", "10")
  expect verdicts(tab) == ["Never sees it whole", "Never sees it whole", "Too brief"]
  expect figures(tab) == ["0.6 s", "0%"]
}

test "raising the panel lifts it over a parked car" {
  tab = open_street(plain_street([Obstacle(:car, 2700)]))
  expect figures(tab)[0] != "3.3 s"
  enter(tab, "Bottom", "1.5")
  expect figures(tab)[0] == "3.3 s"
}

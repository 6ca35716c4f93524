import test_tabs { css, open_tab, role }
import ./helpers {
  contains, cursor_places, enter, enter_box, figures, mark_in_example, marking, open_street,
  saved_panels, with_small_boxes,
}
import ./rules/lane { Eyesight, Lane }
import ./rules/obstacle { Obstacle }
import ./rules/sight { Patch }
import ./rules/street { Street, most_lanes, most_obstacles }
import ./rules/wall { Design, Panel, Wall, longest_wall, tallest_wall }
import ./streets { plain_street }

with test_tabs

// This is the example in README.md.
test "Jaguar is moved to its first better stretch, where everyone can read it" {
  tab = open_tab("/")
  tab.click("New street")
  tab.click("The example street")
  tab.click("Jaguar")
  expect cursor_places(tab) == ["140 m", "147 m"] and figures(tab) == ["0.9 s", "25%"]
  expect tab.texts(css(".nearby li strong"))[0] == "25 m to the right, from 165 m"
  tab.click("Try stretch 1")
  expect figures(tab) == ["5.2 s", "100%"] and tab.is_visible("This stretch is free.")
  tab.click("Move it here")
  expect saved_panels(tab).has("Jaguar 16500") and figures(tab) == ["5.2 s", "100%"]
  expect tab.is_visible("It's on the wall here.")
}

test "every form fits a phone, where the wall opens closer in" {
  tab = open_tab("/")
  tab.resize(360, 740)
  expect tab.bounding_box(css(".tried > rect")).width > 100.0
  expect tab.texts(css(".readout strong")) == tab.texts(css(".figures dt + dd"))
  for sheet in ["Panel", "Obstacles", "Lanes", "Wall"] {
    tab.click(role(:tab, sheet))
    expect not tab.overflows_horizontally(css("html"))
  }
}

test "a marked panel's fields, tables and verdicts are whole at any width" {
  set_time_limit(120s)
  tab = mark_in_example("Jaguar", width: each(320, 390, 768, 1024, 1440))
  expect tab.is_visible("Never sees the words whole")
  for part in ["html", ".travelers", ".panels"] { expect not tab.overflows_horizontally(css(part)) }

  expect not tab.overflows_horizontally("Words' box: From left")
  table = tab.bounding_box(css(".travelers"))
  expect tab.bounding_boxes(css(".travelers .status")).all(verdict => contains(table, verdict))
}

test "nothing breaks under random clicks and typing" {
  set_time_limit(300s)
  tab = open_tab("/")
  tab.run_random_steps(120)
}

test "nothing breaks under random clicks and typing on a marked panel" {
  set_time_limit(300s)
  with_small_boxes().run_random_steps(80)
}

fn largest_street() -> Street {
  var street = plain_street(List.filled_by(most_obstacles, i => Obstacle(:tree, i * 250)))
  street.wall.resize(longest_wall, tallest_wall)
  street.lanes =
    List.filled_by(most_lanes, i => Lane("Lane {i}", :walk, :both, i * 700, 700, 100_000))
  street.eyesight = Eyesight { slant: 5, range: 20_000 }
  street
}

test "the largest street that can be entered is measured" {
  set_time_limit(120s)
  tab = open_street(largest_street())
  enter(tab, "Top", "20")
  tab.click(marking)
  enter_box(tab, :picture, "0, 1, 3, 4")
  enter_box(tab, :words, "1.8, 2.2, 3, 4")
  expect tab.texts(css(".offer button")).size == 2
  tab.click("Show all")
  expect tab.count(css(".chart .profile")) == 16 and tab.count(css(".footprint")) == 400
  tab.click(role(:tab, "Obstacles"))
  expect tab.is_disabled("Add a tree")
}

test "two panels are swapped on the largest street, where the wall has no spare stretch" {
  set_time_limit(120s)
  var street = largest_street()
  design = copy street.wall.panels[0].design
  street.wall = Wall(longest_wall, tallest_wall)
  for id in 0..200 {
    patch = Patch { left: id * 500, right: id * 500 + 500, bottom: 100, top: 300 }
    street.wall.put_panel(id, Panel { patch, design: Design { ..design, name: "No. {id}" } })
  }

  tab = open_street(street)
  tab.scroll_by(css(".travelers"), 0.0, 20_000.0)
  tab.press_in("Swap “No. 0” and “No. 199” at 995 m", "enter")
  expect cursor_places(tab) == ["995 m", "1000 m"]
  expect tab.is_focused("Swap “No. 0” and “No. 199” at 0 m")
}

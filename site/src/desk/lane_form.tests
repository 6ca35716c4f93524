import test_tabs { css, role }
import ../helpers { enter, figures, open_street, saved_street }
import ../streets { plain_street }

with test_tabs

// At half the speed the bus has 3.2 s, so the average is (600 + 600 + 300 × 3.2) / 500.
test "a slower bus has time to read" {
  tab = open_street(plain_street())
  tab.click(role(:tab, "Lanes"))
  tab.click("Edit Bus lane")
  enter(tab, "Speed", "18")
  expect figures(tab) == ["4.3 s", "100%"]
}

test "each field sets its own part of the lane" {
  tab = open_street(plain_street())
  tab.click(role(:tab, "Lanes"))
  tab.click("Add a lane for cyclists")
  expect tab.value("From the wall") == "22"
  tab.type("Name", "Ciclovía")
  tab.type("Direction", "Both ways")
  for (field, text) in [
    ("From the wall", "4"), ("Width", "2"), ("People each way", "50"), ("Eye height", "1.7"),
    ("Head turn", "80"),
  ] {
    enter(tab, field, text)
  }

  expect saved_street(tab).lanes[2] == Lane {
    name: "Ciclovía",
    mode: :bike,
    flow: :both,
    near: 400,
    width: 200,
    eye_height: 170,
    speed: 150,
    head_turn: 80,
    people: 50,
  }

  expect tab.count(css(".chart .profile")) == 5 and tab.is_visible("200 of 600 an hour")
}

test "a street can lose all its lanes, and can't have more than eight" {
  tab = open_street(plain_street())
  tab.click(role(:tab, "Lanes"))
  for name in ["Sidewalk", "Bus lane"] {
    tab.click("Edit {name}")
    tab.click("Remove lane")
  }

  expect tab.is_visible("Nobody passes this wall yet. Add a lane.")
    and figures(tab) == ["0.0 s", "0%"]
  for _ in 0..8 { tab.click("Add a lane for walkers") }

  expect tab.is_disabled("Add a lane for drivers")
}

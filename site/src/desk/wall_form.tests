import test_tabs { css, role }
import ../helpers { cursor_places, enter, figures, open_street, saved_street }
import ../rules/lane { Eyesight }
import ../rules/reading { Reader }
import ../streets { plain_street }
import ../tables { verdicts }

with test_tabs

test "the wall can be shortened as far as its last panel, and the cursors stay on it" {
  tab = open_street(plain_street())
  enter(tab, "Starts at", "56")
  tab.click(role(:tab, "Wall"))
  enter(tab, "Wall length", "53")
  expect tab.is_visible("That would cut off “Luna”.") and tab.value("Wall length") == "60"
  enter(tab, "Wall length", "54")
  expect cursor_places(tab) == ["50 m", "54 m"]
}

test "the wall can be lowered as far as its panels' tops" {
  tab = open_street(plain_street())
  tab.click(role(:tab, "Wall"))
  enter(tab, "Wall height", "2.99")
  expect tab.is_visible("That would cut off “Sol”.")
  enter(tab, "Wall height", "3")
  expect saved_street(tab).wall.height == 300 and saved_street(tab).wall.length == 6000
}

test "a new door never takes the place of another" {
  tab = open_street(plain_street())
  tab.click(role(:tab, "Wall"))
  for _ in 0..3 { tab.click("Add a door") }

  tab.click("Remove the door at 10 m")
  tab.click("Add a door")
  expect saved_street(tab).wall.doors.size == 4
}

test "a door can't be moved through a panel, and a new one goes in the nearest gap" {
  tab = open_street(plain_street())
  tab.click(role(:tab, "Wall"))
  enter(tab, "Door starts at", "29")
  expect tab.is_visible("That door would run into “Sol”.")
  enter(tab, "Door starts at", "28")
  enter(tab, "Door width", "1.5")
  tab.click("Add a door")
  expect saved_street(tab).wall.doors.values()
    == [Door { left: 2800, right: 2950 }, Door { left: 3400, right: 3520 }]
  tab.click("Remove the door at 28 m")
  expect tab.count(css(".elevation .door")) == 1
}

test "quicker readers can read from the bus" {
  tab = open_street(plain_street())
  tab.click(role(:tab, "Wall"))
  enter(tab, "Time to notice", "0.7")
  expect figures(tab)[1] == "40%"
  enter(tab, "Words read", "200")
  expect figures(tab)[1] == "100%"
  expect verdicts(tab) == ["Can read it", "Can read it", "Can read it"]
  for (field, text) in [
    ("Shallowest angle", "20"), ("Farthest look", "80"), ("1 cm letters carry", "2"),
  ] {
    enter(tab, field, text)
  }

  expect saved_street(tab).eyesight == Eyesight { slant: 20, range: 8000 }
  expect saved_street(tab).reader == Reader { pace: 200, notice: 7, legibility: 200 }
}

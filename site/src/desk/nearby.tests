import test_tabs { css }
import ../helpers {
  click_along, cursor_places, drawn_between, enter, enter_box, figures, mark_in_example,
  open_street, saved_panels, suggested_starts, with_small_boxes,
}
import ../rules/obstacle { Obstacle }
import ../streets { kiosk, plain_street }

with test_tabs

const nothing_better = "No free stretch that was tried within 25 m does noticeably better. They're half a meter apart, so try any tight gap by hand."

// The bus first has the panel in view 16 m before its left edge. The kiosk's far corner, at 27 m
// and a quarter of the way out, is off that sight line once the edge is past 31 m.
test "a panel behind a kiosk is offered the nearest clear stretch, which does as it says" {
  tab = open_street(plain_street([kiosk]))
  expect figures(tab) == ["3.1 s", "40%"]
  expect tab.texts(css(".nearby li strong"))[0] == "1 m to the right, from 31 m"
  expect tab.texts(css(".nearby li small"))[0] == "Wholly visible for 3.3 s, read by 40%"
  tab.click("Try stretch 1")
  expect cursor_places(tab) == ["31 m", "35 m"] and figures(tab) == ["3.3 s", "40%"]
  expect tab.is_visible(nothing_better)
  tab.click("Move it here")
  expect saved_panels(tab) == ["Sol 3100", "Luna 5000"]
}

test "a panel over a door is offered the stretches beside it, which can be clicked on the wall" {
  tab = open_street(plain_street())
  enter(tab, "Starts at", "9.5")
  expect tab.texts(css(".nearby li strong")) == [
    "2.5 m to the right, from 12 m",
    "3.5 m to the left, from 6 m",
    "6.5 m to the right, from 16 m",
  ]
  expect drawn_between(tab, ".suggested rect") == ["12.0 to 16.0", "6.0 to 10.0", "16.0 to 20.0"]
  click_along(tab, ".scroll", 19.0, 130.0)
  expect cursor_places(tab) == ["16 m", "20 m"]
}

test "a wide panel may have to look farther for room" {
  tab = open_street(plain_street())
  enter(tab, "Starts at", "0")
  enter(tab, "Width", "38")
  tab.type("How far to look", "within 10 m")
  expect tab.is_visible("No stretch within 10 m has room for it.")
  tab.type("How far to look", "within 25 m")
  expect tab.texts(css(".nearby li strong")) == ["12 m to the right, from 12 m"]
}

// Two hoardings cover the wall, but for a gap from 35.1 m to 39.4 m. The half meters from 30 m put
// one end of the panel or the other behind a hoarding, so the page mustn't speak for all the rest.
test "the page says which stretches it tried, since a better one can lie between them" {
  hoarding = Obstacle { ..kiosk, near: 10, depth: 10 }
  tab = open_street(plain_street([
    Obstacle { ..hoarding, left: 0, length: 3510 },
    Obstacle { ..hoarding, left: 3940, length: 2100 },
  ]))
  expect figures(tab) == ["0.0 s", "0%"]
  expect tab.is_visible(nothing_better)
  enter(tab, "Starts at", "35.27")
  expect figures(tab) == ["3.3 s", "40%"]
}

// One word takes 1.4 s. The bus has 1.1 s behind the kiosk, and 1.6 s in the clear.
test "a suggestion's readers are for the words between the cursors, at the place it suggests" {
  tab = open_street(plain_street([kiosk]))
  tab.click("New panel")
  tab.type("Words", "¡Viva!")
  expect figures(tab) == ["3.1 s", "40%"]
  expect tab.texts(css(".nearby li strong"))[0] == "4 m to the right, from 34 m"
  expect tab.texts(css(".nearby li small"))[0] == "Wholly visible for 3.3 s, read by 100%"
}

test "a marked panel's stretches go by readers, and then by the picture's time" {
  tab = mark_in_example("Jaguar")
  expect suggested_starts(tab) == ["165 m", "158 m", "147 m"]
  expect tab.texts(css(".nearby li small")).map(line => line.cut_text(", ").1 else "") == [
    "picture seen for 6.7 s, read by 100%",
    "picture seen for 2.7 s, read by 100%",
    "picture seen for 3.3 s, read by 67%",
  ]
  tab.click("Try stretch 3")
  expect figures(tab)[1..] == ["67%", "3.3 s"]
}

test "words that don't fit their box leave the stretches to the picture" {
  tab = with_small_boxes()
  enter(tab, "Letter height", "55")
  expect suggested_starts(tab) == ["165 m", "120 m", "158 m"]
  expect tab.texts(css(".nearby li small")).all(line => not line.contains("read by"))
}

test "a picture can gain from a stretch where its panel wouldn't" {
  tab = mark_in_example("Quinto sol")
  enter_box(tab, :picture, "2, 2, 2.5, 4.5")
  expect suggested_starts(tab) == ["103.5 m"]
  expect tab.texts(css(".nearby li small"))[0].ends_with("picture seen for 9.5 s")
}

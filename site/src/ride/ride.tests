import test_tabs { css, role, wait }
import ../helpers { drawn_between, enter_box, marking, open_street }
import ../rules/lane { Eyesight, Lane }
import ../rules/obstacle { Obstacle }
import ../rules/street { Street }
import ../streets { kiosk, plain_street }

with test_tabs

// The bus's trip is from 12.4 m to 31.6 m. It has the panel in view from 14 m to 30 m, and the
// kiosk is in the way until 18 m.
test "the slider says what the traveler sees, and how long they've seen it" {
  tab = open_street(plain_street([kiosk]))
  for (progress, words, time) in [
    ("0", "It isn't all in their field of view", "0.0 s"),
    ("0.25", "The kiosk at 25 m is in the way", "0.0 s"),
    ("0.5", "The whole panel is in view", "0.3 s"),
    ("1", "It isn't all in their field of view", "1.1 s"),
  ] {
    tab.type("How far along", progress)
    expect tab.texts(css(".glimpse")) == [words] and tab.texts(css(".stopwatch strong")) == [time]
  }
}

// This walk is from 41 m down to 33 m, and has the panel in view from 40 m to 34 m.
test "a trip plays in real time, whichever way it goes, and stops at its end" {
  tab = open_street(plain_street())
  tab.set_frame_rate(10)
  tab.type("Traveler", "Sidewalk ←")
  tab.type("How far along", "0.25")
  expect tab.attribute("How far along", "aria-valuetext") == "39 m"
    and tab.texts(css(".stopwatch strong")) == ["1.0 s"]
  tab.click("Play")
  wait(7500ms)
  expect tab.is_visible("Stop")
  wait(1s)
  expect tab.is_visible("Play") and tab.texts(css(".stopwatch strong")) == ["6.0 s"]
}

test "the map marks where each pass has a clear view" {
  tab = open_street(plain_street([kiosk]))
  expect drawn_between(tab, ".way .is-whole") == ["24.0 to 30.0", "34.0 to 40.0", "18.0 to 30.0"]
  expect drawn_between(tab, ".way .is-hidden") == ["24.0 to 30.0", "34.0 to 40.0", "14.0 to 30.0"]

  // Halfway through its trip, the bus is at 22 m.
  tab.type("How far along", "0.5")
  expect drawn_between(tab, ".fan.is-whole polygon") == ["22.0 to 34.0"]
}

test "the timeline begins at the left for those who go left" {
  tab = open_street(plain_street([Obstacle { ..kiosk, left: 3500 }]))
  tab.type("Traveler", "Sidewalk ←")
  in_view = tab.bounding_box(css(".timeline .is-hidden"))
  clear = tab.bounding_box(css(".timeline .is-whole"))

  // Of the 6 m from 40 m to 34 m, the kiosk takes all that's beyond 36 m.
  expect ((clear.x - in_view.x) / in_view.width * 6.0).to_fixed(1) == "4.0"
}

test "the picture has the kiosk over the panel just while it's said to be in the way" {
  tab = open_street(plain_street([kiosk]))
  for (progress, is_hidden) in [("0.25", true), ("0.35", false)] {
    tab.type("How far along", progress)
    panel = tab.bounding_boxes(css(".eye-view .sheet")).last() else panic("no panel is drawn")
    expect tab.bounding_box(css(".eye-view .solid")).overlaps(panel) == is_hidden
    expect tab.is_visible("The kiosk at 25 m is in the way") == is_hidden
  }
}

test "the traveler who's followed stays the same when another lane is removed" {
  var street = plain_street()
  street.lanes.push(Lane("Ciclovía", :bike, :right, 2200, 200, 50))
  tab = open_street(street)
  tab.type("Traveler", "Ciclovía →")
  tab.click(role(:tab, "Lanes"))
  tab.click("Edit Sidewalk")
  tab.click("Remove lane")
  expect tab.texts(css("[aria-label=Traveler] option")) == ["Bus lane →", "Ciclovía →"]
  expect tab.value("Traveler") == "1"
}

// A tenth of the way along, the bus is 190 m short of the kiosk.
test "what's said to be in the way is drawn, however far off it is" {
  tab = open_street(Street {
    ..plain_street([Obstacle { ..kiosk, left: 2900, near: 10 }]),
    eyesight: Eyesight { slant: 5, range: 20_000 },
  })

  tab.type("Traveler", "Bus lane →")
  tab.type("How far along", "0.1")
  expect tab.texts(css(".glimpse")) == ["The kiosk at 29 m is in the way"]
  expect tab.count(css(".solid")) == 1
}

// The bus's trip is from 12.4 m to 31.6 m. It has the picture, from 30 m to 31.8 m, in view from
// 11.8 m to 30 m, and behind the kiosk until 18 m. It has the words, from 31.8 m to 34 m, from 14
// m.
test "while the panel isn't whole, the trip says whether its words or its picture are" {
  tab = open_street(plain_street([kiosk]))
  tab.click(marking)
  for (progress, panel, boxes) in [
    ("0", "It isn't all in their field of view", "Neither the words nor the picture is whole"),
    ("0.25", "The kiosk at 25 m is in the way", "The words are whole, but the picture isn't"),
    ("0.5", "The whole panel is in view", ""),
  ] {
    tab.type("How far along", progress)
    expect tab.texts(css(".glimpse")) == [panel]
      and tab.texts(css(".box-glimpse")).join("") == boxes
  }

  expect tab.texts(css(".stopwatch strong")) == ["0.3 s"]
  tab.type("How far along", "0.25")
  enter_box(tab, :picture, "3, 1, 1, 3")
  expect tab.is_visible("The words and the picture are whole")
  enter_box(tab, :words, "0, 2, 1, 3")
  expect tab.is_visible("The picture is whole, but the words aren't")
}

test "the trip speaks only of boxes that hold something" {
  tab = open_street(plain_street([kiosk]))
  tab.click(marking)
  (field, text, sentences) = each(
    ("Words", "", ["The picture isn't whole", "The picture is whole"]),
    ("Picture", "Lettering only", ["The words aren't whole", "The words are whole"]),
  )

  enter_box(tab, :picture, "2, 2, 1, 3")
  tab.type(field, text)
  tab.type("How far along", "0")
  expect tab.texts(css(".box-glimpse")) == [sentences[0]]
  tab.type("How far along", "1")
  expect tab.texts(css(".box-glimpse")) == [sentences[1]]
  tab.click(marking)
  expect tab.count(css(".box-glimpse")) == 0
}

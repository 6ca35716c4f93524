import test_tabs { BrowserTab, css, role }
import ../helpers {
  choose_in_example, clear, cursor_places, enter, enter_box, figures, mark_in_example, marking,
  open_street, saved_street,
}
import ../rules/obstacle { Obstacle }
import ../streets { kiosk, plain_street }
import ../tables { cell_of, column_of, row_of, verdicts }

with test_tabs

// The average is (100 × 6 + 100 × 6 + 300 × 1.6) / 500. Three words take 2 s, which the bus hasn't.
test "the figures are for the average passer-by, and say how many can read it" {
  tab = open_street(plain_street())
  expect figures(tab) == ["3.3 s", "40%"]
  expect tab.is_visible("200 of 500 an hour")
  expect tab.is_visible("Reading 3 words takes an unbroken look of 2.0 s.")
  tab.type("Words", "¡Viva!")
  expect figures(tab) == ["3.3 s", "100%"]
  tab.type("Words", "")
  expect figures(tab) == ["3.3 s", "–"]
}

// The bus has the panel in view from 14 m to 30 m, but the kiosk hides some of it until 18 m.
test "each lane and direction has its own times and verdict" {
  tab = open_street(plain_street([kiosk]))
  expect tab.texts(css(".travelers td")) == [
    "Sidewalk →", "5.9 s", "5.9 s", "5.9 s", "Can read it",
    "Sidewalk ←", "6.0 s", "6.0 s", "6.0 s", "Can read it",
    "Bus lane →", "1.1 s", "1.1 s", "1.1 s", "Too brief",
  ]
}

// One word takes 1.4 s, which the bus would have in an empty street.
test "an obstacle can cost a lane its verdict" {
  tab = open_street(plain_street([kiosk]))
  tab.type("Words", "¡Viva!")
  expect verdicts(tab) == ["Can read it", "Can read it", "Too brief"]
}

// Letters of 5 cm carry 15 m head on. The panel's top is 1.45 m above the walkers' eyes, so they
// carry √(15 × 10 − 10² − 1.45²) = 6.92 m along the wall.
test "small letters shorten the time to read, and large ones don't fit" {
  tab = open_street(plain_street())
  enter(tab, "Letter height", "5")
  tab.type("Words", "one two three four five six seven")
  expect row_of(tab, "Sidewalk →") == "6.0 s, 6.0 s, 2.9 s, Letters too small"
  expect tab.count(css("small.warning")) == 0
  enter(tab, "Letter height", "100")

  // The picture leaves 1.9 m, which takes eight letters of 29 cm. That makes five lines of 40 cm.
  expect tab.texts(css("small.warning")) == ["The tallest letters that fit are 29 cm."]
}

test "a new start slides both cursors, and a wider panel is whole for less time" {
  tab = open_street(plain_street())
  enter(tab, "Starts at", "40,5")
  expect cursor_places(tab) == ["40.5 m", "44.5 m"]
  enter(tab, "Width", "10")
  expect verdicts(tab) == ["Never sees it whole", "Never sees it whole", "Too brief"]
  expect figures(tab) == ["0.6 s", "0%"]
}

test "raising the panel lifts it over a parked car" {
  tab = open_street(plain_street([Obstacle(:car, 2700)]))
  expect figures(tab)[0] != "3.3 s"
  enter(tab, "Bottom", "1.5")
  expect figures(tab)[0] == "3.3 s"
}

// The bus has the panel in view from 14 m to 30 m, and this pole is in the way from 19.3 m to 20.3
// m.
test "an interrupted view has a longest look that's less than its whole time" {
  tab = open_street(plain_street([
    Obstacle { ..Obstacle(:pole, 2150), near: 1700, length: 20, depth: 10 },
  ]))
  expect row_of(tab, "Bus lane →") == "1.5 s, 0.9 s, 0.9 s, Too brief"
}

test "the warning offers the tallest letters that fit, if any do" {
  tab = choose_in_example("Semillas")
  enter(tab, "Width", "2")
  expect tab.texts(css("small.warning")) == ["The tallest letters that fit are 18 cm."]
  enter(tab, "Width", "0.5")
  expect tab.texts(css("small.warning")) == ["These words don't fit at any height."]
  tab.click("Jaguar")
  enter(tab, "Letter height", "60")
  expect tab.texts(css("small.warning")) == ["The tallest letters that fit are 59 cm."]
}

// The words are from 32 m to 34 m, which is past where the kiosk hides the wall from the bus. So
// the walkers have them for 8 m, and the bus for 18 m.
test "a lane's legible look is at the words' box, and its other times are still the panel's" {
  tab = open_street(plain_street([kiosk]))
  tab.type("Picture", "Lettering only")
  tab.click(marking)
  enter_box(tab, :words, "2, 2, 1, 3")
  expect tab.texts(css(".travelers td")) == [
    "Sidewalk →", "5.9 s", "5.9 s", "8.0 s", "Can read it",
    "Sidewalk ←", "6.0 s", "6.0 s", "8.0 s", "Can read it",
    "Bus lane →", "1.1 s", "1.1 s", "1.8 s", "Too brief",
  ]
}

// The picture is from 30 m to 31.8 m, so the walkers have it in view for 8.2 m and the bus for 18.2
// m. The average is (100 × 8.2 + 100 × 8.2 + 300 × 1.82) / 500.
test "each lane has its own time for the picture, while that has a box" {
  tab = open_street(plain_street())
  tab.click(marking)
  expect column_of(tab, :travelers, "Picture seen for") == ["8.2 s", "8.2 s", "1.8 s"]
  expect figures(tab)[2] == "4.3 s"
  tab.click(css(".travelers th button", text: "Picture seen for"))
  expect column_of(tab, :travelers, "Lane").first() == "Bus lane →"
  tab.click(marking)
  expect column_of(tab, :travelers, "Longest legible") == ["6.0 s", "6.0 s", "1.6 s"]
  expect tab.count(css(".travelers th")) == 5
}

// A test can't see a choice that's cut short. These words take 124 pixels with the field's arrow.
test "the Picture field has room for Lettering only, and the fields beside it stay in line" {
  tab = choose_in_example("Semillas", width: each(320, 390, 1024, 1440))
  (picture, letters) = (tab.bounding_box("Picture"), tab.bounding_box(css(".design .input")))
  expect picture.width >= 124.0 and (picture.y - letters.y).abs() < 2.0
  expect tab.bounding_box("Name").width > 100.0 and not tab.overflows_horizontally(css("html"))
}

test "Ctrl+Z doesn't write what was cleared from one panel on the next" {
  set_time_limit(120s)
  (cleared, undone_in) = each(("Words", "Words"), ("Words", "Letter height"), ("Name", "Name"))
  tab = choose_in_example("Jaguar")
  clear(tab, cleared)
  tab.click("Ofrenda")
  tab.click(undone_in)
  tab.press("ctrl+z")
  for _ in 0..2 {
    expect tab.value("Words") == "Viven en la memoria" and tab.value("Name") == "Ofrenda"
    expect figures(tab)[1] == "100%"
    tab.reload()
    tab.click("Ofrenda")
  }
}

test "Ctrl+Z brings back words that have just been cleared, and they can be cleared again" {
  tab = choose_in_example("Jaguar")
  clear(tab, "Words")
  tab.press("ctrl+z")
  expect saved_street(tab).wall.panels[3].design.lettering.words == "Aquí seguimos"
  tab.press("ctrl+shift+z")
  expect saved_street(tab).wall.panels[3].design.lettering.words == ""
}

fn ofrenda_in_small_letters() -> BrowserTab {
  tab = choose_in_example("Ofrenda")
  enter(tab, "Letter height", "5")
  enter(tab, "Width", "3")
  tab
}

test "small letters at the top of a tall wall are seen for as long, and read by nobody" {
  tab = ofrenda_in_small_letters()
  tab.click(role(:tab, "Wall"))
  enter(tab, "Wall height", "20")
  tab.click(role(:tab, "Panel"))
  enter(tab, "Top", "20")
  enter(tab, "Bottom", "19")
  expect figures(tab) == ["9.1 s", "0%"]
  expect column_of(tab, :travelers, "Longest legible") == List.filled(6, Text("0.0 s"))
  expect verdicts(tab) == List.filled(6, Text("Letters too small"))

  // They're too steeply above the near lanes.
  enter(tab, "Letter height", "20")
  expect figures(tab)[1] == "41%" and tab.is_visible("780 of 1,860 an hour")
  expect verdicts(tab).map(verdict => verdict == "Can read it")
    == [false, false, false, true, true, true]
}

// The top is 2.95 m above the eyes of walkers who are 2.5 m out, so letters that carry 15 m reach
// √(15 × 2.5 − 2.5² − 2.95²) = 4.74 m ahead. With 1.44 m behind, that's 3.18 m at 1.25 m a second.
test "letters are legible for as long as the panel's farthest corner is near enough" {
  tab = ofrenda_in_small_letters()
  expect figures(tab)[1] == "25%"
  for lane in ["Near sidewalk →", "Near sidewalk ←"] {
    expect cell_of(tab, :travelers, lane, "Longest legible") == "2.5 s"
  }
}

test "the example's letters are large enough that their height costs no readers" {
  tab = choose_in_example("Ofrenda")
  expect column_of(tab, :panels, "Panel")
    == ["Maíz", "Doña Chelo", "Quinto sol", "Jaguar", "Ofrenda", "Semillas"]
  expect column_of(tab, :panels, "Read by") == ["100%", "67%", "–", "25%", "100%", "9%"]
}

test "words that are too high to read are offered a lower place" {
  tab = mark_in_example("Ofrenda")
  enter(tab, "Letter height", "5")
  enter(tab, "Words' box: Width", "3.5")
  enter(tab, "Words' box: Bottom", "4")
  expect figures(tab)[1] == "0%"
  tab.click("Move the words down to 3.4 m: read by 25%")
  expect figures(tab)[1] == "25%"
}

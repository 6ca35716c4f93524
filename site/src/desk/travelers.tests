import test_tabs { BrowserTab, css, role }
import ../helpers {
  choose_in_example, enter, enter_box, figures, mark_in_example, marking, open_street,
}
import ../rules/obstacle { Obstacle }
import ../streets { kiosk, plain_street }
import ../tables { cell_of, column_of, row_of, verdicts }

with test_tabs

// The bus has the panel in view from 14 m to 30 m, but the kiosk hides some of it until 18 m.
test "each lane and direction has its own times and verdict" {
  tab = open_street(plain_street([kiosk]))
  expect tab.texts(css(".travelers td")) == [
    "Sidewalk →", "5.9 s", "5.9 s", "5.9 s", "Can read it",
    "Sidewalk ←", "6.0 s", "6.0 s", "6.0 s", "Can read it",
    "Bus lane →", "1.1 s", "1.1 s", "1.1 s", "Too brief",
  ]
}

// One word takes 1.4 s, which the bus would have in an empty street.
test "an obstacle can cost a lane its verdict" {
  tab = open_street(plain_street([kiosk]))
  tab.type("Words", "¡Viva!")
  expect verdicts(tab) == ["Can read it", "Can read it", "Too brief"]
}

// The bus has the panel in view from 14 m to 30 m, and this pole is in the way from 19.3 m to 20.3
// m.
test "an interrupted view has a longest look that's less than its whole time" {
  tab = open_street(plain_street([
    Obstacle { ..Obstacle(:pole, 2150), near: 1700, length: 20, depth: 10 },
  ]))
  expect row_of(tab, "Bus lane →") == "1.5 s, 0.9 s, 0.9 s, Too brief"
}

// Letters of 5 cm carry 15 m head on. The panel's top is 1.45 m above the walkers' eyes, so they
// carry √(15 × 10 − 10² − 1.45²) = 6.92 m along the wall.
test "small letters shorten the time to read" {
  tab = open_street(plain_street())
  enter(tab, "Letter height", "5")
  tab.type("Words", "one two three four five six seven")
  expect row_of(tab, "Sidewalk →") == "6.0 s, 6.0 s, 2.9 s, Letters too small"
}

fn ofrenda_in_small_letters() -> BrowserTab {
  tab = choose_in_example("Ofrenda")
  enter(tab, "Letter height", "5")
  enter(tab, "Width", "3")
  tab
}

test "small letters at the top of a tall wall are seen for as long, and read by nobody" {
  tab = ofrenda_in_small_letters()
  tab.click(role(:tab, "Wall"))
  enter(tab, "Wall height", "20")
  tab.click(role(:tab, "Panel"))
  enter(tab, "Top", "20")
  enter(tab, "Bottom", "19")
  expect figures(tab) == ["9.1 s", "0%"]
  expect column_of(tab, :travelers, "Longest legible") == List.filled(6, Text("0.0 s"))
  expect verdicts(tab) == List.filled(6, Text("Letters too small"))

  // They're too steeply above the near lanes.
  enter(tab, "Letter height", "20")
  expect figures(tab)[1] == "41%" and tab.is_visible("780 of 1,860 an hour")
  expect verdicts(tab).map(verdict => verdict == "Can read it")
    == [false, false, false, true, true, true]
}

// The top is 2.95 m above the eyes of walkers who are 2.5 m out, so letters that carry 15 m reach
// √(15 × 2.5 − 2.5² − 2.95²) = 4.74 m ahead. With 1.44 m behind, that's 3.18 m at 1.25 m a second.
test "letters are legible for as long as the panel's farthest corner is near enough" {
  tab = ofrenda_in_small_letters()
  expect figures(tab)[1] == "25%"
  for lane in ["Near sidewalk →", "Near sidewalk ←"] {
    expect cell_of(tab, :travelers, lane, "Longest legible") == "2.5 s"
  }
}

// The words are from 32 m to 34 m, which is past where the kiosk hides the wall from the bus. So
// the walkers have them for 8 m, and the bus for 18 m.
test "a lane's legible look is at the words' box, and its other times are still the panel's" {
  tab = open_street(plain_street([kiosk]))
  tab.type("Picture", "Lettering only")
  tab.click(marking)
  enter_box(tab, :words, "2, 2, 1, 3")
  expect tab.texts(css(".travelers td")) == [
    "Sidewalk →", "5.9 s", "5.9 s", "8.0 s", "Can read it",
    "Sidewalk ←", "6.0 s", "6.0 s", "8.0 s", "Can read it",
    "Bus lane →", "1.1 s", "1.1 s", "1.8 s", "Too brief",
  ]
}

// The picture is from 30 m to 31.8 m, so the walkers have it in view for 8.2 m and the bus for 18.2
// m. The average is (100 × 8.2 + 100 × 8.2 + 300 × 1.82) / 500.
test "each lane has its own time for the picture, while that has a box" {
  tab = open_street(plain_street())
  tab.click(marking)
  expect column_of(tab, :travelers, "Picture seen for") == ["8.2 s", "8.2 s", "1.8 s"]
  expect figures(tab)[2] == "4.3 s"
  tab.click(css(".travelers th button", text: "Picture seen for"))
  expect column_of(tab, :travelers, "Lane").first() == "Bus lane →"
  tab.click(marking)
  expect column_of(tab, :travelers, "Longest legible") == ["6.0 s", "6.0 s", "1.6 s"]
  expect tab.count(css(".travelers th")) == 5
}

test "a lane can read the words' box without seeing the panel whole, and says if it sees neither" {
  tab = mark_in_example("Jaguar")
  expect column_of(tab, :travelers, "Lane") == [
    "Near sidewalk →", "Near sidewalk ←", "Near bus lane ←", "Far bus lane →", "Far sidewalk →",
    "Far sidewalk ←",
  ]
  expect cell_of(tab, :travelers, "Far sidewalk ←", "Wholly visible") == "0.0 s"
  expect cell_of(tab, :travelers, "Far sidewalk ←", "Verdict") == "Can read it"
  expect cell_of(tab, :travelers, "Far bus lane →", "Verdict") == "Never sees the words whole"
}

test "every lane says that the letters don't fit, until they do" {
  tab = choose_in_example("Semillas")
  enter(tab, "Width", "2")
  expect verdicts(tab) == List.filled(6, "Letters don't fit")
  expect column_of(tab, :travelers, "Longest legible") == List.filled(6, "–")
  enter(tab, "Letter height", "18")
  expect cell_of(tab, :travelers, "Near bus lane ←", "Verdict") == "Letters too small"
  expect cell_of(tab, :travelers, "Far bus lane →", "Verdict") == "Too brief"
}

test "a lane that never sees a panel whole says so, even if the letters don't fit" {
  tab = choose_in_example("Jaguar")
  enter(tab, "Letter height", "60")
  expect verdicts(tab)
    == List<Text>.filled(3, "Letters don't fit") + List<Text>.filled(3, "Never sees it whole")
}

test "every lane says that a lone dash is no words, however tall it is" {
  tab = choose_in_example("Quinto sol")
  tab.type("Words", "—")
  enter(tab, "Letter height", "500")
  expect verdicts(tab) == List.filled(6, "No words")
}

test "every lane says that a marked panel has no words, even if it never sees the panel whole" {
  tab = mark_in_example("Jaguar")
  tab.type("Words", "")
  expect verdicts(tab) == List.filled(6, "No words")
}

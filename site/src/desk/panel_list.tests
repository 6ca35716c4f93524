import json
import test_tabs { BrowserTab, css, open_tab, role }
import ../helpers {
  box_shown, choose_in_example, contains, cursor_places, downloaded_text, enter, figures,
  mark_in_example, marking, open_on_phone, open_street, press_swap, saved_street, suggested_starts,
  with_small_boxes,
}
import ../rules/example { example_street }
import ../streets { kiosk, plain_street }
import ../tables { cell_of, column_of, row_of }

with test_tabs

test "every panel is listed with its own figures, and its name brings the cursors to it" {
  tab = open_street(plain_street([kiosk]))
  expect tab.texts(css(".panels td")) == [
    "Sol", "30 m", "4 m wide", "3.1 s", "–", "40%", "Chosen",
    "Luna", "50 m", "4 m wide", "3.3 s", "–", "–", "Swap",
  ]
  tab.click("Luna")
  expect cursor_places(tab) == ["50 m", "54 m"]

  // Sol's readers are still for its own words.
  expect cell_of(tab, :panels, "Sol", "Read by") == "40%"
}

test "the example's letters are large enough that their height costs no readers" {
  tab = choose_in_example("Ofrenda")
  expect column_of(tab, :panels, "Panel")
    == ["Maíz", "Doña Chelo", "Quinto sol", "Jaguar", "Ofrenda", "Semillas"]
  expect column_of(tab, :panels, "Read by") == ["100%", "67%", "–", "25%", "100%", "9%"]
}

test "a panel whose words don't fit is placed and saved as it is, and the list says so" {
  tab = choose_in_example("Semillas")
  enter(tab, "Width", "2")
  tab.click("Move it here")
  tab.reload()
  expect row_of(tab, "Semillas") == "262 m, 2 m wide, 7.5 s, –, Doesn't fit, Swap"
  tab.click("Semillas")
  expect tab.value("Letter height") == "50"
}

test "a panel whose words don't fit is sorted as if it said 0%" {
  tab = choose_in_example("Maíz")
  enter(tab, "Letter height", "100")
  tab.click(role(:button, "Read by"))
  expect column_of(tab, :panels, "Read by") == ["Doesn't fit", "9%", "25%", "67%", "100%", "–"]
  tab.click(role(:button, "Read by"))
  expect column_of(tab, :panels, "Read by") == ["100%", "67%", "25%", "9%", "Doesn't fit", "–"]
}

test "the list sorts by the picture's time, with the panels that have no box last" {
  tab = mark_in_example("Quinto sol")
  tab.click("Jaguar")
  tab.click(marking)
  tab.click(css(".panels th button", text: "Picture seen for"))
  expect column_of(tab, :panels, "Picture seen for") == ["2.1 s", "6.4 s", "–", "–", "–", "–"]
  tab.click(css(".panels th button", text: "Picture seen for"))
  expect column_of(tab, :panels, "Picture seen for") == ["6.4 s", "2.1 s", "–", "–", "–", "–"]
}

fn last_column(tab: BrowserTab) -> List<Text> { tab.texts(css(".panels td:last-child")) }

test "Jaguar trades places with Quinto sol, and is measured where it lands" {
  tab = choose_in_example("Jaguar")
  expect last_column(tab) == ["Swap", "Swap", "Swap", "Chosen", "Swap", "Swap"]
  tab.click("Swap “Jaguar” and “Quinto sol” at 107 m")
  expect cursor_places(tab) == ["107 m", "114 m"] and figures(tab) == ["5.7 s", "100%"]
  expect suggested_starts(tab) == ["99 m", "92 m", "106 m"]
  expect row_of(tab, "Jaguar") == "107 m, 7 m wide, 5.7 s, –, 100%, Chosen"
  expect row_of(tab, "Quinto sol") == "140 m, 6 m wide, 1.1 s, –, –, Swap"
  expect last_column(tab) == ["Swap", "Swap", "Chosen", "Swap", "Swap", "Swap"]
  expect tab.is_visible("Swapped “Jaguar” and “Quinto sol”")
}

test "a swap is one change to undo and save, and a second gives back the example" {
  tab = choose_in_example("Jaguar")
  press_swap(tab, "Quinto sol")
  tab.click("Undo")
  expect row_of(tab, "Jaguar") == "140 m, 7 m wide, 0.9 s, –, 25%, Chosen"
    and tab.is_disabled("Undo")
  expect row_of(tab, "Quinto sol") == "107 m, 6 m wide, 6.4 s, –, –, Swap"
  tab.click("Redo")
  tab.reload()
  expect row_of(tab, "Jaguar") == "107 m, 7 m wide, 5.7 s, –, 100%, Swap"
  expect row_of(tab, "Quinto sol") == "140 m, 6 m wide, 1.1 s, –, –, Swap"
  tab.click("Quinto sol")
  press_swap(tab, "Jaguar")
  expect tab.is_visible("Swapped “Quinto sol” and “Jaguar”")
  expect downloaded_text(tab) == json.encode(example_street())
}

test "a marked panel's boxes go along with it" {
  tab = with_small_boxes()
  press_swap(tab, "Maíz")
  expect box_shown(tab, :picture) == "0.5, 2, 2.5, 4.5"
  expect box_shown(tab, :words) == "3.15, 3.85, 2, 3.5"
  expect figures(tab)[1..] == ["100%", "9.0 s"]
  expect row_of(tab, "Maíz") == "140 m, 7 m wide, 0.9 s, –, 25%, Swap"
  tab.click("Maíz")
  expect not tab.is_checked(marking)
}

fn heights(tab: BrowserTab) -> List<Text> { [tab.value("Bottom"), tab.value("Top")] }

test "each keeps its own width and heights" {
  tab = choose_in_example("Quinto sol")
  enter(tab, "Top", "5")
  enter(tab, "Bottom", "2")
  tab.click("Move it here")
  press_swap(tab, "Ofrenda")
  expect cursor_places(tab) == ["192 m", "198 m"] and heights(tab) == ["2", "5"]
  expect figures(tab)[0] == "8.1 s"
  tab.click("Ofrenda")
  expect cursor_places(tab) == ["107 m", "114 m"] and heights(tab) == ["0.7", "4.5"]
  expect figures(tab) == ["5.7 s", "100%"]
}

test "a place and a size that were only tried are dropped, and Undo doesn't bring them back" {
  tab = choose_in_example("Jaguar")
  enter(tab, "Starts at", "165")
  enter(tab, "Width", "5")
  press_swap(tab, "Ofrenda")
  expect cursor_places(tab) == ["192 m", "199 m"] and figures(tab) == ["6.5 s", "100%"]
  expect tab.is_visible("It's on the wall here.")
  expect row_of(tab, "Ofrenda") == "140 m, 7 m wide, 0.9 s, –, 25%, Swap"
  tab.click("Undo")
  expect cursor_places(tab) == ["140 m", "147 m"]
}

test "no row offers a swap while a new panel is being drafted" {
  tab = choose_in_example("Jaguar")
  tab.click("New panel")
  expect last_column(tab).all(cell => cell == "")
  tab.click("Maíz")
  expect last_column(tab) == ["Chosen", "Swap", "Swap", "Swap", "Swap", "Swap"]
}

// Quinto sol starts 9 m before a door, so Jaguar fits there until it's wider than that.
test "a swap that doesn't fit says why, and changes neither the wall nor the cursors" {
  (chosen, other) = each(("Jaguar", "Quinto sol"), ("Quinto sol", "Jaguar"))
  tab = choose_in_example("Jaguar")
  enter(tab, "Width", "9.01")
  tab.click("Move it here")
  before = saved_street(tab)
  tab.click(chosen)
  enter(tab, "Starts at", "165")
  press_swap(tab, other)
  expect tab.is_visible(
    "Can't swap “{chosen}” and “{other}”: “Jaguar” would run into the door at 116 m."
  )
  expect saved_street(tab) == before and cursor_places(tab)[0] == "165 m"
  expect not tab.has_text(css("body"), "Swapped")
  tab.click("Undo")
  expect saved_street(tab) == example_street()
}

fn expect_cursors_in_view(tab: BrowserTab) {
  stage = tab.bounding_box(css(".scroll"))
  for label in tab.bounding_boxes(css(".handle span")) {
    expect contains(stage, label) and 0.0 <= label.y and label.y + label.height <= 800.0
  }
}

fn press_tab_until(tab: BrowserTab, key: Str, target: Str) {
  for _ in 0..100 {
    if tab.is_focused(target) { return }
    tab.press(key)
  }

  panic("the keyboard doesn't reach it")
}

test "two panels are swapped by the keyboard alone, which keeps its place as the rows move" {
  set_time_limit(120s)
  tab = open_tab("/")
  tab.resize(1440, 800)
  press_tab_until(tab, "shift+tab", "Semillas")
  tab.press("enter")
  press_tab_until(tab, "shift+tab", "Swap “Semillas” and “Maíz” at 34 m")
  tab.press("enter")
  expect row_of(tab, "Semillas") == "34 m, 7 m wide, 7.1 s, –, 41%, Chosen"
  expect row_of(tab, "Maíz") == "262 m, 7 m wide, 5.7 s, –, 100%, Swap"
  expect cursor_places(tab) == ["34 m", "41 m"]
  expect_cursors_in_view(tab)

  expect tab.is_focused("Swap “Semillas” and “Maíz” at 262 m")
  tab.press("space")
  expect saved_street(tab) == example_street()
  expect tab.is_focused("Swap “Semillas” and “Maíz” at 34 m")
  expect_cursors_in_view(tab)
}

test "a finger swaps two panels on a phone, even with a width half typed" {
  tab = open_on_phone()
  tab.tap("Jaguar")
  enter(tab, "Starts at", "165")
  tab.type("Width", "5")
  tab.tap("Swap “Jaguar” and “Ofrenda” at 192 m")
  expect cursor_places(tab) == ["192 m", "199 m"]
  expect_cursors_in_view(tab)
}

test "the last column is whole at any width, beside a long name and long figures" {
  set_time_limit(120s)
  tab = choose_in_example("Semillas")
  tab.type("Name", "Huitzilopochtli y Coyolxauhqui")
  for (field, text) in [("Letter height", "150"), ("Width", "12.35"), ("Starts at", "261.75")] {
    enter(tab, field, text)
  }

  tab.click("Move it here")
  for width in [320, 390, 768, 992, 1024, 1440] {
    tab.resize(width, 1000)
    expect not tab.overflows_horizontally(css(".panels"))
    contents = tab.bounding_boxes(css(".panels td:last-child :is(button, .chosen)"))
    for index, cell in tab.bounding_boxes(css(".panels td:last-child")) {
      expect contains(cell, contents[index])
    }
  }
}

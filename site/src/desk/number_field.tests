import test_tabs { BrowserTab, css, open_blank_tab, open_tab, role, wait }
import ../helpers {
  box_shown, choose_in_example, enter, kiosk, marking, open_street, plain_street, saved_street,
  with_small_boxes,
}
import ../rules/obstacle { Obstacle }
import ../state/sheets { Sheet }

with test_tabs

test "a letter height goes to the panel that it was typed for, when a finger picks another" {
  tab = open_street(plain_street())
  tab.type("Letter height", "77")
  tab.tap(css(".panel > rect"))
  tab.focus("Words")
  expect saved_street(tab).wall.panels.values().map(it => Int(it.design.lettering.height))
    == [77, 30]
}

test "a number in any form changes just what it was typed for, whatever a finger touches next" {
  set_time_limit(120s)
  sheet = each(Sheet.all)
  var street = plain_street([kiosk, Obstacle(:car, 4000)])
  tab = open_street(street)
  tab.click(role(:tab, sheet.label))
  match sheet {
    :panel => {
      tab.type("Letter height", "77")
      var sol = copy street.wall.panels[0]
      sol.design.lettering.height = 77
      street.wall.put_panel(0, sol)
    }
    :obstacles => {
      tab.click("Kiosk at 25 m")
      tab.type("Height", "2")
      street.obstacles[0].height = 200
    }
    :lanes => {
      tab.click("Edit Bus lane")
      tab.type("Speed", "18")
      street.lanes[1].speed = 180
    }
    :wall => {
      tab.type("Wall length", "80")
      street.wall.resize(8000, 500)
    }
  }

  tab.tap(css(each(".panel > rect", ".footprint.kind-car .body")))
  tab.focus("Left cursor")
  expect saved_street(tab) == street
}

// `before` is pressed first, to get to the field.
data Entry { before: List<Text>, field: Text, text: Text, pressed: Text }

// Each number sorts a list or rewraps some lines, at one width or another.
fn entries() -> List<Entry> {
  jaguar: List<Text> = ["Jaguar"]
  tree: List<Text> = [role(:tab, "Obstacles"), "Tree at 3 m"]
  lane: List<Text> = [role(:tab, "Lanes"), "Edit Near bus lane"]
  [
    Entry { before: jaguar, field: "Starts at", text: "165", pressed: "Ofrenda" },
    Entry { before: jaguar, field: "Starts at", text: "165", pressed: "Go back" },
    Entry { before: jaguar, field: "Starts at", text: "165", pressed: css(".overview") },
    Entry { before: jaguar, field: "Width", text: "2", pressed: "Move it here" },
    Entry { before: jaguar, field: "Letter height", text: "90", pressed: marking },
    Entry { before: jaguar, field: "Letter height", text: "90", pressed: css(".boxes label") },
    Entry { before: tree, field: "Starts at", text: "100", pressed: "Kiosk at 52 m" },
    Entry { before: tree, field: "Starts at", text: "100", pressed: "Duplicate" },
    Entry { before: lane, field: "Speed", text: "5", pressed: "Semillas" },
  ]
}

// A phone's width comes with a finger.
fn outcome(entry: Entry, width: Int, presses_enter: Bool) -> (Text, Text?) {
  tab = open_blank_tab(browser: "{presses_enter}")
  if width < 500 { tab.add_touch_screen() }
  tab.visit("/")
  tab.resize(width, 800)
  for target in entry.before { tab.click(target) }

  tab.type(entry.field, entry.text)
  if presses_enter { tab.press("enter") }
  if width < 500 { tab.tap(entry.pressed) } else { tab.click(entry.pressed) }
  (tab.screen(), tab.stored(:local, "street"))
}

test "one click or tap does just what it would after Enter, at any width" {
  set_time_limit(120s)
  (entry, width) = (entries()[each(0..9)], each(320, 1000, 1440))
  expect outcome(entry, width, false) == outcome(entry, width, true)
}

// Enter would change the suggestions and offers, so these are the ones that were showing.
test "a stretch that's pressed is the one that's tried, at the size that was being typed" {
  set_time_limit(120s)
  (field, text, width) =
    each(("Starts at", "165", "7"), ("Starts at", "120", "7"), ("Width", "5", "5"))
  tab = choose_in_example("Jaguar")
  tab.type(field, text)
  tab.click(each("Try stretch 3", css(".elevation .number", text: "3")))
  expect tab.value("Starts at") == "158" and tab.value("Width") == width
}

test "a height that's pressed is the one that a box goes to, whatever was being typed" {
  set_time_limit(120s)
  (field, text, box, start) = each(
    ("Picture's box: Width", "1", "0.5, 1, 0.7, 2.7", "140"),
    ("Picture's box: Top", "3", "0.5, 2, 0.7, 1.2", "140"),
    ("Starts at", "180", "0.5, 2, 0.7, 2.7", "180"),
  )

  tab = with_small_boxes()
  tab.type(field, text)
  tab.click(css(".offer button", showing: "picture"))
  expect box_shown(tab, :picture) == box and tab.value("Starts at") == start
}

fn expect_limits(tab: BrowserTab, field: Str, low: Str, high: Str) {
  enter(tab, field, "x")
  expect tab.has_text(css(".toast"), "“{field}” takes {low} to {high}, in steps of")
  wait(10s)
}

fn expect_both_ends(tab: BrowserTab, field: Str, low: Str, high: Str) {
  expect_limits(tab, field, low, high)
  for end in [low, high] {
    enter(tab, field, end)
    expect tab.value(field) == end and tab.count(css(".toast")) == 0
  }
}

test "each of a lane's fields gives its own limits, and takes both" {
  tab = open_tab("/")
  tab.click(role(:tab, "Lanes"))
  tab.click("Edit Near bus lane")
  expect_both_ends(tab, "From the wall", "0", "50")
  expect_both_ends(tab, "Width", "0.5", "20")
  expect_both_ends(tab, "Speed", "0.5", "130")
  expect_both_ends(tab, "People each way", "1", "100000")
  expect_both_ends(tab, "Eye height", "0.5", "6")
  expect_both_ends(tab, "Head turn", "30", "170")
}

test "each field for how people look and read gives its own limits, and takes both" {
  tab = open_tab("/")
  tab.click(role(:tab, "Wall"))
  expect_both_ends(tab, "Shallowest angle", "5", "80")
  expect_both_ends(tab, "Farthest look", "5", "200")
  expect_both_ends(tab, "Time to notice", "0", "10")
  expect_both_ends(tab, "Words read", "30", "600")
  expect_both_ends(tab, "1 cm letters carry", "0.5", "10")
}

test "the fields for the letters' height and the wall's size give their own limits" {
  tab = open_tab("/")
  expect_limits(tab, "Letter height", "5", "500")
  tab.click(role(:tab, "Wall"))
  expect_limits(tab, "Wall length", "10", "1000")
  expect_limits(tab, "Wall height", "2.5", "20")
}

test "each of an obstacle's fields gives its own limits" {
  tab = open_tab("/")
  tab.click(role(:tab, "Obstacles"))
  tab.click("Tree at 3 m")
  expect_limits(tab, "Starts at", "-250", "500")
  for field in ["Length", "From the wall", "Depth"] { expect_limits(tab, field, "0.1", "50") }

  expect_limits(tab, "Height", "2.61", "30")
  expect_limits(tab, "Open below", "0", "6.99")

  // These are the limits that hold whatever the other field has.
  enter(tab, "Open below", "0")
  expect_both_ends(tab, "Height", "0.1", "30")
  expect_both_ends(tab, "Open below", "0", "29.9")
}

import test_tabs { css, open_blank_tab, open_tab, role }
import ./helpers {
  box_shown, choose_in_example, cursor_places, marking, open_street, press_swap, saved_street,
  with_small_boxes,
}
import ./rules/obstacle { Obstacle }
import ./state/sheets { Sheet }
import ./streets { kiosk, plain_street }
import ./tables { row_of }

with test_tabs

test "a letter height goes to the panel that it was typed for, when a finger picks another" {
  tab = open_street(plain_street())
  tab.type("Letter height", "77")
  tab.tap(css(".panel > rect"))
  tab.focus("Words")
  expect saved_street(tab).wall.panels.values().map(it => Int(it.design.lettering.height))
    == [77, 30]
}

test "a number in any form changes just what it was typed for, whatever a finger touches next" {
  set_time_limit(120s)
  sheet = each(Sheet.all)
  var street = plain_street([kiosk, Obstacle(:car, 4000)])
  tab = open_street(street)
  tab.click(role(:tab, sheet.label))
  match sheet {
    :panel => {
      tab.type("Letter height", "77")
      var sol = copy street.wall.panels[0]
      sol.design.lettering.height = 77
      street.wall.put_panel(0, sol)
    }
    :obstacles => {
      tab.click("Kiosk at 25 m")
      tab.type("Height", "2")
      street.obstacles[0].height = 200
    }
    :lanes => {
      tab.click("Edit Bus lane")
      tab.type("Speed", "18")
      street.lanes[1].speed = 180
    }
    :wall => {
      tab.type("Wall length", "80")
      street.wall.resize(8000, 500)
    }
  }

  tab.tap(css(each(".panel > rect", ".footprint.kind-car .body")))
  tab.focus("Left cursor")
  expect saved_street(tab) == street
}

// `before` is pressed first, to get to the field.
data Entry { before: List<Text>, field: Text, text: Text, pressed: Text }

// Each number sorts a list or rewraps some lines, at one width or another.
fn awkward_entries() -> List<Entry> {
  jaguar: List<Text> = ["Jaguar"]
  tree: List<Text> = [role(:tab, "Obstacles"), "Tree at 3 m"]
  lane: List<Text> = [role(:tab, "Lanes"), "Edit Near bus lane"]
  [
    Entry { before: jaguar, field: "Starts at", text: "165", pressed: "Ofrenda" },
    Entry { before: jaguar, field: "Starts at", text: "165", pressed: "Go back" },
    Entry { before: jaguar, field: "Starts at", text: "165", pressed: css(".overview") },
    Entry { before: jaguar, field: "Width", text: "2", pressed: "Move it here" },
    Entry { before: jaguar, field: "Letter height", text: "90", pressed: marking },
    Entry { before: jaguar, field: "Letter height", text: "90", pressed: css(".boxes label") },
    Entry { before: tree, field: "Starts at", text: "100", pressed: "Kiosk at 52 m" },
    Entry { before: tree, field: "Starts at", text: "100", pressed: "Duplicate" },
    Entry { before: lane, field: "Speed", text: "5", pressed: "Semillas" },
  ]
}

// A phone's width comes with a finger.
fn outcome(entry: Entry, width: Int, presses_enter: Bool) -> (Text, Text?) {
  tab = open_blank_tab(browser: "{presses_enter}")
  if width < 500 { tab.add_touch_screen() }
  tab.visit("/")
  tab.resize(width, 800)
  for target in entry.before { tab.click(target) }

  tab.type(entry.field, entry.text)
  if presses_enter { tab.press("enter") }
  if width < 500 { tab.tap(entry.pressed) } else { tab.click(entry.pressed) }
  (tab.screen(), tab.stored(:local, "street"))
}

test "one click or tap does just what it would after Enter, at any width" {
  set_time_limit(120s)
  (entry, width) = (awkward_entries()[each(0..9)], each(320, 1000, 1440))
  expect outcome(entry, width, false) == outcome(entry, width, true)
}

test "a click that ends an entry still lands on its button" {
  tab = open_street(plain_street())
  tab.type("Starts at", "11")
  tab.click("New panel")
  tab.type("Top", "-1")
  tab.click("Try stretch 1")
  expect cursor_places(tab) == ["12 m", "16 m"]
}

test "a click in the list enters the number that's being typed, and chooses what was clicked" {
  tab = open_tab("/")
  tab.resize(1440, 1000)
  tab.click(role(:tab, "Obstacles"))
  tab.click("Tree at 3 m")
  tab.type("Starts at", "100")
  tab.click("Kiosk at 52 m")
  expect saved_street(tab).obstacles[0].left == 10_000
  expect tab.texts(css(".desk legend")) == ["Kiosk at 52 m"]
}

// Enter would change the suggestions and offers, so these are the ones that were showing.
test "a stretch that's pressed is the one that's tried, at the size that was being typed" {
  set_time_limit(120s)
  (field, text, width) =
    each(("Starts at", "165", "7"), ("Starts at", "120", "7"), ("Width", "5", "5"))
  tab = choose_in_example("Jaguar")
  tab.type(field, text)
  tab.click(each("Try stretch 3", css(".elevation .number", text: "3")))
  expect tab.value("Starts at") == "158" and tab.value("Width") == width
}

test "a height that's pressed is the one that a box goes to, whatever was being typed" {
  set_time_limit(120s)
  (field, text, box, start) = each(
    ("Picture's box: Width", "1", "0.5, 1, 0.7, 2.7", "140"),
    ("Picture's box: Top", "3", "0.5, 2, 0.7, 1.2", "140"),
    ("Starts at", "180", "0.5, 2, 0.7, 2.7", "180"),
  )

  tab = with_small_boxes()
  tab.type(field, text)
  tab.click(css(".offer button", showing: "picture"))
  expect box_shown(tab, :picture) == box and tab.value("Starts at") == start
}

test "a press that slides off Try leaves no place behind for the keyboard" {
  tab = choose_in_example("Jaguar")
  tab.hover("Try stretch 1")
  tab.pointer_down()
  tab.hover(css(".nearby h3"))
  tab.pointer_up()
  expect cursor_places(tab)[0] == "140 m"
  tab.click("Doña Chelo")
  tab.press_in("Try stretch 1", "enter")
  expect cursor_places(tab)[0] == "94 m"
}

test "Move it here can be pressed while a place is typed, and moves nothing onto a door" {
  tab = choose_in_example("Jaguar")
  expect tab.is_disabled("Move it here")
  tab.type("Starts at", "117")
  tab.click("Move it here")
  expect tab.is_visible("A panel here would overlap the door at 116 m.")
  expect tab.is_disabled("Move it here") and tab.is_disabled("Undo")
  tab.click("Go back")
  expect cursor_places(tab) == ["140 m", "147 m"]
}

test "a stretch that's pressed is tried, even if the number leaves no such stretch in the list" {
  tab = choose_in_example("Jaguar")
  tab.type("Starts at", "181")
  tab.click("Try stretch 3")
  expect cursor_places(tab) == ["158 m", "165 m"]
}

test "a height that's pressed is taken, even if the number leaves none to offer" {
  tab = with_small_boxes()
  tab.type("Letter height", "55")
  tab.click(css(".offer button", showing: "words"))
  expect box_shown(tab, :words) == "3.15, 3.85, 1.3, 2.8"
}

// At 1024 pixels, the verdicts above the list take fewer lines for 165 m than for 140 m.
test "a click on Swap isn't lost to a field that it leaves" {
  set_time_limit(120s)
  tab = choose_in_example("Jaguar", width: each(390, 768, 1024, 1440))
  tab.type("Starts at", "165")
  press_swap(tab, "Ofrenda")
  expect cursor_places(tab) == ["192 m", "199 m"]
}

test "a click on a panel's name isn't lost to a field that it leaves" {
  set_time_limit(120s)
  tab = choose_in_example("Jaguar", width: each(1000, 1024))
  tab.type("Starts at", "165")
  tab.click("Ofrenda")
  expect tab.value("Name") == "Ofrenda" and row_of(tab, "Jaguar").starts_with("140 m,")
}

test "a number that's still being typed is entered before the swap, and not after it" {
  tab = choose_in_example("Jaguar")
  tab.type("Letter height", "45")
  press_swap(tab, "Ofrenda")
  expect saved_street(tab).wall.panels[3].design.lettering.height == 45
  tab.type("Width", "5")
  press_swap(tab, "Ofrenda")
  tab.click("Words")
  expect tab.value("Width") == "7" and cursor_places(tab) == ["140 m", "147 m"]
  tab.click("Undo")
  tab.click("Undo")
  expect tab.value("Letter height") == "45" and cursor_places(tab) == ["140 m", "147 m"]
}

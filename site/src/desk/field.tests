import json
import test_tabs { BrowserTab, role }
import ../helpers { choose_in_example, clear, figures, open_as_file, open_street, saved_street }
import ../rules/obstacle { Obstacle }
import ../rules/street { Street }
import ../state/sheets { Sheet }
import ../streets { kiosk, plain_street }

with test_tabs

table typed_in(sheet: Sheet) -> List<Text> {
  :panel     => ["Letter height", "Starts at", "Name", "Words"]
  :obstacles => ["Starts at", "Height"]
  :lanes     => ["Speed", "Name"]
  :wall      => ["Wall length", "Door width", "Street"]
}

fn open_form(sheet: Sheet) -> BrowserTab {
  tab = open_street(plain_street([kiosk, Obstacle(:car, 4000)]))
  tab.click(role(:tab, sheet.label))
  if sheet == :obstacles { tab.click("Kiosk at 25 m") }
  if sheet == :lanes { tab.click("Edit Sidewalk") }
  tab
}

// A browser can undo a deletion in a field even after the page has put other text there.
fn clear_fields(tab: BrowserTab, sheet: Sheet) {
  for field in typed_in(sheet) { clear(tab, field) }

  tab.press("tab")
}

fn all_work(tab: BrowserTab, sheet: Sheet) -> (List<Text>, Text?, Text?) {
  fields = typed_in(sheet).map(field => tab.value(field))
  (fields, tab.stored(:local, "street"), tab.stored(:local, "draft"))
}

fn expect_no_typing_to_undo(tab: BrowserTab, sheet: Sheet) {
  before = all_work(tab, sheet)
  for key in ["ctrl+shift+z", "ctrl+z"] {
    for field in typed_in(sheet) {
      tab.press_in(field, key)
      expect all_work(tab, sheet) == before
    }
  }
}

test "what was typed for one panel, obstacle or lane can't be undone or redone on another" {
  set_time_limit(120s)
  (sheet, other) = each(
    (Sheet.panel, "Luna"),
    (Sheet.panel, "New panel"),
    (Sheet.panel, "Remove panel"),
    (Sheet.obstacles, "Car at 40 m"),
    (Sheet.obstacles, "Duplicate"),
    (Sheet.lanes, "Edit Bus lane"),
  )

  tab = open_form(sheet)
  clear_fields(tab, sheet)
  tab.press_in(typed_in(sheet).reversed()[0], "ctrl+z")
  tab.click(other)
  expect_no_typing_to_undo(tab, sheet)
}

// The same ids and places in each list, with the same text in each field, but other things.
fn look_alike(take street: Street) -> Street {
  var first = copy street.wall.panels[0]
  first.design.picture = :maize
  street.wall.put_panel(0, first)
  street.obstacles[0].kind = :truck
  street.lanes[0].mode = :bike
  street
}

type Arrival = opened | undone | redone | from_another_tab

test "what was typed in one street can't be undone or redone on another, however it's opened" {
  set_time_limit(120s)
  (sheet, arrival) = (each(Sheet.all), each(Arrival.all))
  tab = open_form(sheet)
  if arrival is :undone | :redone { open_as_file(tab, look_alike(saved_street(tab))) }
  if arrival == :redone { tab.click("Undo") }

  // A change of text would leave nothing to redo.
  if arrival == :redone { clear(tab, typed_in(sheet)[0]) } else { clear_fields(tab, sheet) }
  match arrival {
    :opened => open_as_file(tab, look_alike(saved_street(tab)))
    :undone => while tab.is_enabled("Undo") { tab.click("Undo") }
    :redone => tab.click("Redo")
    :from_another_tab => tab.store(:local, "street", json.encode(look_alike(saved_street(tab))))
  }

  expect_no_typing_to_undo(tab, sheet)
}

test "what was typed for a design that another tab has added can't be undone on the next" {
  tab = open_form(:panel)
  tab.click("New panel")
  clear_fields(tab, :panel)
  tab.store(:local, "draft", "\{}")
  expect_no_typing_to_undo(tab, :panel)
}

test "a field keeps the focus through another tab's change, and takes it from nothing else" {
  tab = open_form(:panel)
  tab.focus("Words")
  tab.store(:local, "street", json.encode(plain_street()))
  tab.press("!")
  expect saved_street(tab).wall.panels[0].design.lettering.words == "Viva la vida!"
  tab.press_in("Picture", "ctrl+z")
  expect tab.value("Words") == "Viva la vida" and tab.is_focused("Picture")
}

test "Ctrl+Z doesn't write what was cleared from one panel on the next" {
  set_time_limit(120s)
  (cleared, undone_in) = each(("Words", "Words"), ("Words", "Letter height"), ("Name", "Name"))
  tab = choose_in_example("Jaguar")
  clear(tab, cleared)
  tab.click("Ofrenda")
  tab.click(undone_in)
  tab.press("ctrl+z")
  for _ in 0..2 {
    expect tab.value("Words") == "Viven en la memoria" and tab.value("Name") == "Ofrenda"
    expect figures(tab)[1] == "100%"
    tab.reload()
    tab.click("Ofrenda")
  }
}

test "Ctrl+Z brings back words that have just been cleared, and they can be cleared again" {
  tab = choose_in_example("Jaguar")
  clear(tab, "Words")
  tab.press("ctrl+z")
  expect saved_street(tab).wall.panels[3].design.lettering.words == "Aquí seguimos"
  tab.press("ctrl+shift+z")
  expect saved_street(tab).wall.panels[3].design.lettering.words == ""
}

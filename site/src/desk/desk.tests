import json
import test_tabs { BrowserTab, role }
import ../helpers { clear, open_as_file, open_street, saved_street }
import ../rules/obstacle { Obstacle }
import ../rules/street { Street }
import ../streets { kiosk, plain_street }

with test_tabs

table typed_in(sheet: Sheet) -> List<Text> {
  :panel     => ["Letter height", "Starts at", "Name", "Words"]
  :obstacles => ["Starts at", "Height"]
  :lanes     => ["Speed", "Name"]
  :wall      => ["Wall length", "Door width", "Street"]
}

fn open_form(sheet: Sheet) -> BrowserTab {
  tab = open_street(plain_street([kiosk, Obstacle(:car, 4000)]))
  tab.click(role(:tab, sheet.label))
  if sheet == :obstacles { tab.click("Kiosk at 25 m") }
  if sheet == :lanes { tab.click("Edit Sidewalk") }
  tab
}

// A browser can undo a deletion in a field even after the page has put other text there.
fn clear_fields(tab: BrowserTab, sheet: Sheet) {
  for field in typed_in(sheet) { clear(tab, field) }

  tab.press("tab")
}

fn all_work(tab: BrowserTab, sheet: Sheet) -> (List<Text>, Text?, Text?) {
  fields = typed_in(sheet).map(field => tab.value(field))
  (fields, tab.stored(:local, "street"), tab.stored(:local, "draft"))
}

fn expect_no_typing_to_undo(tab: BrowserTab, sheet: Sheet) {
  before = all_work(tab, sheet)
  for key in ["ctrl+shift+z", "ctrl+z"] {
    for field in typed_in(sheet) {
      tab.press_in(field, key)
      expect all_work(tab, sheet) == before
    }
  }
}

test "what was typed for one panel, obstacle or lane can't be undone or redone on another" {
  set_time_limit(120s)
  (sheet, other) = each(
    (Sheet.panel, "Luna"),
    (Sheet.panel, "New panel"),
    (Sheet.panel, "Remove panel"),
    (Sheet.obstacles, "Car at 40 m"),
    (Sheet.obstacles, "Duplicate"),
    (Sheet.lanes, "Edit Bus lane"),
  )

  tab = open_form(sheet)
  clear_fields(tab, sheet)
  tab.press_in(typed_in(sheet).reversed()[0], "ctrl+z")
  tab.click(other)
  expect_no_typing_to_undo(tab, sheet)
}

// The same ids and places in each list, with the same text in each field, but other things.
fn look_alike(take street: Street) -> Street {
  var first = copy street.wall.panels[0]
  first.design.picture = :maize
  street.wall.put_panel(0, first)
  street.obstacles[0].kind = :truck
  street.lanes[0].mode = :bike
  street
}

type Arrival = opened | undone | redone | from_another_tab

test "nor can it on another street, however that comes to be shown" {
  set_time_limit(120s)
  (sheet, arrival) = (each(Sheet.all), each(Arrival.all))
  tab = open_form(sheet)
  if arrival is :undone | :redone { open_as_file(tab, look_alike(saved_street(tab))) }
  if arrival == :redone { tab.click("Undo") }

  // A change of text would leave nothing to redo.
  if arrival == :redone { clear(tab, typed_in(sheet)[0]) } else { clear_fields(tab, sheet) }
  match arrival {
    :opened => open_as_file(tab, look_alike(saved_street(tab)))
    :undone => while tab.is_enabled("Undo") { tab.click("Undo") }
    :redone => tab.click("Redo")
    :from_another_tab => tab.store(:local, "street", json.encode(look_alike(saved_street(tab))))
  }

  expect_no_typing_to_undo(tab, sheet)
}

test "nor can it on the next new design, once another tab has added this one" {
  tab = open_form(:panel)
  tab.click("New panel")
  clear_fields(tab, :panel)
  tab.store(:local, "draft", "\{}")
  expect_no_typing_to_undo(tab, :panel)
}

test "a field keeps the focus through another tab's change, and takes it from nothing else" {
  tab = open_form(:panel)
  tab.focus("Words")
  tab.store(:local, "street", json.encode(plain_street()))
  tab.press("!")
  expect saved_street(tab).wall.panels[0].design.lettering.words == "Viva la vida!"
  tab.press_in("Picture", "ctrl+z")
  expect tab.value("Words") == "Viva la vida" and tab.is_focused("Picture")
}

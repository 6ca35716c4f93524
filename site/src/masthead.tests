import json
import test_tabs { css, open_tab, role }
import ./helpers { Source, choose_in_example, cursor_places, downloaded_text, figures, fill_storage, open_file, open_street, saved_panels, saved_street, switch_street }
import ./streets { kiosk, plain_street }

with test_tabs

test "a street that's downloaded can be opened in another browser" {
  tab = open_street(plain_street([kiosk]))
  other = open_tab("/", browser: "another")
  open_file(other, downloaded_text(tab))
  expect saved_street(other) == plain_street([kiosk])
  expect cursor_places(other) == ["30 m", "34 m"] and figures(other) == ["3.1 s", "40%"]
}

test "a file that breaks the wall's rules is refused" {
  tab = open_street(plain_street())
  overlapping = json.encode(plain_street()).replace(`"right":1200`, `"right":3001`)
  open_file(tab, overlapping)
  expect tab.is_visible("That file isn't a street that this page can read.")
  expect saved_street(tab) == plain_street()
}

test "starting on a bare wall can be undone" {
  tab = open_street(plain_street([kiosk]))
  switch_street(tab, :bare)
  expect tab.is_visible("There are no panels yet. Put the cursors on a stretch and add one.")
  expect tab.is_enabled("Add it to the wall")
  tab.click("Undo")
  expect saved_street(tab) == plain_street([kiosk])
}

test "a look at the example doesn't cost the painters their street, even after a reload" {
  tab = open_street(plain_street([kiosk]))
  switch_street(tab, :example)
  tab.reload()
  tab.click("New street")
  tab.click("Calle Uno, with 2 panels and 1 obstacle")
  expect saved_street(tab) == plain_street([kiosk])
}

test "however a street is replaced, and whatever replaces that, it can be had back in a new tab" {
  set_time_limit(120s)
  tab = open_street(plain_street([kiosk]))
  switch_street(tab, each(Source.bare, Source.example, Source.file))
  switch_street(tab, each(Source.bare, Source.example, Source.file))
  tab.close()
  later = open_tab("/")
  later.click("New street")
  later.click("Calle Uno, with 2 panels and 1 obstacle")
  expect saved_street(later) == plain_street([kiosk])
}

test "with storage full, a saved street isn't replaced until there's room to keep it" {
  set_time_limit(120s)
  replacement = each(Source.bare, Source.file)
  tab = choose_in_example("Jaguar")
  tab.type("Name", "Tigre")
  fill_storage(tab, 100)
  switch_street(tab, replacement)
  expect tab.value("Name") == "Tigre" and not tab.has_text(css("body"), "Opened")
  expect tab.has_text(css("body"), "storage is full") and tab.has_text(css("body"), "“Download”")
  tab.reload()
  expect saved_panels(tab).has("Tigre 14000")

  tab.store(:local, "filler", none)
  switch_street(tab, replacement)
  expect tab.has_text(css("body"), "Opened") and not saved_panels(tab).has("Tigre 14000")
  tab.reload()
  tab.click("New street")
  tab.click("Calzada de los Fresnos, with 6 panels and 22 obstacles")
  expect saved_panels(tab).has("Tigre 14000")
}

test "a replaced street's long name fits a phone's menu" {
  tab = open_street(Street {
    ..plain_street(),
    name: "Calzada de los Fresnos, esquina con Insurgentes",
  })

  switch_street(tab, :bare)
  tab.resize(360, 740)
  tab.click("New street")
  expect not tab.overflows_horizontally(role(:menu))
}

test "saved text that can't be read is owned up to" {
  tab = open_tab("/")
  tab.store(:local, "street", "[1, 2")
  tab.reload()
  expect tab.is_visible(
    "The street that was saved in this browser couldn't be read, so this is the example."
  )
}

test "the help opens and closes" {
  tab = open_tab("/")
  tab.click("How it works")
  expect tab.is_visible("What the figures mean")
  tab.press("escape")
  expect tab.count(role(:dialog)) == 0
}

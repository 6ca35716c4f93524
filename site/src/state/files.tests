import test_tabs { BrowserTab, css, open_tab, role }
import ../helpers {
  Source, all_stored, choose_in_example, cursor_places, downloaded_text, figures, fill_storage,
  open_as_file, open_file, open_street, saved_panels, saved_street, switch_street,
}
import ../streets { kiosk, plain_street }

with test_tabs

const refusal = "This browser's storage is full, so your street couldn't be kept, and hasn't been replaced. “Download” makes a copy of it."

fn shown_street(tab: BrowserTab) -> Street { json.decode<Street>(downloaded_text(tab)) }

fn menu(tab: BrowserTab) -> List<Text> {
  tab.click("New street")
  items = tab.texts(role(:menuitem))
  tab.press("escape")
  items
}

test "a street that's downloaded can be opened in another browser" {
  tab = open_street(plain_street([kiosk]))
  other = open_tab("/", browser: "another")
  open_file(other, downloaded_text(tab))
  expect saved_street(other) == plain_street([kiosk])
  expect cursor_places(other) == ["30 m", "34 m"] and figures(other) == ["3.1 s", "40%"]
}

test "a file that breaks the wall's rules is refused" {
  tab = open_street(plain_street())
  overlapping = json.encode(plain_street()).replace(`"right":1200`, `"right":3001`)
  open_file(tab, overlapping)
  expect tab.is_visible("That file isn't a street that this page can read.")
  expect saved_street(tab) == plain_street()
}

test "starting on a bare wall can be undone" {
  tab = open_street(plain_street([kiosk]))
  switch_street(tab, :bare)
  expect tab.is_visible("There are no panels yet. Put the cursors on a stretch and add one.")
  expect tab.is_enabled("Add it to the wall")
  tab.click("Undo")
  expect saved_street(tab) == plain_street([kiosk])
}

test "a look at the example doesn't cost the painters their street, even after a reload" {
  tab = open_street(plain_street([kiosk]))
  switch_street(tab, :example)
  tab.reload()
  tab.click("New street")
  tab.click("Calle Uno, with 2 panels and 1 obstacle")
  expect saved_street(tab) == plain_street([kiosk])
}

test "however a street is replaced, and whatever replaces that, it can be had back in a new tab" {
  set_time_limit(120s)
  tab = open_street(plain_street([kiosk]))
  switch_street(tab, each(Source.bare, Source.example, Source.file))
  switch_street(tab, each(Source.bare, Source.example, Source.file))
  tab.close()
  later = open_tab("/")
  later.click("New street")
  later.click("Calle Uno, with 2 panels and 1 obstacle")
  expect saved_street(later) == plain_street([kiosk])
}

test "with storage full, a saved street isn't replaced until there's room to keep it" {
  set_time_limit(120s)
  replacement = each(Source.bare, Source.file)
  tab = choose_in_example("Jaguar")
  tab.type("Name", "Tigre")
  fill_storage(tab, 100)
  switch_street(tab, replacement)
  expect tab.value("Name") == "Tigre" and not tab.has_text(css("body"), "Opened")
  expect tab.has_text(css("body"), "storage is full") and tab.has_text(css("body"), "“Download”")
  tab.reload()
  expect saved_panels(tab).has("Tigre 14000")

  tab.store(:local, "filler", none)
  switch_street(tab, replacement)
  expect tab.has_text(css("body"), "Opened") and not saved_panels(tab).has("Tigre 14000")
  tab.reload()
  tab.click("New street")
  tab.click("Calzada de los Fresnos, with 6 panels and 22 obstacles")
  expect saved_panels(tab).has("Tigre 14000")
}

// The street takes about 1,000 characters, and the example 4,000. A long name only fits in storage
// if there's some room.
test "however little room there is, a street is either still saved or not replaced" {
  set_time_limit(120s)
  (source, free) = (each(Source.all), each(0, 600, 2000))
  tab = open_street(Street { ..plain_street(), name: "Calle Cero" })
  open_as_file(tab, plain_street([kiosk]))
  fill_storage(tab, free)
  tab.paste("Words", "Viva ".repeat(40))
  (street, stored, offered) = (shown_street(tab), all_stored(tab), menu(tab))
  expect (saved_street(tab) == street) == (free > 0)

  switch_street(tab, source)
  expect tab.is_visible(refusal) == (free < 1000)
  if free < 1000 {
    expect shown_street(tab) == street and menu(tab) == offered and all_stored(tab) == stored
  } else {
    expect shown_street(tab) != street
    tab.reload()
    tab.click("New street")
    tab.click("Calle Uno, with 2 panels and 1 obstacle")
    expect shown_street(tab) == street
  }
}

test "with storage full, the example and the bare wall can be replaced until they're touched" {
  tab = open_tab("/")
  fill_storage(tab, 0)
  switch_street(tab, :bare)
  expect shown_street(tab) == example.bare_street()
  switch_street(tab, :file)
  expect shown_street(tab).name == "Calle Dos" and tab.stored(:local, "street") is none
  switch_street(tab, :example)
  expect shown_street(tab).name == "Calle Dos" and tab.is_visible(refusal)
}

test "a browser that allows no storage replaces any street, and has it in the menu" {
  tab = open_tab("/")
  tab.set_storage_full(true)
  tab.type("Name", "Tigre")
  street = shown_street(tab)
  switch_street(tab, :bare)
  expect shown_street(tab) == example.bare_street()
  switch_street(tab, :kept)
  expect shown_street(tab) == street
}

test "a tab that's behind puts nothing in the menu" {
  tab = open_street(plain_street())
  tab.store(:local, "street", json.encode(plain_street([kiosk])), is_heard: false)
  stored = all_stored(tab)
  switch_street(tab, :bare)
  expect all_stored(tab) == stored and shown_street(tab) == plain_street([kiosk])
}

test "a file of a million bytes opens, and one of a byte more is refused" {
  set_time_limit(120s)
  tab = choose_in_example("Jaguar")
  tab.type("Name", "Tigre")
  text = downloaded_text(tab)
  tab.click("Undo")
  open_file(tab, text + " ".repeat(1_000_001 - text.size))
  expect tab.is_visible("That file isn't a street that this page can read.")
  expect saved_street(tab).wall.panels[3].design.name == "Jaguar"
  open_file(tab, text + " ".repeat(1_000_000 - text.size))
  expect saved_street(tab).wall.panels[3].design.name == "Tigre"
}

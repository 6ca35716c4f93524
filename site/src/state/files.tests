import test_tabs { BrowserTab, open_tab, role }
import ../helpers { Source, all_stored, choose_in_example, downloaded_text, fill_storage, open_as_file, open_file, open_street, saved_street, switch_street }
import ../streets { kiosk, plain_street }

with test_tabs

const refusal = "This browser's storage is full, so your street couldn't be kept, and hasn't been replaced. “Download” makes a copy of it."

fn shown_street(tab: BrowserTab) -> Street { json.decode<Street>(downloaded_text(tab)) }

fn menu(tab: BrowserTab) -> List<Text> {
  tab.click("New street")
  items = tab.texts(role(:menuitem))
  tab.press("escape")
  items
}

// The street takes about 1,000 characters, and the example 4,000. A long name only fits in storage
// if there's some room.
test "however little room there is, a street is either still saved or not replaced" {
  set_time_limit(120s)
  (source, free) = (each(Source.all), each(0, 600, 2000))
  tab = open_street(Street { ..plain_street(), name: "Calle Cero" })
  open_as_file(tab, plain_street([kiosk]))
  fill_storage(tab, free)
  tab.paste("Words", "Viva ".repeat(40))
  (street, stored, offered) = (shown_street(tab), all_stored(tab), menu(tab))
  expect (saved_street(tab) == street) == (free > 0)

  switch_street(tab, source)
  expect tab.is_visible(refusal) == (free < 1000)
  if free < 1000 {
    expect shown_street(tab) == street and menu(tab) == offered and all_stored(tab) == stored
  } else {
    expect shown_street(tab) != street
    tab.reload()
    tab.click("New street")
    tab.click("Calle Uno, with 2 panels and 1 obstacle")
    expect shown_street(tab) == street
  }
}

test "with storage full, the example and the bare wall can be replaced until they're touched" {
  tab = open_tab("/")
  fill_storage(tab, 0)
  switch_street(tab, :bare)
  expect shown_street(tab) == example.bare_street()
  switch_street(tab, :file)
  expect shown_street(tab).name == "Calle Dos" and tab.stored(:local, "street") is none
  switch_street(tab, :example)
  expect shown_street(tab).name == "Calle Dos" and tab.is_visible(refusal)
}

test "a browser that allows no storage replaces any street, and has it in the menu" {
  tab = open_tab("/")
  tab.set_storage_full(true)
  tab.type("Name", "Tigre")
  street = shown_street(tab)
  switch_street(tab, :bare)
  expect shown_street(tab) == example.bare_street()
  switch_street(tab, :kept)
  expect shown_street(tab) == street
}

test "a tab that's behind puts nothing in the menu" {
  tab = open_street(plain_street())
  tab.store(:local, "street", json.encode(plain_street([kiosk])), is_heard: false)
  stored = all_stored(tab)
  switch_street(tab, :bare)
  expect all_stored(tab) == stored and shown_street(tab) == plain_street([kiosk])
}

test "a file of a million bytes opens, and one of a byte more is refused" {
  set_time_limit(120s)
  tab = choose_in_example("Jaguar")
  tab.type("Name", "Tigre")
  text = downloaded_text(tab)
  tab.click("Undo")
  open_file(tab, text + " ".repeat(1_000_001 - text.size))
  expect tab.is_visible("That file isn't a street that this page can read.")
  expect saved_street(tab).wall.panels[3].design.name == "Jaguar"
  open_file(tab, text + " ".repeat(1_000_000 - text.size))
  expect saved_street(tab).wall.panels[3].design.name == "Tigre"
}

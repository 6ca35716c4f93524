import json
import test_tabs { BrowserTab }
import ../helpers { kiosk, open_street, plain_street, saved_street }

with test_tabs

// A tab that's frozen, or waiting behind the Back button, isn't told of what the others save.
fn save_unheard(tab: BrowserTab, street: Street) {
  tab.store(:local, "street", json.encode(street), is_heard: false)
}

test "a tab that slept through another's work doesn't save over it" {
  tab = open_street(plain_street())
  save_unheard(tab, plain_street([kiosk]))
  tab.type("Picture", "Jaguar")
  expect saved_street(tab).obstacles == [kiosk]
}

import test_tabs { open_tab, role }
import ./helpers { open_street, switch_street }
import ./streets { plain_street }

with test_tabs

test "a replaced street's long name fits a phone's menu" {
  tab = open_street(Street {
    ..plain_street(),
    name: "Calzada de los Fresnos, esquina con Insurgentes",
  })

  switch_street(tab, :bare)
  tab.resize(360, 740)
  tab.click("New street")
  expect not tab.overflows_horizontally(role(:menu))
}

test "saved text that can't be read is owned up to" {
  tab = open_tab("/")
  tab.store(:local, "street", "[1, 2")
  tab.reload()
  expect tab.is_visible(
    "The street that was saved in this browser couldn't be read, so this is the example."
  )
}

test "the help opens and closes" {
  tab = open_tab("/")
  tab.click("How it works")
  expect tab.is_visible("What the figures mean")
  tab.press("escape")
  expect tab.count(role(:dialog)) == 0
}

import test_tabs { css }
import ../helpers { open_street, plain_street, saved_street }

with test_tabs

test "a letter height goes to the panel that it was typed for, when a finger picks another" {
  tab = open_street(plain_street())
  tab.type("Letter height", "77")
  tab.tap(css(".panel > rect"))
  tab.focus("Words")
  expect saved_street(tab).wall.panels.values().map(it => Int(it.design.lettering.height))
    == [77, 30]
}

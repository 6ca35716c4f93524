import test_tabs { css, role }
import ../helpers { kiosk, open_street, plain_street, saved_street }
import ../rules/obstacle { Obstacle }
import ../state/sheets { Sheet }

with test_tabs

test "a letter height goes to the panel that it was typed for, when a finger picks another" {
  tab = open_street(plain_street())
  tab.type("Letter height", "77")
  tab.tap(css(".panel > rect"))
  tab.focus("Words")
  expect saved_street(tab).wall.panels.values().map(it => Int(it.design.lettering.height))
    == [77, 30]
}

test "a number in any form changes just what it was typed for, whatever a finger touches next" {
  set_time_limit(120s)
  sheet = each(Sheet.all)
  var street = plain_street([kiosk, Obstacle(:car, 4000)])
  tab = open_street(street)
  tab.click(role(:tab, sheet.label))
  match sheet {
    :panel => {
      tab.type("Letter height", "77")
      var sol = copy street.wall.panels[0]
      sol.design.lettering.height = 77
      street.wall.put_panel(0, sol)
    }
    :obstacles => {
      tab.click("Kiosk at 25 m")
      tab.type("Height", "2")
      street.obstacles[0].height = 200
    }
    :lanes => {
      tab.click("Edit Bus lane")
      tab.type("Speed", "18")
      street.lanes[1].speed = 180
    }
    :wall => {
      tab.type("Wall length", "80")
      street.wall.resize(8000, 500)
    }
  }

  tab.tap(css(each(".panel > rect", ".footprint.kind-car .body")))
  tab.focus("Left cursor")
  expect saved_street(tab) == street
}

import test_tabs { css, open_tab, role }

with test_tabs

test "every form fits a phone, where the wall opens closer in" {
  tab = open_tab("/")
  tab.resize(360, 740)
  expect tab.bounding_box(css(".tried > rect")).width > 100.0
  for sheet in ["Panel", "Obstacles", "Lanes", "Wall"] {
    tab.click(role(:tab, sheet))
    expect not tab.overflows_horizontally(css("html"))
  }
}

test "nothing breaks under random clicks and typing" {
  set_time_limit(120s)
  tab = open_tab("/")
  tab.run_random_steps(120)
}

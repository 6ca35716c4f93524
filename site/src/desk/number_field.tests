import test_tabs { BrowserTab, css, open_tab, role, wait }
import ../helpers { enter, open_street }
import ../streets { plain_street }

with test_tabs

test "an entry that makes no sense is explained, and changes nothing" {
  tab = open_street(plain_street())
  for text in ["", "wide", "0.4", "30.01", "2.555"] {
    enter(tab, "Width", text)
    expect tab.is_visible("“Width” takes 0.5 to 30, in steps of 0.01.")
      and tab.value("Width") == "4"
    wait(10s)
    expect tab.count(css(".toast")) == 0
  }
}

fn expect_limits(tab: BrowserTab, field: Str, low: Str, high: Str) {
  enter(tab, field, "x")
  expect tab.has_text(css(".toast"), "“{field}” takes {low} to {high}, in steps of")
  wait(10s)
}

fn expect_both_ends(tab: BrowserTab, field: Str, low: Str, high: Str) {
  expect_limits(tab, field, low, high)
  for end in [low, high] {
    enter(tab, field, end)
    expect tab.value(field) == end and tab.count(css(".toast")) == 0
  }
}

test "each of a lane's fields gives its own limits, and takes both" {
  tab = open_tab("/")
  tab.click(role(:tab, "Lanes"))
  tab.click("Edit Near bus lane")
  expect_both_ends(tab, "From the wall", "0", "50")
  expect_both_ends(tab, "Width", "0.5", "20")
  expect_both_ends(tab, "Speed", "0.5", "130")
  expect_both_ends(tab, "People each way", "1", "100000")
  expect_both_ends(tab, "Eye height", "0.5", "6")
  expect_both_ends(tab, "Head turn", "30", "170")
}

test "each field for how people look and read gives its own limits, and takes both" {
  tab = open_tab("/")
  tab.click(role(:tab, "Wall"))
  expect_both_ends(tab, "Shallowest angle", "5", "80")
  expect_both_ends(tab, "Farthest look", "5", "200")
  expect_both_ends(tab, "Time to notice", "0", "10")
  expect_both_ends(tab, "Words read", "30", "600")
  expect_both_ends(tab, "1 cm letters carry", "0.5", "10")
}

test "the fields for the letters' height and the wall's size give their own limits" {
  tab = open_tab("/")
  expect_limits(tab, "Letter height", "5", "500")
  tab.click(role(:tab, "Wall"))
  expect_limits(tab, "Wall length", "10", "1000")
  expect_limits(tab, "Wall height", "2.5", "20")
}

test "each of an obstacle's fields gives its own limits" {
  tab = open_tab("/")
  tab.click(role(:tab, "Obstacles"))
  tab.click("Tree at 3 m")
  expect_limits(tab, "Starts at", "-250", "500")
  for field in ["Length", "From the wall", "Depth"] { expect_limits(tab, field, "0.1", "50") }

  expect_limits(tab, "Height", "2.61", "30")
  expect_limits(tab, "Open below", "0", "6.99")

  // These are the limits that hold whatever the other field has.
  enter(tab, "Open below", "0")
  expect_both_ends(tab, "Height", "0.1", "30")
  expect_both_ends(tab, "Open below", "0", "29.9")
}

import test_tabs { BrowserTab, css, open_tab }
import ../helpers {
  box_shown, choose_in_example, downloaded_text, enter, enter_box, figures, mark_in_example,
  marking, open_file, open_street, suggested_starts, with_small_boxes,
}
import ../rules/obstacle { Obstacle }
import ../streets { plain_street }
import ../tables { row_of }

with test_tabs

const overlap_warning = "The words overlap the picture."

test "marking is off at first, and starts the boxes where the picture and words are" {
  tab = choose_in_example("Jaguar")
  expect not tab.is_checked(marking) and tab.count(css(".boxes fieldset")) == 0
  tab.click(marking)
  expect box_shown(tab, :picture) == "0, 3.15, 0.7, 4.5"
  expect box_shown(tab, :words) == "3.15, 3.85, 0.7, 4.5"
  tab.click("New panel")
  expect not tab.is_checked(marking)
}

test "a box slides in and shrinks with its panel, and returns once there's room" {
  tab = with_small_boxes()
  enter(tab, "Width", "5")
  expect box_shown(tab, :words) == "1.15, 3.85, 2, 3.5" and tab.is_visible(overlap_warning)
  enter(tab, "Width", "3")
  expect box_shown(tab, :words) == "0, 3, 2, 3.5"
  tab.click("Move it here")
  enter(tab, "Width", "7")
  expect box_shown(tab, :words) == "3.15, 3.85, 2, 3.5" and not tab.is_visible(overlap_warning)
}

test "a box that's edited while it's squeezed stays there, and the other still returns" {
  tab = with_small_boxes()
  enter(tab, "Width", "2")
  enter(tab, "Words' box: Top", "3")
  enter(tab, "Width", "7")
  enter(tab, "Starts at", "160")
  expect box_shown(tab, :words) == "0, 2, 2, 3" and box_shown(tab, :picture) == "0.5, 2, 2.5, 4.5"
}

test "a box can't be typed out of its panel" {
  tab = with_small_boxes()
  for (field, text, limits) in [
    ("From left", "7", "0 to 6.99"),
    ("Width", "3.86", "0.01 to 3.85"),
    ("Bottom", "0.69", "0.7 to 3.49"),
    ("Top", "4.51", "2.01 to 4.5"),
  ] {
    enter(tab, "Words' box: {field}", text)
    expect tab.is_visible("“{field}” takes {limits}, in steps of 0.01.")
    expect box_shown(tab, :words) == "3.15, 3.85, 2, 3.5"
  }

  enter(tab, "Words' box: From left", "5")
  expect box_shown(tab, :words) == "5, 2, 2, 3.5"
}

test "a box that holds nothing is kept, but isn't shown or warned of" {
  tab = with_small_boxes()
  enter_box(tab, :words, "0, 7, 2, 3.5")
  expect tab.is_visible(overlap_warning)
  tab.type("Picture", "Lettering only")
  expect tab.texts(css(".boxes legend")) == ["Words' box"] and not tab.is_visible(overlap_warning)
  tab.type("Picture", "Sun")
  tab.type("Words", "")
  expect tab.texts(css(".boxes legend")) == ["Picture's box"]
  tab.type("Words", "Sol")
  expect box_shown(tab, :picture) == "0.5, 2, 2.5, 4.5" and box_shown(tab, :words) == "0, 7, 2, 3.5"
}

test "marking and each edit of a box are undone one at a time" {
  tab = mark_in_example("Jaguar")
  enter(tab, "Words' box: Top", "3")
  tab.click("Undo")
  expect box_shown(tab, :words) == "3.15, 3.85, 0.7, 4.5"
  tab.click("Undo")
  expect not tab.is_checked(marking) and tab.is_disabled("Undo")
}

test "the boxes outlast being switched off, a reload and a download" {
  tab = with_small_boxes()
  tab.click(marking)
  tab.reload()
  tab.click("Jaguar")
  expect figures(tab) == ["0.9 s", "25%"]
  expect row_of(tab, "Jaguar") == "140 m, 7 m wide, 0.9 s, –, 25%, Chosen"
  tab.click(marking)
  other = open_tab("/", browser: "another")
  open_file(other, downloaded_text(tab))
  other.click("Jaguar")
  for shown in [tab, other] {
    expect box_shown(shown, :picture) == "0.5, 2, 2.5, 4.5"
    expect box_shown(shown, :words) == "3.15, 3.85, 2, 3.5"
    expect figures(shown) == ["0.9 s", "62%", "2.8 s"]
  }
}

// The page wrote this before it had boxes.
const old_street = `{"name":"Vieja","wall":{"length":6000,"height":500,"doors":[],"panels":[[0,{"patch":{"left":3000,"right":3400,"bottom":100,"top":300},"design":{"name":"Sol","picture":"sun","lettering":{"words":"Viva","height":30}}}]]},"lanes":[],"obstacles":[],"eyesight":{"slant":15,"range":5000},"reader":{"pace":180,"notice":10,"legibility":300}}`

test "a street that was saved before there were boxes opens with no panel marked" {
  tab = open_tab("/")
  tab.store(:local, "street", old_street)
  tab.reload()
  expect tab.value("Name") == "Sol" and not tab.is_checked(marking)
}

fn offers(tab: BrowserTab) -> List<Text> { tab.texts(css(".offer button")) }

const picture_offer = "Move the picture down to 0.7 m: seen for 6.6 s"
const words_offer = "Move the words down to 1.3 m: read by 67%"

test "each box offers its best height, which does as it says and is undone by itself" {
  tab = with_small_boxes()
  expect offers(tab) == [picture_offer, words_offer] and figures(tab) == ["0.9 s", "62%", "2.8 s"]
  tab.click(words_offer)
  tab.click(picture_offer)
  expect offers(tab) == [] and figures(tab) == ["0.9 s", "67%", "6.6 s"]
  expect box_shown(tab, :picture) == "0.5, 2, 0.7, 2.7"
  expect suggested_starts(tab) == ["164.5 m", "157.5 m", "120 m"]
  tab.click("Undo")
  expect box_shown(tab, :picture) == "0.5, 2, 2.5, 4.5"
  expect box_shown(tab, :words) == "3.15, 3.85, 1.3, 2.8"
}

test "words that don't fit are offered no height, and the picture keeps its offer" {
  tab = with_small_boxes()
  enter(tab, "Letter height", "55")
  expect offers(tab) == [picture_offer]
}

test "no height is offered without room, or where the other box is, unless that's empty" {
  tab = mark_in_example("Jaguar")
  expect offers(tab) == []
  enter_box(tab, :picture, "0.5, 2, 2.5, 4.5")
  enter_box(tab, :words, "0, 7, 0.7, 1.5")
  expect offers(tab) == [] and figures(tab) == ["0.9 s", "67%", "2.8 s"]
  tab.type("Words", "")
  expect offers(tab) == [picture_offer]
}

test "a box behind a parked car is offered a height above it" {
  tab = open_street(plain_street([Obstacle(:car, 2700)]))
  tab.type("Words", "")
  tab.click(marking)
  enter_box(tab, :picture, "0, 4, 1, 2")

  // The car is 1.45 m tall, and its near side is 53% of the way to the walkers' eyes at 1.55 m.
  expect offers(tab) == ["Move the picture up to 1.4 m: seen for 3.3 s"]
}

test "the keyboard stays in the form when an offer is pressed and goes" {
  tab = with_small_boxes()
  tab.press_in(picture_offer, "enter")
  tab.press("tab")
  expect tab.is_focused("Words' box: From left")
}

test "words that are too high to read are offered a lower place" {
  tab = mark_in_example("Ofrenda")
  enter(tab, "Letter height", "5")
  enter(tab, "Words' box: Width", "3.5")
  enter(tab, "Words' box: Bottom", "4")
  expect figures(tab)[1] == "0%"
  tab.click("Move the words down to 3.4 m: read by 25%")
  expect figures(tab)[1] == "25%"
}

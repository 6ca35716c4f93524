// What the page's tests share: opening it, driving its controls, and reading what it shows and
// saves.
import json
import random
import test_tabs { BoundingBox, BrowserTab, css, in_row, open_blank_tab, open_tab }
import ./rules/boxes { Part }
import ./rules/street { Street }
import ./streets { plain_street }

pub fn open_street(street: Street) -> BrowserTab {
  tab = open_tab("/")
  tab.store(:local, "street", json.encode(street))
  tab.reload()
  tab.resize(1440, 1000)
  tab
}

pub fn open_file(tab: BrowserTab, text: Str) {
  tab.add_file("street.json", "application/json", text.bytes)
  tab.type(css("input[type=file]"), "street.json")
}

pub fn open_as_file(tab: BrowserTab, street: Street) { open_file(tab, json.encode(street)) }

// Presses "Download", and returns the file's text.
pub fn downloaded_text(tab: BrowserTab) -> Text {
  tab.click("Download")
  tab.downloads().reversed()[0].text()
}

// `kept` is the street that was replaced before, if there's just one.
pub type Source = bare | example | kept | file

pub fn switch_street(tab: BrowserTab, source: Source) {
  if source == :file {
    return open_as_file(tab, Street { ..plain_street(), name: "Calle Dos" })
  }

  tab.click("New street")
  tab.click(match source {
    :bare => "A bare wall"
    :example => "The example street"
    else => css(".replaced")
  })
}

// Fills Chromium's storage as another page on the same host could, but for about this many
// characters. Stet keeps a note of its own there, of under 200, which a test can't see.
pub fn fill_storage(tab: BrowserTab, free: Int) {
  tab.store(:local, "filler", "")
  used = all_stored(tab).sum(((key, text)) => key.utf16_size() + text.utf16_size())
  tab.store(:local, "filler", "x".repeat(5 * 1024 * 1024 - 200 - used - free))
}

pub fn all_stored(tab: BrowserTab) -> List<(Text, Text)> {
  tab.stored_keys(:local).map(key => (key, tab.stored(:local, key) else panic("it's listed")))
}

pub fn open_on_phone() -> BrowserTab {
  tab = open_blank_tab()
  tab.add_touch_screen()
  tab.visit("/")
  tab.resize(390, 800)
  tab
}

pub fn choose_in_example(panel_name: Str, width: Int = 1440) -> BrowserTab {
  tab = open_tab("/")
  tab.resize(width, 1000)
  tab.click(panel_name)
  tab
}

pub const marking = "Mark the picture and words"

pub fn mark_in_example(panel_name: Str, width: Int = 1440) -> BrowserTab {
  tab = choose_in_example(panel_name, width: width)
  tab.click(marking)
  tab
}

const box_fields: List<Text> = ["From left", "Width", "Bottom", "Top"]

// A box is written as its four fields, with commas between them.
pub fn box_shown(tab: BrowserTab, part: Part) -> Text {
  box_fields.map(field => tab.value("{part.title}: {field}")).join(", ")
}

pub fn enter_box(tab: BrowserTab, part: Part, box: Str) {
  for index, text in box.split_text(", ").list() {
    enter(tab, "{part.title}: {box_fields[index]}", text)
  }

  expect box_shown(tab, part) == box
}

// Jaguar, with boxes that leave room to move.
pub fn with_small_boxes(width: Int = 1440) -> BrowserTab {
  tab = mark_in_example("Jaguar", width: width)
  enter_box(tab, :picture, "0.5, 2, 2.5, 4.5")
  enter_box(tab, :words, "3.15, 3.85, 2, 3.5")
  tab
}

// How many pixels down the stage the plain street's panels are.
pub const on_a_panel = 130.0

// The meter that's at the stage's left edge, and how many pixels each meter takes.
fn scale(tab: BrowserTab) -> (F64, F64) {
  shown = tab.attribute(css(".overview"), "aria-valuetext") else panic("there's no overview")
  ends = shown.words().list().filter_map(word => word.to_float())
  (ends[0], tab.bounding_box(css(".scroll")).width / (ends[1] - ends[0]))
}

// Moves the pointer over one of the stage's drawings, to a place that's given in meters.
pub fn point_along(tab: BrowserTab, drawing: Str, meters: F64, y: F64) {
  (first, pixels) = scale(tab)
  tab.point_at(css(drawing), (meters - first) * pixels, y)
}

// The meters between which each of these shapes is drawn on the stage.
pub fn drawn_between(tab: BrowserTab, shapes: Str) -> List<Text> {
  (first, pixels) = scale(tab)
  edge = tab.bounding_box(css(".scroll")).x
  tab.bounding_boxes(css(shapes)).map(box => {
    left = first + (box.x - edge) / pixels
    "{left.to_fixed(1)} to {(left + box.width / pixels).to_fixed(1)}"
  })
}

pub fn contains(outer: BoundingBox, inner: BoundingBox) -> Bool {
  outer.x <= inner.x
    and inner.x + inner.width <= outer.x + outer.width
    and outer.y <= inner.y
    and inner.y + inner.height <= outer.y + outer.height
}

pub fn click_along(tab: BrowserTab, drawing: Str, meters: F64, y: F64) {
  point_along(tab, drawing, meters, y)
  tab.pointer_down()
  tab.pointer_up()
}

// Presses at one place and moves to another, without letting go.
pub fn pull_along(tab: BrowserTab, from: F64, to: F64, y: F64) {
  point_along(tab, ".scroll", from, y)
  tab.pointer_down()
  point_along(tab, ".scroll", to, y)
}

pub fn cursor_places(tab: BrowserTab) -> List<Text> { tab.texts(css(".handle span")) }

pub fn enter(tab: BrowserTab, field: Str, text: Str) {
  tab.type(field, text)
  tab.press("enter")
}

pub fn press_swap(tab: BrowserTab, name: Str) {
  tab.click(in_row(name, css("button", text: "Swap")))
}

pub fn clear(tab: BrowserTab, field: Str) {
  tab.press_in(field, "ctrl+a")
  tab.press("backspace")
}

// Changes what the example's stage shows in many ways, and calls `check` after each. The hint shows
// for the first half, and then a click puts it away.
pub fn tour_stage(seed: Int, check: fn(BrowserTab)) {
  tab = choose_in_example("Jaguar")
  var rng = random.new(seed)
  for step in 0..48 {
    if step == 24 { tab.click(css(".ruler")) }
    match step % 6 {
      0 => tab.resize([320, 390, 768, 1024, 1440, 1920][rng.below(6)], 1000)
      1 => tab.click(["Maíz", "Doña Chelo", "Jaguar", "Ofrenda", "Semillas"][rng.below(5)])
      2 => tab.press_in(css(".overview"), ["+", "+", "+", "-", "0"][rng.below(5)])
      3 => enter(tab, "Width", "{1 + rng.below(12)}.{rng.below(100)}")
      4 => enter(tab, "Starts at", "{135 + rng.below(20)}.{rng.below(100)}")
      else => tab.scroll_by(css(".chart"), F64(rng.below(600) - 300), 0.0)
    }

    check(tab)
  }
}

// The seconds for which the panel is wholly visible, and the share of people who can read it.
pub fn figures(tab: BrowserTab) -> List<Text> { tab.texts(css(".figures dt + dd")) }

pub fn suggested_starts(tab: BrowserTab) -> List<Text> {
  tab.texts(css(".nearby li strong"))
    .map(line => line.cut_text(", from ").1 else panic("it has no start"))
}

pub fn saved_street(tab: BrowserTab) -> Street {
  json.decode<Street>(tab.stored(:local, "street") else panic("nothing is saved"))
}

// The name and start of each panel that's saved, from left to right.
pub fn saved_panels(tab: BrowserTab) -> List<Text> {
  saved_street(tab).wall.panels
    .values()
    .sorted_by(it => it.patch.left)
    .map(it => "{it.design.name} {it.patch.left}")
}

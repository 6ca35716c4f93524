import test_tabs { css }
import ./helpers { choose_in_example, cursor_places }

with test_tabs

test "a press that slides off Try leaves no place behind for the keyboard" {
  tab = choose_in_example("Jaguar")
  tab.hover("Try stretch 1")
  tab.pointer_down()
  tab.hover(css(".nearby h3"))
  tab.pointer_up()
  expect cursor_places(tab)[0] == "140 m"
  tab.click("Doña Chelo")
  tab.press_in("Try stretch 1", "enter")
  expect cursor_places(tab)[0] == "94 m"
}

test "Move it here can be pressed while a place is typed, and moves nothing onto a door" {
  tab = choose_in_example("Jaguar")
  expect tab.is_disabled("Move it here")
  tab.type("Starts at", "117")
  tab.click("Move it here")
  expect tab.is_visible("A panel here would overlap the door at 116 m.")
  expect tab.is_disabled("Move it here") and tab.is_disabled("Undo")
  tab.click("Go back")
  expect cursor_places(tab) == ["140 m", "147 m"]
}

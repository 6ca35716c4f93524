import json
import test_tabs { BrowserTab, css, open_tab, role }
import ../helpers {
  choose_in_example, downloaded_text, enter, open_street, point_along, saved_panels, saved_street,
  switch_street,
}
import ../rules/lane { Lane }
import ../rules/obstacle { Obstacle }
import ../rules/wall { Wall }
import ../streets { kiosk, plain_street }

with test_tabs

// A tab that's frozen, or waiting behind the Back button, isn't told of what the others save.
fn save_unheard(tab: BrowserTab, street: Street) {
  tab.store(:local, "street", json.encode(street), is_heard: false)
}

test "a tab that slept through another's work doesn't save over it" {
  tab = open_street(plain_street())
  save_unheard(tab, plain_street([kiosk]))
  tab.type("Picture", "Jaguar")
  expect saved_street(tab).obstacles == [kiosk]
}

type Step =
  | undo
  | redo
  | reword
  | add_panel
  | remove_panel
  | swap_panels
  | add_obstacle
  | drag_obstacle
  | resize_obstacle
  | add_lane
  | remove_lane
  | add_door
  | new_street

fn take_step(tab: BrowserTab, step: Step) {
  match step {
    :undo => tab.click("Undo")
    :redo => tab.click("Redo")
    :reword => tab.paste("Words", "Tierra")
    :add_panel => {
      tab.click("New panel")
      enter(tab, "Starts at", "40")
      tab.click("Add it to the wall")
    }
    :remove_panel => tab.click("Remove panel")
    :swap_panels => tab.click("Swap “Sol” and “Luna” at 50 m")
    :add_obstacle => {
      tab.click(role(:tab, "Obstacles"))
      tab.click("Add a tree")
    }
    :drag_obstacle => {
      tab.hover(css(".footprint .body"))
      tab.pointer_down()
      point_along(tab, ".map", 16.0, 40.0)
      tab.pointer_up()
    }
    :resize_obstacle => {
      tab.click(css(".footprint .body"))
      enter(tab, "Height", "2")
    }
    :add_lane => {
      tab.click(role(:tab, "Lanes"))
      tab.click("Add a lane for cyclists")
    }
    :remove_lane => {
      tab.click(role(:tab, "Lanes"))
      tab.click("Edit Bus lane")
      tab.click("Remove lane")
    }
    :add_door => {
      tab.click(role(:tab, "Wall"))
      tab.click("Add a door")
    }
    :new_street => switch_street(tab, :bare)
  }
}

// The other tab leaves nothing that this one could be pointing at.
test "whatever a tab that's behind is asked to do, it shows the newer street and leaves it saved" {
  set_time_limit(120s)
  step = each(Step.all)
  tab = open_street(plain_street([kiosk]))
  tab.type("Picture", "Jaguar")
  tab.type("Picture", "Maize")
  tab.click("Undo")
  theirs = Street { name: "Calle Dos", wall: Wall(6000, 500), lanes: [], obstacles: [] }
  save_unheard(tab, theirs)
  take_step(tab, step)
  expect saved_street(tab) == theirs
  expect tab.texts(css(".masthead hgroup p")) == ["Calle Dos"]
  expect tab.is_visible("Another tab had changed the street, so that wasn't done. Here it is now.")
  expect not tab.has_text(css("body"), "Swapped")
  expect tab.is_disabled("Undo") and tab.is_disabled("Redo")
}

test "a browser that can't save still keeps each change, to download" {
  tab = open_street(plain_street())
  tab.set_storage_full(true)
  tab.type("Name", "Sombra")
  tab.type("Words", "Hola")
  design = json.decode<Street>(downloaded_text(tab)).wall.panels[0].design
  expect design.name == "Sombra" and design.lettering.words == "Hola"
}

// Something is removed from each of three places in its list, with each of the others then chosen.
test "a form stays on its own obstacle or lane through Undo and Redo" {
  set_time_limit(120s)
  var busy = plain_street([kiosk, Obstacle(:car, 100), Obstacle(:pole, 4000)])
  busy.lanes.push(Lane("Ciclovía", :bike, :both, 2200, 200, 50))
  (sheet, names, remover) = each(
    ("Obstacles", ["Kiosk at 25 m", "Car at 1 m", "Pole at 40 m"], "Remove obstacle"),
    ("Lanes", ["Edit Sidewalk", "Edit Bus lane", "Edit Ciclovía"], "Remove lane"),
  )

  tab = open_street(busy)
  tab.click(role(:tab, sheet))
  for removed in names {
    for chosen in names {
      if chosen == removed { continue }
      tab.click(removed)
      tab.click(remover)
      tab.click(chosen)

      // Each is a different distance out, and an edit of its own doesn't lose it either.
      distance = tab.value("From the wall")
      enter(tab, "From the wall", "1")
      for command in ["Undo", "Undo", "Redo", "Undo"] {
        tab.click(command)
        expect tab.value("From the wall") == distance
      }

      // A second click on a lane would close it.
      if sheet == "Lanes" { tab.click(chosen) }
    }
  }
}

test "saved text that can't be read doesn't stop a change, and is set aside" {
  tab = open_tab("/")
  tab.store(:local, "street", "[1, 2")
  tab.reload()
  tab.click("Remove panel")
  expect saved_street(tab).wall.panels.size == 5 and tab.stored(:local, "street.unread") == "[1, 2"
}

test "the last 200 changes can be undone, and no more" {
  set_time_limit(300s)
  tab = choose_in_example("Jaguar")
  for height in 101..=305 { enter(tab, "Letter height", "{height}") }

  for _ in 0..200 { tab.click("Undo") }

  expect tab.is_disabled("Undo") and tab.value("Letter height") == "105"
}

test "a run of typing is saved at once, and undone as one step" {
  tab = open_street(plain_street())
  tab.type("Name", "So")
  tab.type("Name", "Sombra")
  expect saved_panels(tab)[0] == "Sombra 3000"
  tab.click("Undo")
  expect tab.value("Name") == "Sol" and tab.is_disabled("Undo")
}

test "a change in another tab shows here, and ends this tab's history" {
  tab = open_street(plain_street())
  tab.type("Name", "Sombra")
  other = open_tab("/")
  other.click("Remove panel")
  expect saved_panels(tab) == ["Luna 5000"]
  expect tab.is_disabled("Undo") and tab.count(css(".elevation .panel")) == 1
}

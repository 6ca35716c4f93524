import random
import test_tabs { BrowserTab, css, in_row, open_tab }
import ../helpers {
  box_shown, choose_in_example, click_along, enter, enter_box, marking, on_a_panel, open_street,
  saved_panels, saved_street, switch_street,
}
import ../streets { plain_street }

with test_tabs

type Step = begin | add | remove | undo | redo | reload

// What the painters should find under "New", and the steps that they can undo and redo. A step is
// the name of the design that it added, if they had begun one.
data Model { waiting: Text? = none, past: List<Text?> = [], future: List<Text?> = [] }

fn Model.record(edit self, added: Text?) {
  @past.push(added)
  @future.clear()
}

fn press_new(tab: BrowserTab) {
  tab.click("Sol")
  tab.click(css("[aria-label='New panel']"))
}

fn take_step(tab: BrowserTab, step: Step, number: Int, edit model: Model) {
  match step {
    :begin => {
      tab.type("Name", "{number}")
      model.waiting = "{number}"
    }
    :add => {
      enter(tab, "Starts at", "{60 + 4 * number}")
      tab.click("Add it to the wall")
      model.record(model.waiting.take())
    }
    :remove => if saved_street(tab).wall.panels.size > 1 {
      last = saved_street(tab).wall.panels.values().map(it => Int(it.patch.left)).max() else 0
      tab.click(in_row("{last / 100} m", css(".link")))
      tab.click("Remove panel")
      model.record(none)
    }
    :undo => if model.past.pop() is some(added) {
      tab.click("Undo")
      if model.waiting is none { model.waiting = copy added }
      model.future.push(added)
    }
    :redo => if model.future.pop() is some(added) {
      tab.click("Redo")
      if model.waiting == added { model.waiting = none }
      model.past.push(added)
    }
    :reload => {
      tab.reload()
      model = Model { waiting: model.waiting }
    }
  }
}

const steps: List<Step> = [
  :begin, :begin, :add, :add, :add, :remove, :undo, :undo, :undo, :undo, :redo, :redo, :reload,
]

test "New has the design that's waiting, through any run of adding, removing, Undo and Redo" {
  set_time_limit(120s)
  var street = plain_street(), rng = random.new(each(0..4)), model = Model {}
  street.wall.resize(30_000, 500)
  tab = open_street(street)
  press_new(tab)
  for number in 0..40 {
    take_step(tab, steps[rng.below(steps.size)], number, edit model)
    press_new(tab)
    expect tab.value("Name") == (model.waiting else "New panel")
  }
}

test "only the Undo of its adding gives a design back, with its boxes, and it outlasts a reload" {
  tab = choose_in_example("Jaguar")
  tab.click("New panel")
  tab.type("Words", "Agua")
  tab.type("Name", "Río")
  enter(tab, "Starts at", "160")
  tab.click(marking)
  enter(tab, "Words' box: Top", "3")
  tab.click("Add it to the wall")
  tab.click("Jaguar")
  tab.click("Swap “Jaguar” and “Ofrenda” at 192 m")
  tab.click("Undo")
  tab.click("New panel")
  expect tab.value("Name") == "New panel" and tab.value("Words") == ""
  tab.click("Undo")
  expect tab.value("Name") == "Río"

  tab.reload()
  expect saved_panels(tab).size == 6
  tab.click("New panel")
  expect tab.value("Name") == "Río" and tab.value("Words") == "Agua"
  expect tab.is_checked(marking) and tab.value("Words' box: Top") == "3"
}

test "a new panel's words outlast a look at another panel" {
  tab = open_street(plain_street())
  tab.click("New panel")
  tab.type("Words", "Tierra y libertad")
  click_along(tab, ".scroll", 52.0, on_a_panel)
  expect tab.value("Name") == "Luna"
  tab.click("New panel")
  expect tab.value("Words") == "Tierra y libertad"
}

type Detour = pick_another | reword_another | remove_another | reload | change_street

fn take_detour(tab: BrowserTab, detour: Detour) {
  match detour {
    :pick_another => tab.click("Luna")
    :reword_another => {
      tab.click("Luna")
      tab.paste("Words", "Noche")
    }
    :remove_another => {
      tab.click("Luna")
      tab.click("Remove panel")
    }
    :reload => tab.reload()
    :change_street => switch_street(tab, :example)
  }
}

fn design_shown(tab: BrowserTab) -> List<Text> {
  ["Words", "Name", "Letter height", "Picture"].map(field => tab.value(field))
}

test "a design is kept until it's added to the wall, whatever is done in between" {
  set_time_limit(120s)
  tab = open_street(plain_street())
  tab.click("New panel")
  blank = design_shown(tab)
  tab.type("Words", "Agua")
  tab.type("Name", "Río")
  enter(tab, "Letter height", "25")
  tab.type("Picture", "Jaguar")
  take_detour(tab, each(Detour.all))
  if tab.count(css("[aria-label='New panel']")) > 0 { tab.click("New panel") }
  expect design_shown(tab) == ["Agua", "Río", "25", "jaguar"]
  enter(tab, "Starts at", "42")
  tab.click("Add it to the wall")
  tab.click("New panel")
  expect design_shown(tab) == blank
}

fn add_zapata() -> BrowserTab {
  tab = choose_in_example("Jaguar")
  tab.click("New panel")
  tab.type("Words", "Tierra y libertad")
  tab.type("Name", "Zapata")
  enter(tab, "Starts at", "160")
  tab.click("Add it to the wall")
  tab
}

test "a design whose adding is undone is still under New, after another change or a reload" {
  set_time_limit(120s)
  tab = add_zapata()
  tab.click("Undo")
  if each(false, true) {
    tab.reload()
  } else {
    tab.click("Jaguar")
    enter(tab, "Starts at", "152")
    tab.click("Move it here")
  }

  tab.click("New panel")
  expect design_shown(tab)[..2] == ["Tierra y libertad", "Zapata"] and saved_panels(tab).size == 6
}

test "Redo takes the design back to the wall, and Undo leaves one that's been begun since" {
  tab = add_zapata()
  tab.click("Undo")
  tab.click("Redo")
  tab.click("New panel")
  expect design_shown(tab)[..2] == ["", "New panel"] and saved_panels(tab).size == 7
  tab.type("Words", "Hola")
  tab.click("Undo")
  expect design_shown(tab)[..2] == ["Hola", "New panel"] and saved_panels(tab).size == 6
  tab.click("Redo")
  expect design_shown(tab)[..2] == ["Hola", "New panel"] and saved_panels(tab).size == 7
}

test "a new panel's boxes are kept with its draft, and go on the wall with it" {
  tab = choose_in_example("Jaguar")
  tab.click("New panel")
  tab.type("Name", "Río")
  tab.click(marking)
  enter_box(tab, :picture, "1, 2, 1, 3")
  tab.reload()
  tab.click("New panel")
  enter(tab, "Starts at", "160")
  tab.click("Add it to the wall")
  expect box_shown(tab, :picture) == "1, 2, 1, 3"
  expect saved_street(tab).wall.panels.count((_, it) => it.design.marks is not none) == 1
  tab.click("New panel")
  expect not tab.is_checked(marking)
}

test "a picked panel that another tab removes stays as a new one, unless a design is waiting" {
  tab = open_street(plain_street())
  is_waiting = each(false, true)
  if is_waiting {
    tab.click("New panel")
    tab.type("Name", "Río")
  }

  tab.click("Luna")
  other = open_tab("/")
  other.click("Luna")
  other.click("Remove panel")
  expect tab.value("Name") == if is_waiting { "Río" } else { "Luna" }
  expect tab.value("Starts at") == "50" and tab.is_enabled("Add it to the wall")
}

import random
import test_tabs { BrowserTab, css, in_row }
import ../helpers {
  choose_in_example, enter, marking, open_street, plain_street, saved_panels, saved_street,
}

with test_tabs

type Step = begin | add | remove | undo | redo | reload

// What the painters should find under "New", and the steps that they can undo and redo. A step is
// the name of the design that it added, if they had begun one.
data Model { waiting: Text? = none, past: List<Text?> = [], future: List<Text?> = [] }

fn Model.record(edit self, added: Text?) {
  @past.push(added)
  @future.clear()
}

fn press_new(tab: BrowserTab) {
  tab.click("Sol")
  tab.click(css("[aria-label='New panel']"))
}

fn take_step(tab: BrowserTab, step: Step, number: Int, edit model: Model) {
  match step {
    :begin => {
      tab.type("Name", "{number}")
      model.waiting = "{number}"
    }
    :add => {
      enter(tab, "Starts at", "{60 + 4 * number}")
      tab.click("Add it to the wall")
      model.record(model.waiting.take())
    }
    :remove => if saved_street(tab).wall.panels.size > 1 {
      last = saved_street(tab).wall.panels.values().map(it => Int(it.patch.left)).max() else 0
      tab.click(in_row("{last / 100} m", css(".link")))
      tab.click("Remove panel")
      model.record(none)
    }
    :undo => if model.past.pop() is some(added) {
      tab.click("Undo")
      if model.waiting is none { model.waiting = copy added }
      model.future.push(added)
    }
    :redo => if model.future.pop() is some(added) {
      tab.click("Redo")
      if model.waiting == added { model.waiting = none }
      model.past.push(added)
    }
    :reload => {
      tab.reload()
      model = Model { waiting: model.waiting }
    }
  }
}

const steps: List<Step> = [
  :begin, :begin, :add, :add, :add, :remove, :undo, :undo, :undo, :undo, :redo, :redo, :reload,
]

test "New has the design that's waiting, through any run of adding, removing, Undo and Redo" {
  set_time_limit(120s)
  var street = plain_street(), rng = random.new(each(0..4)), model = Model {}
  street.wall.resize(30_000, 500)
  tab = open_street(street)
  press_new(tab)
  for number in 0..40 {
    take_step(tab, steps[rng.below(steps.size)], number, edit model)
    press_new(tab)
    expect tab.value("Name") == (model.waiting else "New panel")
  }
}

test "only the Undo of its adding gives a design back, with its boxes, and it outlasts a reload" {
  tab = choose_in_example("Jaguar")
  tab.click("New panel")
  tab.type("Words", "Agua")
  tab.type("Name", "Río")
  enter(tab, "Starts at", "160")
  tab.click(marking)
  enter(tab, "Words' box: Top", "3")
  tab.click("Add it to the wall")
  tab.click("Jaguar")
  tab.click("Swap “Jaguar” and “Ofrenda” at 192 m")
  tab.click("Undo")
  tab.click("New panel")
  expect tab.value("Name") == "New panel" and tab.value("Words") == ""
  tab.click("Undo")
  expect tab.value("Name") == "Río"

  tab.reload()
  expect saved_panels(tab).size == 6
  tab.click("New panel")
  expect tab.value("Name") == "Río" and tab.value("Words") == "Agua"
  expect tab.is_checked(marking) and tab.value("Words' box: Top") == "3"
}

// The street that's being planned, which is saved in the browser, and the changes to undo.
import storage
import extra/undo
import ../rules/example
import ../rules/lane { Pass }
import ../rules/street { Street }

// An undo would erase what another tab has done, so the history ends when one saves.
live store = storage.slot("street", example.example_street(), on.outside_change: forget_history())

var history = undo.History<Street>.new(max_steps: 200)

// The field that the latest change was typed in, if it was.
var typing_in: Text? = none

// How the street would be if a drag that's under way ended now.
var trial: Street? = none

pub live saved = @store.value
pub live street = @trial else @saved
pub live wall = @street.wall
pub live scene = @street.scene()
pub live is_unreadable = @store.is_unreadable
pub live can_undo = @history.can_undo()
pub live can_redo = @history.can_redo()

pub fn lane_of(pass: Pass) -> lane.Lane { @street.lanes[pass.lane] }

pub fn name_of(pass: Pass) -> Text { "{lane_of(pass).title()} {pass.heading.arrow}" }

// Makes a change as one step, or none of it if it fails. A run of typing in one field is one step.
pub fn change<E>(make_change: fn(edit Street) fails E, field: Text? = none) fails E {
  var next = copy @store.value
  make_change(edit next)
  if next == @store.value { return }
  if field is none or field != @typing_in { @history.record(@store.value) }
  (@typing_in, @trial) = (field, none)
  @store.set(next)
}

// Shows a change without saving it, in place of any other that's being tried.
pub fn try_change(make_change: fn(edit Street)) {
  var next = @saved
  make_change(edit next)
  @trial = next
}

pub fn keep_trial() {
  if @trial.take() is some(tried) { change(it => it = tried) }
}

pub fn drop_trial() { @trial = none }

pub fn go_back() {
  var earlier = copy @store.value
  if @history.undo(edit earlier) { restore(earlier) }
}

pub fn go_forward() {
  var later = copy @store.value
  if @history.redo(edit later) { restore(later) }
}

fn restore(version: Street) {
  @typing_in = none
  @store.set(version)
}

fn forget_history() {
  @typing_in = none
  @trial = none
  @history.clear()
}

// The street that's being planned, which is saved in the browser, and the changes to undo.
import storage
import extra/undo { History }
import widgets/toasts
import ../rules/example
import ../rules/lane { Pass }
import ../rules/street { Street }

// An undo would erase what another tab has done, so the history ends when one saves.
live store = storage.slot("street", example.example_street(), on.outside_change: forget_history())

data Version { street: Street, step: Int }

var history = History<Version>.new(max_steps: 200)

// Each step that can be undone has a number of its own, and `last_step` is the one that led to the
// street as it is now.
var steps_made = 0
pub var last_step = 0

// The field that the latest change was typed in, if it was.
var typing_in: Text? = none

// How the street would be if a drag that's under way ended now.
var trial: Street? = none

// This goes up whenever another street, or another version of it, is put in this one's place. The
// same id or index may then stand for something else.
pub var edition = 0

pub live saved = @store.value
pub live street = @trial else @saved
pub live wall = @street.wall
pub live scene = @street.scene()
pub live is_unreadable = @store.is_unreadable
pub live can_undo = @history.can_undo()
pub live can_redo = @history.can_redo()

pub fn lane_of(pass: Pass) -> lane.Lane { @street.lanes[pass.lane] }

pub fn name_of(pass: Pass) -> Text { "{lane_of(pass).title()} {pass.heading.arrow}" }

// Makes a change as one step, or none of it if it fails. A run of typing in one field is one step.
// Returns false if another tab got there first.
pub fn change<E>(make_change: fn(edit Street) fails E, field: Text? = none) -> ignorable Bool
    fails E {
  before = copy @store.value
  var next = copy before
  make_change(edit next)
  if next == before { return true }
  if not save(next) { return false }
  if field is none or field != @typing_in {
    @history.record(Version { street: before, step: @last_step })
    @steps_made += 1
    @last_step = @steps_made
  }

  (@typing_in, @trial) = (field, none)
  true
}

pub fn replace_street(next: Street) -> Bool {
  is_done = change(it => it = copy next)
  @edition += 1
  is_done
}

// Shows a change without saving it, in place of any other that's being tried.
pub fn try_change(make_change: fn(edit Street)) {
  var next = @saved
  make_change(edit next)
  @trial = next
}

pub fn keep_trial() {
  if @trial.take() is some(tried) { change(it => it = tried) }
}

pub fn drop_trial() { @trial = none }

// Returns the step that it has taken back, if any.
pub fn undo() -> Int? {
  undone = @last_step
  var version = Version { street: @store.value, step: @last_step }
  if @history.undo(edit version) and restore(version) { undone } else { none }
}

// Returns the step that it has made again, if any.
pub fn redo() -> Int? {
  var version = Version { street: @store.value, step: @last_step }
  if @history.redo(edit version) and restore(version) { version.step } else { none }
}

fn restore(version: Version) -> Bool {
  (@typing_in, @last_step) = (none, version.step)
  @edition += 1
  save(version.street)
}

// Saves the street as it's shown. If another tab has changed it, this one takes that street in its
// place, forgets its history, says so and returns false.
pub fn save_or_catch_up() -> Bool { save(copy @store.value) }

// A tab that was frozen hasn't heard what the others saved, so this only replaces the street that
// the tab is showing. Otherwise the tab catches up, and it returns false.
fn save(next: Street) -> Bool {
  shown = copy @store.value
  is_saved = @store.change(newest => {
    if newest != shown { return false }
    newest = copy next
    true
  })

  if not is_saved {
    forget_history()
    toasts.show(
      "Another tab had changed the street, so that wasn't done. Here it is now.",
      kind: :warning,
    )
  }

  is_saved
}

fn forget_history() {
  @typing_in = none
  @trial = none
  @edition += 1
  @history.clear()
}

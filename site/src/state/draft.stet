// The design of a new panel, from its first edit until it's on the wall.
//
// 1. It's blank until it's edited. From then on it's saved, and "New" goes back to it.
// 2. Adding it to the wall leaves the draft blank again.
// 3. Undoing that step makes it the draft once more, unless another has been begun.
// 4. Redoing the step leaves the draft blank, unless that's a different design by then.
import json { Json }
import storage
import ../rules/reading { Lettering }
import ../rules/wall { Design }
import ./plan

const blank = Design {
  name: "New panel",
  picture: :face,
  lettering: Lettering { words: "", height: 40 },
}

data Draft { design: Design? = none }
Draft is Json

// This goes up whenever another tab saves a draft, since that may be a different design.
pub var edition = 0

live store = storage.slot("draft", Draft {}, on.outside_change: @edition += 1)

// What's shown while no design is saved.
var stand_in = blank

// The designs that have been added to the wall, by the step of the plan that added each.
var added = Map<Int, Design>()

pub live design = @store.value.design else @stand_in

pub fn set(next: Design) { @store.set(Draft { design: next }) }

// If Undo or another tab takes the picked panel off the wall, it stays between the cursors as a new
// one. That's only shown, and doesn't replace a design that's saved.
pub fn fall_back_on(picked: Design) { @stand_in = picked }

pub fn fall_back_on_blank() { @stand_in = blank }

pub fn after_adding(placed: Design) {
  @added[plan.last_step] = placed
  @store.set(Draft {})
}

// A design that has been edited back to blank doesn't count as begun.
pub fn after_undo(step: Int) {
  taken_back = copy (@added.get(step) else return)
  @store.change(it => if (it.design else blank) == blank { it.design = copy taken_back })
}

pub fn after_redo(step: Int) {
  put_back = copy (@added.get(step) else return)
  @store.change(it => if it.design == put_back { it.design = none })
}

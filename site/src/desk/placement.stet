// Putting a panel where the cursors are, and what's in the way of that.
import icons { Icon }
import ../rules/wall { Conflict }
import ../state/cursors
import ../state/scroll
import ../units { meters }

pub fn describe(conflict: Conflict) -> Text {
  match conflict {
    :off_the_wall => "the end of the wall"
    :on_door(door) => "the door at {meters(door.left)}"
    :on_panel(panel) => "“{panel.design.title()}”"
  }
}

pub view Placement() {
  fn go_back() {
    cursors.pick(cursors.picked_id else return)
    scroll.show_cursors()
  }

  if cursors.conflict is some(conflict) {
    <p class="alert danger" role="status">"A panel here would overlap {describe(conflict)}."</p>
  }
  <div class="row">
    if not cursors.is_placed {
      <button class="primary" disabled={cursors.conflict is not none} on.click={cursors.place()}>
        if cursors.picked is none { "Add it to the wall" } else { "Move it here" }
      </button>
    }
    if cursors.picked is not none {
      if not cursors.is_placed { <button on.click={go_back()}>"Go back"</button> }
      <button on.click={cursors.let_go()}><Icon name={icons.plus}/>"New panel"</button>
      if cursors.is_placed {
        <button class="ghost end" on.click={cursors.remove()}>
          <Icon name={icons.trash_2}/>"Remove panel"
        </button>
      }
    }
  </div>
}

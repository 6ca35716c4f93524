// Putting a panel where the cursors are, and what's in the way of that.
import icons { Icon }
import ../rules/wall { Conflict }
import ../state/cursors
import ../state/scroll
import ../units { meters }

pub fn describe(conflict: Conflict) -> Text {
  match conflict {
    :off_the_wall => "the end of the wall"
    :on_door(door) => "the door at {meters(door.left)}"
    :on_panel(panel) => "“{panel.design.title()}”"
  }
}

// A place that's still being typed may be one to move to, and a disabled button can lose its click.
pub view Placement(is_typing: Bool) {
  fn go_back() {
    cursors.pick(cursors.picked_id else return)
    scroll.show_cursors()
  }

  // The line and the buttons are always there, so that nothing moves as a field is left.
  <p class="standing" class.danger={cursors.conflict is not none} role="status">
    if cursors.conflict is some(conflict) {
      "A panel here would overlap {describe(conflict)}."
    } else if cursors.is_placed {
      "It's on the wall here."
    } else {
      "This stretch is free."
    }
  </p>
  <div class="row placers">
    <button
      class="primary"
      disabled={not is_typing and (cursors.is_placed or cursors.conflict is not none)}
      on.click={cursors.place()}
    >
      if cursors.picked is none { "Add it to the wall" } else { "Move it here" }
    </button>
    if cursors.picked is not none {
      <button disabled={not is_typing and cursors.is_placed} on.click={go_back()}>"Go back"</button>
      <button class="end" aria-label="New panel" on.click={cursors.let_go()}>
        <Icon name={icons.plus}/>"New"
      </button>
      <button
        class="ghost icon"
        aria-label="Remove panel"
        data-tip="Remove panel"
        on.click={cursors.remove()}
      >
        <Icon name={icons.trash_2}/>
      </button>
    }
  </div>
}

// The cursors' place and size, putting a panel there, and what's in the way of that.
import icons { Icon }
import ../entries
import ../rules/limits { Limits }
import ../rules/placing { narrowest }
import ../rules/sight { Patch }
import ../state/cursors
import ../state/plan
import ../state/scroll
import ./conflicts { describe }
import ./number_field { NumberField }

pub view Placement() {
  var is_typing = false

  fn go_back() {
    cursors.pick(cursors.picked_id else return)
    scroll.show_cursors()
  }

  <entries.Fields class="fields four" is_typing={edit @is_typing}>
    <PlaceFields patch={cursors.patch}/>
  </entries.Fields>

  // The line and the buttons are always there, so that nothing moves as a field is left.
  <p class="standing" class.danger={cursors.conflict is not none} role="status">
    if cursors.conflict is some(conflict) {
      "A panel here would overlap {describe(conflict)}."
    } else if cursors.is_placed {
      "It's on the wall here."
    } else {
      "This stretch is free."
    }
  </p>
  <div class="row placers">
    <button
      class="primary"
      disabled={not @is_typing and (cursors.is_placed or cursors.conflict is not none)}
      on.click={cursors.place()}
    >
      if cursors.picked is none { "Add it to the wall" } else { "Move it here" }
    </button>
    if cursors.picked is not none {
      <button disabled={not @is_typing and cursors.is_placed} on.click={go_back()}>
        "Go back"
      </button>
      <button class="end" aria-label="New panel" on.click={cursors.let_go()}>
        <Icon name={icons.plus}/>"New"
      </button>
      <button
        class="ghost icon"
        aria-label="Remove panel"
        data-tip="Remove panel"
        on.click={cursors.remove()}
      >
        <Icon name={icons.trash_2}/>
      </button>
    }
  </div>
}

view PlaceFields(patch: Patch) {
  fn place(next: Patch) {
    cursors.set_patch(next)
    scroll.show_cursors()
  }

  <NumberField
    label="Starts at"
    number={patch.left}
    limits={Limits { low: 0, high: plan.wall.length - patch.width() }}
    on.enter={place(Patch { ..patch, left: value, right: value + patch.width() })}
  />
  <NumberField
    label="Width"
    number={patch.width()}
    limits={Limits { low: narrowest, high: plan.wall.length - patch.left }}
    on.enter={place(Patch { ..patch, right: patch.left + value })}
  />
  <NumberField
    label="Bottom"
    number={patch.bottom}
    limits={Limits { low: 0, high: patch.top - 1 }}
    on.enter={place(Patch { ..patch, bottom: value })}
  />
  <NumberField
    label="Top"
    number={patch.top}
    limits={Limits { low: patch.bottom + 1, high: plan.wall.height }}
    on.enter={place(Patch { ..patch, top: value })}
  />
}

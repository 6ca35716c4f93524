// The switch that gives the panel between the cursors its boxes, and their measurements.
import ../entries
import ../rules/boxes { Part, box_for, is_marked, shifted, switched, words_overlap_picture }
import ../rules/heights { better_height }
import ../rules/limits { Limits }
import ../rules/sight { Patch }
import ../rules/wall { Design }
import ../state/cursors
import ../state/plan
import ../units { meters, percent, seconds }
import ./number_field { NumberField }

pub view BoxForm(design: Design, panel: Patch) {
  <section class="boxes">
    <label>
      <input
        type="checkbox"
        role="switch"
        checked={is_marked(design)}
        on.change={cursors.set_design(switched(cursors.design, checked, cursors.patch))}
      />
      "Mark the picture and words"
    </label>

    // The line is always there, so that nothing moves as a field is left.
    if is_marked(design) {
      <p role="status">
        if words_overlap_picture(design, panel) {
          <small class="warning">"The words overlap the picture."</small>
        } else {
          <small>"Drag a box on the wall, or type its place."</small>
        }
      </p>
    }
    for part in Part.all {
      if box_for(part, design, panel) is some(box) {
        <BoxFields part={part} box={box} panel={panel}/>
      }
    }
  </section>
}

view BoxFields(part: Part, box: Patch, panel: Patch) {
  // A box can start as wide as its panel, so it's narrowed if that's the only way to move it.
  fn start_at(left: Int) {
    cursors.set_box(part, Patch { ..box, left, right: min(left + box.width(), panel.right) })
  }

  <fieldset>
    <legend>{part.title}</legend>
    <div class="fields four">
      <NumberField
        label="From left"
        group={part.title}
        number={box.left - panel.left}
        limits={Limits { low: 0, high: panel.width() - 1 }}
        on.enter={start_at(panel.left + value)}
      />
      <NumberField
        label="Width"
        group={part.title}
        number={box.width()}
        limits={Limits { low: 1, high: panel.right - box.left }}
        on.enter={cursors.set_box(part, Patch { ..box, right: box.left + value })}
      />
      <NumberField
        label="Bottom"
        group={part.title}
        number={box.bottom}
        limits={Limits { low: panel.bottom, high: box.top - 1 }}
        on.enter={cursors.set_box(part, Patch { ..box, bottom: value })}
      />
      <NumberField
        label="Top"
        group={part.title}
        number={box.top}
        limits={Limits { low: box.bottom + 1, high: panel.top }}
        on.enter={cursors.set_box(part, Patch { ..box, top: value })}
      />
    </div>
    <BetterHeight part={part} box={box}/>
  </fieldset>
}

// It takes the same room with no offer, so that nothing moves as a field is left.
view BetterHeight(part: Part, box: Patch) {
  live offer = better_height(part, cursors.design, cursors.patch, plan.scene)

  fn move_to(bottom: Int) {
    now = box_for(part, cursors.design, cursors.patch) else return
    cursors.set_box(part, shifted(now, 0, bottom - now.bottom, cursors.patch))
  }

  <div class="offer" tabindex="-1">
    if @offer is some(offer) {
      way = if offer.box.bottom < box.bottom { "down" } else { "up" }
      <entries.PlaceButton class="small" place={offer.box.bottom} on.choose={move_to(value)}>
        "Move the {part.noun} {way} to {meters(offer.box.bottom)}: "
        match part {
          :picture => "seen for {seconds(offer.figure)}"
          :words => "read by {percent(offer.figure, plan.scene.crowd())}"
        }
      </entries.PlaceButton>
    } else {
      <small>"No better height was found."</small>
    }
  </div>
}

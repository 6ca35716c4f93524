// The words and the size of the panel that's between the cursors.
import ../rules/layout { tallest_letters }
import ../rules/placing { narrowest }
import ../rules/reading { Lettering }
import ../rules/sight { Patch }
import ../rules/wall { Design, Picture }
import ../state/cursors
import ../state/plan
import ../state/readings
import ../state/scroll
import ../units { seconds }
import ./box_form { BoxForm }
import ./field { Field }
import ./nearby { Nearby }
import ./number_field { NumberField }
import ./placement { Placement }

pub view PanelForm() {
  var is_typing_place = false

  <div class="stack">
    <DesignFields design={cursors.design}/>
    <PlaceFields
      patch={cursors.patch}
      on.input={@is_typing_place = true}
      on.change={@is_typing_place = false}
      on.focusout={@is_typing_place = false}
    />
    <Placement is_typing={@is_typing_place}/>
    <BoxForm design={cursors.design} panel={cursors.patch}/>
    <Nearby/>
  </div>
}

view DesignFields(design: Design) {
  live lettering = design.lettering
  live words = @lettering.word_count()

  <label>
    "Words"
    <Field
      aria-label="Words"
      maxlength="200"
      placeholder="What it says, if anything"
      value={@lettering.words}
      on.input={cursors.set_lettering(Lettering { ..@lettering, words: value }, field: "words")}
    />
    if readings.fit == :too_big {
      <small class="warning">
        if tallest_letters(design, cursors.patch) is some(height) {
          "The tallest letters that fit are {height} cm."
        } else {
          "These words don't fit at any height."
        }
      </small>
    } else if @words > 0 {
      <small>
        "Reading {@words.with_noun("word", "words")} takes an unbroken look of {seconds(plan.street.reader.time_needed(@lettering))}."
      </small>
    } else {
      <small>"Leave it blank for a picture alone."</small>
    }
  </label>
  <div class="fields design">
    <label>
      "Name"
      <Field
        maxlength="40"
        value={design.name}
        on.input={cursors.set_design(Design { ..design, name: value }, field: "name")}
      />
    </label>
    <NumberField
      label="Letter height"
      unit={:centimeters}
      number={@lettering.height}
      low={5}
      high={500}
      on.enter={cursors.set_lettering(Lettering { ..@lettering, height: value })}
    />
    <label>
      "Picture"
      <select
        value={design.picture}
        on.change={cursors.set_design(Design { ..design, picture: value })}
      >
        for picture in Picture.all { <option value={picture.name}>{picture.label}</option> }
      </select>
    </label>
  </div>
}

view PlaceFields(patch: Patch, ...div) {
  fn place(next: Patch) {
    cursors.set_patch(next)
    scroll.show_cursors()
  }

  <div class="fields four" ...>
    <NumberField
      label="Starts at"
      number={patch.left}
      low={0}
      high={plan.wall.length - patch.width()}
      on.enter={place(Patch { ..patch, left: value, right: value + patch.width() })}
    />
    <NumberField
      label="Width"
      number={patch.width()}
      low={narrowest}
      high={plan.wall.length - patch.left}
      on.enter={place(Patch { ..patch, right: patch.left + value })}
    />
    <NumberField
      label="Bottom"
      number={patch.bottom}
      low={0}
      high={patch.top - 1}
      on.enter={place(Patch { ..patch, bottom: value })}
    />
    <NumberField
      label="Top"
      number={patch.top}
      low={patch.bottom + 1}
      high={plan.wall.height}
      on.enter={place(Patch { ..patch, top: value })}
    />
  </div>
}

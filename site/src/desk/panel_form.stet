// The form for the panel that's between the cursors, which begins with its words and picture.
import ../rules/layout { tallest_letters }
import ../rules/limits { limits_of }
import ../rules/reading { LetterHeight, Lettering }
import ../rules/wall { Design, Picture }
import ../state/cursors
import ../state/plan
import ../state/readings
import ../units { seconds }
import ./box_form { BoxForm }
import ./field { Field }
import ./nearby { Nearby }
import ./number_field { NumberField }
import ./placement { Placement }

pub view PanelForm() {
  <div class="stack">
    <DesignFields design={cursors.design}/>
    <Placement/>
    <BoxForm design={cursors.design} panel={cursors.patch}/>
    <Nearby/>
  </div>
}

view DesignFields(design: Design) {
  live lettering = design.lettering
  live words = @lettering.word_count()

  <label>
    "Words"
    <Field
      aria-label="Words"
      maxlength="200"
      placeholder="What it says, if anything"
      value={@lettering.words}
      on.input={cursors.set_lettering(Lettering { ..@lettering, words: value }, field: "words")}
    />
    if readings.fit == :too_big {
      <small class="warning">
        if tallest_letters(design, cursors.patch) is some(height) {
          "The tallest letters that fit are {height} cm."
        } else {
          "These words don't fit at any height."
        }
      </small>
    } else if @lettering.has_words() {
      <small>
        "Reading {@words.with_noun("word", "words")} takes an unbroken look of {seconds(plan.street.reader.time_needed(@lettering))}."
      </small>
    } else {
      <small>"Leave it blank for a picture alone."</small>
    }
  </label>
  <div class="fields design">
    <label>
      "Name"
      <Field
        maxlength="40"
        value={design.name}
        on.input={cursors.set_design(Design { ..design, name: value }, field: "name")}
      />
    </label>
    <NumberField
      label="Letter height"
      unit={:centimeters}
      number={@lettering.height}
      limits={limits_of<LetterHeight>}
      on.enter={cursors.set_lettering(Lettering { ..@lettering, height: value })}
    />
    <label>
      "Picture"
      <select
        value={design.picture}
        on.change={cursors.set_design(Design { ..design, picture: value })}
      >
        for picture in Picture.all { <option value={picture.name}>{picture.label}</option> }
      </select>
    </label>
  </div>
}

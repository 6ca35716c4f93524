// The controls for going past the panel with one traveler, and what that traveler has seen so far.
import icons { Icon }
import ../rules/boxes { box_for }
import ../rules/span { Span }
import ../rules/trip { Trip }
import ../state/cursors
import ../state/journey
import ../state/plan
import ../units { meters, seconds }
import ./eye_view { EyeView }
import ./glimpses { describe, tone }

pub view Ride() {
  if journey.current is some(followed) {
    <section class="ride" aria-label="Go past it">
      <EyeView followed={followed}/>
      <Controls followed={followed}/>
    </section>
  }
}

// Each is whether that box is whole, or none if there's no such box.
table describe_boxes(words: Bool?, picture: Bool?) -> Str {
  some(true)  | some(true)  => "The words and the picture are whole"
  some(true)  | some(false) => "The words are whole, but the picture isn't"
  some(false) | some(true)  => "The picture is whole, but the words aren't"
  some(false) | some(false) => "Neither the words nor the picture is whole"
  some(true)  | none        => "The words are whole"
  some(false) | none        => "The words aren't whole"
  none        | some(true)  => "The picture is whole"
  none        | some(false) => "The picture isn't whole"
  none        | none        => ""
}

view Controls(followed: Trip) {
  live at = followed.position(journey.progress)
  live glimpse = followed.glimpse(@at, plan.scene.obstacles)
  live words = box_for(:words, cursors.design, followed.patch)
  live picture = box_for(:picture, cursors.design, followed.patch)

  <div class="controls">
    <div class="row">
      <h2>"Go past it"</h2>
      <select
        class="end"
        aria-label="Traveler"
        value={journey.pass_index}
        on.change={journey.follow(plan.scene.passes[value])}
      >
        for index, pass in plan.scene.passes key index {
          <option value={index}>{plan.name_of(pass)}</option>
        }
      </select>
      <button on.click={if journey.is_playing { journey.stop() } else { journey.play() }}>
        if journey.is_playing {
          <Icon name={icons.square}/>"Stop"
        } else {
          <Icon name={icons.play}/>"Play"
        }
      </button>
    </div>
    <p class="glimpse {tone(@glimpse)}">{describe(@glimpse)}</p>

    // The line keeps its room while it's empty, so that the slider doesn't move under the pointer.
    if @words is not none or @picture is not none {
      <p class="box-glimpse">
        if @glimpse is not :whole {
          {
            describe_boxes(
              @words.map(box => followed.sees_box(box, @at, plan.scene.obstacles)),
              @picture.map(box => followed.sees_box(box, @at, plan.scene.obstacles)),
            )
          }
        }
      </p>
    }
    <div class="timeline">
      <Timeline followed={followed}/>
      <input
        type="range"
        aria-label="How far along"
        aria-valuetext={meters(@at)}
        min="0"
        max="1"
        step="0.005"
        value={journey.progress}
        on.input={journey.scrub(value)}
      />
    </div>
    <p class="stopwatch">
      "Seen whole for " <strong>{seconds(followed.time_seen(@at))}</strong> " so far"
    </p>
  </div>
}

// Time runs from left to right, whichever way the traveler goes.
view Timeline(followed: Trip) {
  route = followed.route

  <svg
    viewBox="{route.from} 0 {route.size()} 1"
    preserveAspectRatio="none"
    class.reversed={followed.pass.heading == :left}
    aria-hidden="true"
  >
    <Stretch class="is-hidden" stretch={followed.pass.window(followed.patch)}/>
    for i, run in followed.runs key i { <Stretch class="is-whole" stretch={run}/> }
  </svg>
}

view Stretch(stretch: Span, ...rect) {
  <rect x={stretch.from} width={stretch.size()} height="1" .../>
}

// The sidewalks and traffic lanes, each of which opens to show its fields.
import icons { Icon }
import ../rules/lane { EyeHeight, Flow, HeadTurn, Lane, LaneWidth, Mode, People, Setback, Speed }
import ../rules/limits { limits_of }
import ../rules/street { most_lanes }
import ../state/bookmark { bookmark }
import ../state/plan
import ../units { meters }
import ./field { Field }
import ./number_field { NumberField }

table lane_name(mode: Mode) -> Str {
  :walk => "Sidewalk"
  :bike => "Bike lane"
  :bus  => "Bus lane"
  :car  => "Car lane"
}

pub view LaneForm() {
  live opened = bookmark(plan.saved.lanes)
  live is_full = plan.street.lanes.size >= most_lanes

  // A new lane goes beyond the farthest one.
  fn add(mode: Mode) {
    near = limits_of<Setback>.nearest(plan.street.lanes.map(it => it.far()).max() else 0)
    added = Lane(lane_name(mode), mode, if mode == :walk { :both } else { :right }, near, 300, 200)
    if plan.change(it => it.lanes.push(added)) { @opened.set(plan.street.lanes.size - 1) }
  }

  fn remove(index: Size) {
    @opened.set(none)
    plan.change(it => _ = it.lanes.remove(index))
  }

  <div class="stack" tabindex="-1">
    <div class="row adders">
      for mode in Mode.all {
        <button
          class="small mode-{mode.name}"
          aria-label="Add a lane for {mode.label.lower_ascii()}"
          disabled={@is_full}
          on.click={add(mode)}
        >
          <Icon name={icons.plus}/>{mode.label}
        </button>
      }
    </div>
    if @is_full {
      <p class="muted">"A street holds up to {most_lanes} lanes."</p>
    }
    for index, listed in plan.street.lanes key index {
      is_open = @opened.index == index
      <div class="lane-card mode-{listed.mode.name}">
        <button
          class="plain"
          aria-label="Edit {listed.title()}"
          aria-expanded={is_open}
          on.click={@opened.set(if is_open { none } else { index })}
        >
          <strong>{listed.title()}</strong>
          <small>"{listed.mode.label}, {meters(listed.track().distance)} out"</small>
          <Icon name={if is_open { icons.chevron_up } else { icons.chevron_down }}/>
        </button>
        if is_open {
          <LaneFields index={index} shown={listed} on.remove={remove(index)}/>
        }
      </div>
    }
  </div>
}

view LaneFields(index: Size, shown: Lane, on.remove) {
  fn update(next: Lane, field: Text? = none) {
    plan.change(it => it.lanes[index] = next, field: field)
  }

  <div class="stack">
    <div class="fields">
      <label>
        "Name"
        <Field
          maxlength="30"
          value={shown.name}
          on.input={update(Lane { ..shown, name: value }, field: "lane {index}")}
        />
      </label>
      <label>
        "Direction"
        <select value={shown.flow} on.change={update(Lane { ..shown, flow: value })}>
          for flow in Flow.all { <option value={flow.name}>{flow.label}</option> }
        </select>
      </label>
      <NumberField
        label="From the wall"
        number={shown.near}
        limits={limits_of<Setback>}
        on.enter={update(Lane { ..shown, near: value })}
      />
      <NumberField
        label="Width"
        number={shown.width}
        limits={limits_of<LaneWidth>}
        on.enter={update(Lane { ..shown, width: value })}
      />
      <NumberField
        label="Speed"
        unit={:speed}
        number={shown.speed}
        limits={limits_of<Speed>}
        on.enter={update(Lane { ..shown, speed: value })}
      />
      <NumberField
        label="People each way"
        unit={:hourly}
        number={shown.people}
        limits={limits_of<People>}
        on.enter={update(Lane { ..shown, people: value })}
      />
      <NumberField
        label="Eye height"
        number={shown.eye_height}
        limits={limits_of<EyeHeight>}
        on.enter={update(Lane { ..shown, eye_height: value })}
      />
      <NumberField
        label="Head turn"
        unit={:degrees}
        number={shown.head_turn}
        limits={limits_of<HeadTurn>}
        on.enter={update(Lane { ..shown, head_turn: value })}
      />
    </div>
    <p class="muted">
      "Travelers keep to the middle of the lane. A head turn of 90° looks straight sideways."
    </p>
    <button class="ghost" on.click={on.remove()}><Icon name={icons.trash_2}/>"Remove lane"</button>
  </div>
}

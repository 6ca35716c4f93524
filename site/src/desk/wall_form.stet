// The wall's size and doors, and what's assumed about the people who look at it.
import icons { Icon }
import widgets/toasts
import ../rules/lane { Range, Slant }
import ../rules/limits { Limits, limits_of }
import ../rules/reading { Legibility, Pace, Pause }
import ../rules/wall { Door, Id, WallHeight, WallLength, unused_id }
import ../state/plan
import ../state/scroll
import ../units { meters }
import ./conflicts { describe }
import ./field { Field }
import ./number_field { NumberField }

fn resize(length: WallLength, height: WallHeight) {
  plan.change(it => it.wall.resize(length, height)) catch conflict {
    toasts.show("That would cut off {describe(conflict)}.", kind: :error)
  }
}

fn put_door(id: Id, door: Door) {
  plan.change(it => it.wall.put_door(id, door)) catch conflict {
    return toasts.show("That door would run into {describe(conflict)}.", kind: :error)
  }

  scroll.bring_into_view(door.left, door.right)
}

fn add_door() {
  door = plan.wall.room_for_door(scroll.middle)
    else return toasts.show("There's no room for another door.", kind: :error)
  put_door(unused_id(plan.wall.doors), door)
}

pub view WallForm() {
  <div class="stack">
    <label>
      "Street"
      <Field
        maxlength="60"
        value={plan.street.name}
        on.input={plan.change(it => it.name = copy value, field: "street")}
      />
    </label>
    <div class="fields">
      <NumberField
        label="Wall length"
        number={plan.wall.length}
        limits={limits_of<WallLength>}
        on.enter={resize(value, plan.wall.height)}
      />
      <NumberField
        label="Wall height"
        number={plan.wall.height}
        limits={limits_of<WallHeight>}
        on.enter={resize(plan.wall.length, value)}
      />
    </div>
    <h3>"Doors"</h3>
    for id in plan.wall.doors.keys().sorted() {
      door = plan.wall.doors.get(id) else continue
      <DoorFields id={id} door={door}/>
    }
    <button on.click={add_door()}><Icon name={icons.plus}/>"Add a door"</button>
    <Assumptions/>
  </div>
}

view DoorFields(id: Id, door: Door) {
  width = door.right - door.left

  <div class="door-row" role="group" aria-label="Door at {meters(door.left)}">
    <NumberField
      label="Door starts at"
      number={door.left}
      limits={Limits { low: 0, high: plan.wall.length - width }}
      on.enter={put_door(id, Door { left: value, right: value + width })}
    />
    <NumberField
      label="Door width"
      number={width}
      limits={Limits { low: 10, high: plan.wall.length - door.left }}
      on.enter={put_door(id, Door { ..door, right: door.left + value })}
    />
    <button
      class="ghost icon"
      aria-label="Remove the door at {meters(door.left)}"
      on.click={plan.change(it => it.wall.remove_door(id))}
    >
      <Icon name={icons.trash_2}/>
    </button>
  </div>
}

view Assumptions() {
  (eyesight, reader) = (plan.street.eyesight, plan.street.reader)

  <h3>"How people look and read"</h3>
  <div class="fields">
    <NumberField
      label="Shallowest angle"
      unit={:degrees}
      number={eyesight.slant}
      limits={limits_of<Slant>}
      on.enter={plan.change(it => it.eyesight.slant = value)}
    />
    <NumberField
      label="Farthest look"
      number={eyesight.range}
      limits={limits_of<Range>}
      on.enter={plan.change(it => it.eyesight.range = value)}
    />
    <NumberField
      label="Time to notice"
      unit={:seconds}
      number={reader.notice}
      limits={limits_of<Pause>}
      on.enter={plan.change(it => it.reader.notice = value)}
    />
    <NumberField
      label="Words read"
      unit={:pace}
      number={reader.pace}
      limits={limits_of<Pace>}
      on.enter={plan.change(it => it.reader.pace = value)}
    />
    <NumberField
      label="1 cm letters carry"
      number={reader.legibility}
      limits={limits_of<Legibility>}
      on.enter={plan.change(it => it.reader.legibility = value)}
    />
  </div>
}

// One press enters a number that's still being typed, and then acts on what was pressed.
//
// A number is entered as its field is left, which can sort a list, rewrap the lines above a button,
// or change what's suggested. Left to itself, the browser would do that in the middle of the press,
// which would then miss its control or act on the wrong thing. So:
//
// - A button, a label or a switch leaves the field at the click, and a drawing at the press.
// - What offers a place goes to the one that it showed when it was pressed.
// - A button that the number may enable can be pressed while that's being typed.
import browser

// An input that a press can leave. The browser also blurs it when the whole window loses the focus,
// as it does for another tab. That isn't leaving, since the painter comes back to the same field.
pub view Input(on.leave, ...input) {
  <input data-entry on.blur={if document.has_focus() { on.leave() }} .../>
}

fn open_field() -> HTMLElement? {
  field = try document.active_element
  if field.matches("[data-entry]") { field.as<HTMLElement>() } else { none }
}

fn leave_field() {
  if open_field() is some(field) { field.blur() }
}

// Other fields are left out, since they act at the press and need no click.
fn clickable_at(event: Event) -> HTMLElement? {
  target = try event.target_element
  if target.matches("select, input:not([type=checkbox])") { return none }
  (try target.closest("button, input, label")).as<HTMLElement>()
}

// A control that moved between the press and the release would lose its click. So the field keeps
// the focus until the click, and is left just before the control acts.
pub fn end_at_click(page: HTMLElement) {
  page.on_mousedown(
    press => if open_field() is not none and clickable_at(press) is not none {
      press.prevent_default()
    },
    capture: true,
  )

  page.on_click(
    click => if open_field() is not none and clickable_at(click) is some(control) {
      leave_field()
      control.focus(focus_visible: false, prevent_scroll: true)
    },
    capture: true,
  )
}

// A drawing acts at the press, before the browser has moved the focus. So the field is left first,
// which gives its number to what it was typed for. Only a `PlaceShape` hears the press before that.
pub fn end_at_press(drawing: Element) {
  drawing.on_pointerdown(
    press => if press.target_element?.closest("[data-place]") is none { leave_field() },
    capture: true,
  )

  drawing.on_pointerdown(_ => leave_field())
}

// A part of a drawing that offers a place, and has to say which before the number changes it.
pub view PlaceShape(children: view(), ...g) {<g data-place ...>children()</g>}

// A button that offers a place. By the click, the number may have put another place here, so it
// remembers the one that was pressed. It forgets that if the pointer slides off, or else a key
// would later go there. The number may even remove the button, which then only acts by `await`.
pub view PlaceButton(place: Int, on.choose: Int, children: view(), ...button) {
  var pressed: Int? = none

  <button
    on.mousedown={@pressed = place}
    on.mouseleave={@pressed = none}
    on.click={await on.choose(@pressed.take() else place)}
    ...
  >
    children()
  </button>
}

// Says whether any of these fields has typing that isn't entered yet. A disabled button hears no
// press, so one that depends on their numbers has to be enabled meanwhile.
pub view Fields(edit is_typing: Bool, children: view(), ...div) {
  <div
    on.input={@is_typing = true}
    on.change={@is_typing = false}
    on.focusout={@is_typing = false}
    ...
  >
    children()
  </div>
}

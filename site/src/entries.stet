// When a press ends the entry of a number. It's entered as its field is left, which can sort a
// list, rewrap the lines above a button, or change what's suggested.
import browser

fn open_field() -> HTMLElement? {
  field = try document.active_element
  if field.matches(".desk input:not([type=checkbox])") { field.as<HTMLElement>() } else { none }
}

fn leave_field() {
  if open_field() is some(field) { field.blur() }
}

// Other fields are left out, since they act at the press and need no click.
fn clickable_at(event: Event) -> HTMLElement? {
  target = try event.target_element
  if target.matches("select, input:not([type=checkbox])") { return none }
  (try target.closest("button, input, label")).as<HTMLElement>()
}

// A control that moved between the press and the release would lose its click. So the field keeps
// the focus until the click, and is left just before the control acts.
pub fn end_at_click(page: HTMLElement) {
  page.on_mousedown(
    press => if open_field() is not none and clickable_at(press) is not none {
      press.prevent_default()
    },
    capture: true,
  )

  page.on_click(
    click => if open_field() is not none and clickable_at(click) is some(control) {
      leave_field()
      control.focus(focus_visible: false, prevent_scroll: true)
    },
    capture: true,
  )
}

// A drawing acts at the press, before the browser has moved the focus. So the field is left first,
// which gives its number to what it was typed for. A suggestion says where it is before that.
pub fn end_at_press(drawing: Element) {
  drawing.on_pointerdown(
    press => if press.target_element?.closest(".suggested, .number") is none { leave_field() },
    capture: true,
  )

  drawing.on_pointerdown(_ => leave_field())
}

// A field to type in, whose typing belongs to the thing that the form is showing.
import ../entries
import ../state/cursors
import ../state/obstacles
import ../state/plan

// A lane or a door has fields of its own, so only the street that it's in can change under them.
live subject = "{plan.edition} {cursors.subject} {obstacles.chosen_index else -1}"

// The browser keeps a field's typing to undo, even after the page has put other text there. So
// each subject gets a new field, which takes over the focus if the last one had it.
pub view Field(...input) {
  var has_focus = false

  <entries.Input
    key={@subject}
    autofocus={@has_focus}
    on.focus={@has_focus = true}
    on.leave={@has_focus = false}
    ...
  />
}

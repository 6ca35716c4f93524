// The page's heading, and the commands that are about the whole street.
import icons { Icon }
import widgets/shortcuts { Command }
import ./state/cursors
import ./state/hand
import ./state/plan
import ./state/scroll

pub type Action = undo | redo

pub const commands: List<Command<Action>> = [
  Command { id: :undo, label: "Undo", keys: "mod+z" },
  Command { id: :redo, label: "Redo", keys: "mod+shift+z" },
]

pub fn run(chosen: Action) {
  hand.abandon()
  before = cursors.patch
  match chosen {
    :undo => plan.go_back()
    :redo => plan.go_forward()
  }

  if cursors.patch != before { scroll.show_cursors() }
}

pub view Masthead() {
  <header class="masthead">
    <hgroup>
      <h1>"Mural From the Street"</h1>
      <p>{plan.street.name}</p>
    </hgroup>
    <div class="row">
      <button
        class="ghost icon"
        aria-label="Undo"
        data-tip="Undo"
        disabled={not plan.can_undo}
        on.click={run(:undo)}
      >
        <Icon name={icons.undo_2}/>
      </button>
      <button
        class="ghost icon"
        aria-label="Redo"
        data-tip="Redo"
        disabled={not plan.can_redo}
        on.click={run(:redo)}
      >
        <Icon name={icons.redo_2}/>
      </button>
    </div>
  </header>
}

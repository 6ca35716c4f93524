// The page's heading, and the commands that are about the whole street.
import icons { Icon }
import uploads
import widgets/menus
import widgets/shortcuts { Command }
import ./help { Help }
import ./rules/example
import ./rules/street { Street }
import ./state/cursors
import ./state/draft
import ./state/files
import ./state/hand
import ./state/plan
import ./state/scroll

pub type Action = undo | redo

pub const commands: List<Command<Action>> = [
  Command { id: :undo, label: "Undo", keys: "mod+z" },
  Command { id: :redo, label: "Redo", keys: "mod+shift+z" },
]

pub fn run(chosen: Action) {
  hand.abandon()
  before = cursors.patch
  match chosen {
    :undo => if plan.undo() is some(step) { draft.after_undo(step) }
    :redo => if plan.redo() is some(step) { draft.after_redo(step) }
  }

  if cursors.patch != before { scroll.show_cursors() }
}

pub view Masthead() {
  var is_helping = false

  <header class="masthead">
    <hgroup>
      <h1>"Mural From the Street"</h1>
      <p>{plan.street.name}</p>
    </hgroup>
    <div class="row">
      <button
        class="ghost icon"
        aria-label="Undo"
        data-tip="Undo"
        disabled={not plan.can_undo}
        on.click={run(:undo)}
      >
        <Icon name={icons.undo_2}/>
      </button>
      <button
        class="ghost icon"
        aria-label="Redo"
        data-tip="Redo"
        disabled={not plan.can_redo}
        on.click={run(:redo)}
      >
        <Icon name={icons.redo_2}/>
      </button>
      <FileButtons/>
      <button aria-label="How it works" on.click={@is_helping = true}>
        <Icon name={icons.circle_question_mark}/><span class="wide-only">"How it works"</span>
      </button>
    </div>
  </header>
  if plan.is_unreadable {
    <p class="alert warning" role="alert">
      "The street that was saved in this browser couldn't be read, so this is the example."
    </p>
  }
  if @is_helping { <Help on.close={@is_helping = false}/> }
}

// Several versions of a street may have the same name.
fn describe(street: Street) -> Text {
  panels = street.wall.panels.size.with_noun("panel", "panels")
  "{street.name}, with {panels} and {street.obstacles.size.with_noun("obstacle", "obstacles")}"
}

view FileButtons() {
  <menus.Menu class="ghost" aria-label="New street">
    view label() {
      <Icon name={icons.file_plus}/><span class="wide-only">"New street"</span>
    }
    <menus.MenuItem on.click={files.switch_to(example.bare_street())}>"A bare wall"</menus.MenuItem>
    <menus.MenuItem on.click={files.switch_to(example.example_street())}>
      "The example street"
    </menus.MenuItem>
    for i, street in files.replaced key i {
      <menus.MenuItem class="replaced" on.click={files.switch_to(street)}>
        {describe(street)}
      </menus.MenuItem>
    }
  </menus.Menu>
  <uploads.FileButton
    class="ghost"
    aria-label="Open a file"
    accept=".json,application/json"
    multiple={false}
    on.files={for file in value { files.open(file) }}
  >
    <Icon name={icons.folder_open}/><span class="wide-only">"Open"</span>
  </uploads.FileButton>
  <button class="ghost" aria-label="Download" on.click={files.download()}>
    <Icon name={icons.download}/><span class="wide-only">"Download"</span>
  </button>
}

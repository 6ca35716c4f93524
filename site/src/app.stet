// A planner for a very long mural, which shows where on the wall people will really see it.
import browser
import widgets/shortcuts
import widgets/toasts
import widgets/tooltips
import ./desk/desk { Desk }
import ./desk/panel_list { PanelList }
import ./desk/summary { Readout }
import ./desk/travelers { Travelers }
import ./entries
import ./masthead { Masthead }
import ./ride/ride { Ride }
import ./stage/stage { Stage }
import ./state/hand

view Page() {
  var listener = shortcuts.Listener()

  fn hear(event: KeyEvent) {
    if event.key == "Escape" { hand.abandon() }
    if @listener.press(event, masthead.commands) is some(chosen) { masthead.run(chosen) }
  }

  <div class="app" on.mount={entries.end_at_click(element)} on.keydown={hear(event)}>
    <Masthead/>
    <Readout/>
    <main>
      <Stage/>
      <Ride/>
      <Desk/>
      <section class="results">
        <h2>"Who sees it"</h2>
        <Travelers/>
        <h2>"All the panels"</h2>
        <PanelList/>
      </section>
    </main>
    <toasts.ToastList/>
    <tooltips.Tooltips/>
  </div>
}

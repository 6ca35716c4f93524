// A planner for a very long mural, which shows where on the wall people will really see it.
import ./desk/panel_form { PanelForm }
import ./desk/summary { Summary }
import ./desk/travelers { Travelers }
import ./stage/stage { Stage }
import ./state/hand
import ./state/plan

view Page() {
  <div class="app" on.keydown.escape={hand.abandon()}>
    <header class="masthead">
      <hgroup>
        <h1>"Mural From the Street"</h1>
        <p>{plan.street.name}</p>
      </hgroup>
    </header>
    <main>
      <Stage/>
      <aside class="desk">
        <Summary/>
        <PanelForm/>
      </aside>
      <section class="results">
        <h2>"Who sees it"</h2>
        <Travelers/>
      </section>
    </main>
  </div>
}

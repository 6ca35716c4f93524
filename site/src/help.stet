// How to use the page, and what its figures mean.
import widgets/dialog

pub view Help(on.close) {
  <dialog.Dialog class="help" aria-label="How it works" on.close={on.close()}>
    <h2 tabindex="-1" autofocus>"How it works"</h2>
    <ol>
      <li>
        <strong>"Enter the street. "</strong>
        "Set the wall and its doors, the lanes, and what stands in between. Obstacles can be dragged on the map."
      </li>
      <li>
        <strong>"Find the good stretches. "</strong>
        "Drag the wall to pan it, and zoom with the buttons, a pinch, or Ctrl and the wheel. The strip at the top is the whole wall, and takes the arrow keys, + and −. Its gold band is tallest where obstacles cost least."
      </li>
      <li>
        <strong>"Measure a panel. "</strong>
        "Click one, or drag the two pink cursors. The arrow keys move a cursor by 10 cm, or a meter with Shift. Escape cancels a drag."
      </li>
      <li>
        <strong>"Try a better place. "</strong>
        "The numbered outlines are free stretches nearby with more readers, or as many and a longer view. Moving the cursors never moves a panel until you say so."
      </li>
      <li>
        <strong>"Swap two panels. "</strong>
        "Choose one, and press “Swap” in the other's row of “All the panels”. Each starts where the other did, if there's room."
      </li>
      <li>
        <strong>"Mark the picture and words. "</strong>
        "That switch gives each a box of its own, to drag or type within the panel. A box offers a better height if there is one."
      </li>
    </ol>
    <h3>"What the figures mean"</h3>
    <p>
      "A panel is "
      <strong>"wholly visible"</strong>
      " while both its ends are in a traveler's field of view and no obstacle hides any of it. Every obstacle is measured as a solid box, so leaves count as if nothing showed through."
    </p>
    <p>
      "It "
      <strong>"can be read"</strong>
      " if one unbroken look, from near enough to make out the letters, lasts long enough to notice it and read every word. Letters carry less far from the side, and when they're high above the eye. Nobody reads letters that don't fit the panel."
    </p>
    <p>
      "On a marked panel, only the words' box has to be seen for it to be read, and the letters have to fit that box. "
      <strong>"Picture seen for"</strong>
      " is the time that the picture's box is wholly visible, and suggestions go by that in place of the panel's."
    </p>
    <p>
      "These are chances to see. Passing traffic, crowds, phones and which side of the bus someone sits on aren't counted."
    </p>
    <footer><button class="primary" on.click={on.close()}>"Close"</button></footer>
  </dialog.Dialog>
}

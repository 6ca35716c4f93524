# Mural From the Street

A page for painters who have a very long wall, and want their faces and lettering where people will see them. It casts sight lines from walkers and bus riders going each way, past trees, kiosks and parked trucks, and draws the seconds of visibility under the wall.

It's written in Stet, whose pages are experimental. It has no server, and has been tried only in Chromium.

    stet run --watch    # serves it at http://127.0.0.1:8080, and needs Node 22.15 or later
    stet test           # runs the tests, many of them in Chromium
    stet prove          # proves the claims
    stet release        # writes the site to site/dist

## Using it

- **Enter the street** in the Wall, Lanes and Obstacles tabs, or begin with the example. Obstacles can be dragged any way on the map, with a mouse or a finger. It ends 10 m beyond the wall. One that's farther off can still hide it, so type its place.
- **Drag the wall** to pan it, and zoom with the buttons, a pinch, or Ctrl and the wheel. Point at the chart to read its seconds.
- **Measure** by clicking a panel or dragging the two cursors. The page says how long that stretch is wholly visible and who can read its words, and outlines up to three better stretches nearby. One that's off the view has its number at that edge, with an arrow, and a click there goes to it. A panel moves only when you press "Move it here" or "Swap". A new panel's design is kept until it's added to the wall, and "New" goes back to it. If the adding is undone, the design is kept again, unless another has been begun, which stays instead. A blank one doesn't count as begun. Redo leaves "New" blank, unless the design that's waiting differs from that panel's.
- **Mark the picture and words** to give each a box of its own, and have them judged where they're painted. Each box offers a better height, if there is one.
- **Swap two panels** by choosing one, and pressing "Swap" in the other's row of "All the panels".
- **Go past it** with any traveler, in real time and through their eyes.

The street is saved in the browser, and can be downloaded or opened as a file. The last 200 changes can be undone, until the page is reloaded or another tab changes the street. When a new street or a file takes a street's place, it's kept in the "New street" menu, which holds the last ten. If storage is too full for that, it isn't replaced, and a message says so. The untouched example or bare wall can always be replaced, as can any street in a browser that allows no storage at all. A tab that has missed another's change to the street catches up, and doesn't make its own.

Inside a field, Ctrl+Z and Ctrl+Shift+Z only undo and redo what was typed for the panel, obstacle, lane or street that's shown. That typing is forgotten when the form shows another, and after the page's Undo or Redo or another tab's change.

One click or tap enters a number that's still being typed, and then acts on what was pressed. A suggestion or an offered height goes to the place that it showed, at the size that's now entered, so its figure may no longer hold. "Move it here" and "Go back" can be pressed as soon as a place is being typed.

## The rules

These are proved for every street, apart from what's listed under "What's only tested". The proofs are about the calculations in site/src/rules, whenever they give an answer. Lengths are whole centimeters, and the sight lines use exact fractions. The terms are explained in the sections after this one.

### Seeing and reading

- **A panel is wholly visible only while no obstacle hides any of it.** Its time is what you'd get by checking each centimeter of the traveler's way. A centimeter counts exactly when both ends of the panel are in view, and no sight line to any point of it touches an obstacle, at the size that was entered. "Longest look" is the longest unbroken part of that time. Neither depends on the panel's design.
- **Adding an obstacle never increases viewing time.** It raises no time in "Who sees it", no average, no share of readers, and no part of the chart or of the gold band above the wall.
- **Words need one unbroken look.** A lane can read them exactly when they fit, and one clear look from near enough lasts the time that they need. That's a look at the whole panel, or at the words' box if it's marked. Every other verdict gives a true reason.
- **Nobody reads letters from farther than they carry, counting their height on the wall.** They're near enough exactly while the straight line from the eye to the farthest corner of the panel or the words' box, squared, is at most their head-on range times the traveler's distance from the wall. So no part of them is ever read from beyond that range. "Longest legible" is the longest clear look from near enough, and readers, verdicts, suggestions and offered heights all go by it.
- **Nobody reads letters that don't fit,** in any figure, verdict or suggestion. Each lane that ever sees the panel whole, or the words' box if it's marked, says "Letters don't fit". The warning offers the tallest letters that fit, from 5 cm to 5 m, if any do.
- **The figures add up.** Each lane counts once for each way that it flows. "Can be read by" is the people of the lanes that can read it, and the averages weigh each lane by its people.
- **The chart shows how long each half meter of wall is wholly visible,** which is never longer than in an empty street. The gold band is the share of an empty street's time that the obstacles leave.

### Placing panels

- **No panel on the wall overlaps a door or another panel.** A panel, a door or a new size of wall is refused exactly when it would break that rule, or leave something off the wall. Then nothing changes. Placing or removing one thing leaves the others alone.
- **A suggestion keeps the panel's exact width and heights, and never overlaps a door or another panel.** It's on the wall and within the chosen distance, and shows that stretch's own figures. It's better than the present place, unless that place is taken. There are three at most, with the best first, and they don't overlap.
- **No better stretch is missed, among those that are tried.** The page tries every half meter, and each place that's flush with a door, a panel or an end. A better one is left out only if it overlaps a suggestion that's at least as good, or there are three that are.
- **"No room" is true to the centimeter,** for a panel within the chosen distance, and for a new door anywhere on the wall.
- **A swap changes nothing but where those two panels start.** Each starts where the other did. It's refused exactly when either would then leave the wall, or overlap a door or any panel, and then nothing changes.
- **Swapping the same two again puts the wall back.** There's always room for that, whichever of them is chosen.

### The boxes of a marked panel

- **A box is always inside its panel.** It shrinks or slides only as far as it must, and is where it was left whenever there's room. Editing one box doesn't change the other, and switching them off and on changes neither.
- **Each lane sees a box for at least as long as the whole panel,** in all and at one look.
- **"Go past it" calls a panel or a box whole** exactly when it's in view and nothing hides any of it.
- **Words fit their box** just as they would a "Lettering only" panel of its size.
- **An offered height does as it says.** Pressing it gives just the figure that was offered, which is more readers for the words, or at least 0.2 s more for the picture. The box keeps its size and its place along the panel, and doesn't overlap the other. Words that don't fit get no offer.
- **The offer is the best of the heights that are tried,** and there's one whenever any of them is a gain. The figures for the heights that aren't offered are only tested.

### What's only tested

Several rules rest on these, and the proofs take them as given:

- **How far travelers can see.** "Farthest look" and the angles are measured along the ground, so a panel that's high up is in view for as long as a low one.
- **How many words there are, and whether letters of a given height fit.**
- **That the page gives the calculations the right street and panel, and shows their answers,** rounded down. That takes in all the drawings and controls.

These are only tested too:

- That a street is either still saved or not replaced.
- Saving, downloading, the menu of replaced streets, a new panel's design, Undo and two tabs.
- That typing or undoing in one thing's fields never changes another.
- That one press enters a number and then acts.
- "Seen whole for … so far", in "Go past it".
- What a message blames when a door, a wall's size or a swap is refused, and that a new door goes at the nearest free meter.
- Where the boxes start, which of them are shown, the warning that they overlap, and that a squeezed box's old place is kept until it's edited.
- That words which don't fit get the same suggestions as no words.

A file or a saved street is checked as it's read, and refused if it breaks one of the wall's rules. That's a check at run time, as are the limits on each number, and that the chart's rows are equally long.

The page tests compare figures and shapes with answers that were worked out by hand, for the plain street in site/src/helpers.tests. On generated streets, the clear runs are also compared with rays cast in floats, the suggestions with a look at every centimeter for room, and the offered heights with moving the box and reading its figure. On tours of the example at many widths and zooms, tests check that no cursor's line crosses text, that each ruler label is whole or left out, and that the suggestions' numbers are whole and clear of each other.

## The picture's box and the words' box

"Mark the picture and words" gives a panel a box for each, and it's then painted and judged by them. It's off until it's switched on. Switching it off keeps the boxes, which are saved, downloaded and undone with the design.

- **The boxes start** at full height, the picture's as the share that the fit rule gives it, and the words' as the rest. Each starts as the whole panel if the other holds nothing. That happens once, when the panel is first marked, so words that are added to a picture later overlap it until a box is changed.
- **A box that holds nothing is kept,** but isn't shown, measured or in the other's way. That's the picture's with "Lettering only", and the words' with no words, as with a lone dash.
- **A box keeps its distance from the panel's left edge, and its heights from the ground.** One that no longer lies within the panel slides in, and shrinks only if it must. It returns once there's room, unless it was edited meanwhile.
- **The chosen panel's boxes can be typed, or dragged** in steps of 10 cm. A "From left" that leaves too little room narrows the box. A box that fills its panel has nowhere to go, so a drag there moves the cursors.
- **Boxes may overlap,** which gets a warning and changes no figure. Two that only touch don't overlap.
- **A box is seen as a panel is,** with all of it in view and none hidden.
- **Reading needs one unbroken look at the words' box alone,** and the words must fit it as they would a "Lettering only" panel of its size. That decides the readers, the tallest letters, "Longest legible" and the verdicts. A lane that never has the box whole says "Never sees the words whole", and with no words every lane says "No words".
- **"Picture seen for"** is the time of the picture's box, averaged like the panel's. Suggestions carry the boxes along, and go by that time in place of the panel's. Readers still come first.
- **"Wholly visible", "Longest look", the chart, the map and the trip measure the whole panel.** While that isn't whole, the trip also says whether the words or the picture are.
- **Each box offers its best height,** and moves only when that's pressed. The page tries every 10 cm up and down from where it is, and flush with the panel's top and bottom, but nowhere that overlaps the other box. The words must gain readers, and the picture 0.2 s. Of those that do, it takes the most readers or tenths of a second, then the nearest, then the higher.

## Swapping two panels

In "All the panels", the chosen panel's row says "Chosen" and every other has "Swap". They have neither while a new panel is being drafted.

- **Each starts where the other started,** and keeps its width, heights, design and boxes. It's one change to save and to undo, and swapping the same two again puts the wall back.
- **The chosen panel is swapped as it is on the wall,** so a place or size that was only being tried is dropped. It stays chosen, and the page goes to it as it does when its name is clicked.
- **A swap that doesn't fit is refused.** The wider of the two may run into a door, a third panel, the wall's end or the narrower one's new place. The ticket doesn't say what happens then, and no panel may overlap a door or another. So a message says what's in the way, and the wall and the cursors stay as they were. Nothing is nudged or trimmed to fit.
- **A screen reader hears both names on each button,** and where that row's panel starts, since two may have the same name.

## What the page assumes

The brief leaves these open. The numbers for travelers and readers are guesses, which can be changed in the Lanes and Wall tabs.

- **Obstacles are solid boxes,** and a tree is a crown on a trunk. Heights count, so a bus rider sees over a car and a walker under a crown. Grazing a box counts as hidden.
- **Travelers keep to the middle of their lane** at a steady speed. They see the wall up to 50 m off, at 15° or more, and as far round as their head turns. A panel has to be in view at both ends, so a very wide one is never whole from the near sidewalk.
- **Words need one unbroken look** of a second, plus a third of a second for each. Only spaces come between words, so "pan,tierra" is one. A letter carries 3 m for each centimeter of its height, and less from the side, from above or from below.
- **Whether letters fit is an estimate, by one rule.** The words are set in capitals, and wrap only at spaces. Each letter, mark or space is three quarters as wide as the letters are tall, and each line takes 1.4 times their height. Unless the panel is marked, the picture takes 45% of its width, or as much as the panel's height if that's less, and "Lettering only" leaves the words the whole panel. They fit if every line leaves 15 cm on each side, and the lines together are no taller than the panel. Each of these lengths is rounded down to a centimeter.
- **Words that don't fit have no readers.** The panel says so wherever its readers would show, sorts as 0%, and gets the suggestions of a panel with no words. It can still be placed and saved. A warning offers the tallest letters that fit, but nothing shrinks them unasked. Text with no words in it, such as a lone dash, is just "No words".
- **The average and the share of readers** weigh each lane by its people an hour.
- **A stretch is better** if more people can read it, or as many can and it's visible for 0.2 s longer, or its picture is if that has a box. The page tries every half meter, and each place that's flush with a door, a panel or an end.
- **A door or a panel takes its stretch for the wall's whole height,** so nothing goes above either.
- **The chart is in whole half meters,** so if the wall ends partway through one, the last strip is for the half meter up to that end.
- **Passing traffic, crowds and attention aren't counted.** The seconds are chances to see.

## Limits

- **A better stretch can be missed.** The search keeps to half meters and flush places, since no street is measured more finely. So a gap between obstacles that the panel only just fits can fall between them. The page says so when it finds nothing.
- **A box is only offered heights,** and each is found with the other box where it is. So two that could swap places aren't told so.
- **Two doors may overlap.** That changes no figure, and each can still be removed.
- **Undo doesn't take back edits of a new panel's design.** It takes back the last change to the street, with no message, even if that's off the view.
- **Two edits of one field can be one Undo step.** That happens to words and names if nothing else in the street was changed in between, even if another panel was chosen. Neither Undo nor Redo reaches the wording between them.
- **A new panel keeps its design, but not its size.** "New" starts from wherever the cursors are.
- **A tab that's behind can save over a new panel's design,** without a word. Only the street is guarded against that.
- **Boxes are laid out for the size that's being tried,** if a panel is first marked then. They stay that way after "Go back", and switching them off and on doesn't lay them out again.
- **A height that's offered for a place that's only being tried changes the panel on the wall,** where it may do worse. "Go back" doesn't take it back.
- **Words that are joined by marks count as one,** so the readers of "ni-una-menos" can be overstated.
- **Looking through a full "New street" menu can cost a street.** Opening the oldest pushes it out to make room for the present one, and Undo doesn't put it back. Versions that differ only in words or places have the same label.
- **"Go past it" can leave out the neighboring panel,** and show bare wall there for most of the trip. No figure is affected.
- **A tap on the chart shows no seconds.** It moves the cursors, and a finger only gets the seconds while it's panning the wall.
- **Changes that don't fit in storage last only until a reload,** and the page says that they couldn't be saved. That includes adding a new panel, whose design has then left "New".
- **A browser that's killed can lose the last minute of changes,** since it writes what's saved to disk in its own time.
- **A street holds up to 1 km of wall, 8 lanes and 400 obstacles.** At those limits, a change to the street takes about a second to redraw, and a step of the cursors on a marked panel that's 20 m tall takes about 0.3 s.

## The code

In site/src, rules/ has the geometry and the claims, with their lemmas in rules/proofs, and state/ has what the page remembers. Whatever is typed in is a `Field`, from desk/field.stet, and entries.stet decides when a press ends a number's entry. The views are in stage/ (the wall, chart and map), desk/ (figures, forms and tables), ride/ (one traveler's trip) and art/ (the stand-in paintings).

It uses Stet's look, data tables, tabs, menus, dialog, toasts, tooltips, shortcuts, file button, icons, undo and gestures. These parts were left:
- extra/zoomable scales one picture both ways, and here several drawings share a scale along the wall only. Its buttons are used.
- widgets/range_slider spans a fixed range, and the cursors have to follow the wall as it's panned and zoomed.
- extra/panes would let the stage be resized, but its height is set by its drawings, and the page stacks on a phone.

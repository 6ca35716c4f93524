# Mural From the Street

This page is for painters who have a very long wall, and want their faces and lettering where people will see them. They enter the street, and the page casts sight lines from walkers and bus riders, past trees, kiosks and parked trucks. It then says how long each panel is seen, who can read it, and where it would do better.

## Running it

The page is written in Stet, whose pages are experimental. It has no server, and has been tried only in Chromium.

    stet run --watch    # serves it at http://127.0.0.1:8080, and needs Node 22.15 or later
    stet test           # runs the tests, many of them in Chromium
    stet prove          # proves the claims
    stet release        # writes the site to site/dist

## An example: finding Jaguar a better place

1. Open the page. A first visit shows the example street. If you see another, press "New street" and choose "The example street".
2. Click "Jaguar" under "All the panels". The two pink cursors go to its ends, at 140 m and 147 m.
3. Read its figures. Trees are in the way, so it's wholly visible for 0.9 s, and can be read by 25% of those who pass.
4. Look under "Better stretches", where the first is "25 m to the right, from 165 m". Press its "Try". The cursors go there and measure it, but Jaguar hasn't moved yet.
5. Press "Move it here". Jaguar is now at 165 m, where it's wholly visible for 5.2 s and can be read by 100%.

## Using it on your own wall

- **Enter the street** in the Wall, Lanes and Obstacles tabs. You can also drag an obstacle on the map, with a mouse or a finger. The map ends 10 m beyond the wall, but one that's farther off can still hide it, so type its place.
- **Drag the wall** to pan it, and zoom with the buttons, a pinch, or Ctrl and the wheel. Point at the chart to read its seconds.
- **Measure any stretch** by clicking a panel or dragging the cursors. Better stretches are outlined on the wall. One that's off the view has its number and an arrow at that edge, and a click there goes to it.
- **Press "New"** to design a panel, and then "Add it to the wall". A panel moves only when you press "Move it here" or "Swap".
- **Use "Go past it"** to pass the panel with any traveler, in real time and through their eyes.

## The rules, and which are proved

Each topic below lists what is proved for every street, and then what is only tested. The proofs are about the calculations in site/src/rules, whenever those give an answer. They take the tested rules as given. It's also only tested that the page gives the calculations the right street and panel, and shows their answers rounded down, which takes in every drawing and control.

Lengths are whole centimeters, and the sight lines use exact fractions. The numbers for travelers and readers are guesses, which you can change in the Lanes and Wall tabs.

### Seeing a panel

Obstacles are solid boxes, and a tree is a crown on a trunk. Heights count, so a bus rider sees over a car and a walker under a crown. Travelers keep to the middle of their lane at a steady speed. Passing traffic, crowds and attention aren't counted, so the seconds are chances to see.

These rules are proved:

- **A panel is wholly visible only while no obstacle hides any of it.** A centimeter of the traveler's way counts exactly when both ends of the panel are in view, and no sight line to any point of it so much as grazes an obstacle. "Longest look" is the longest unbroken part of that time. Neither depends on the panel's design.
- **Adding an obstacle never increases viewing time.** It raises no time in "Who sees it", no average, no share of readers, and no part of the chart or of the gold band above the wall.
- **The figures add up.** Each lane counts once for each way that it flows. "Can be read by" is the people of the lanes that can read it, and the averages weigh each lane by its people an hour.
- **The chart shows how long each half meter of wall is wholly visible,** which is never longer than in an empty street. Its last strip is the half meter up to the wall's end. The gold band is the share of an empty street's time that the obstacles leave.
- **"Go past it" calls a panel or a box whole** exactly when it's in view and nothing hides any of it.

These are only tested:

- **Travelers see the wall up to 50 m off,** at 15° or more, and as far round as their head turns. So a very wide panel is never whole from the near sidewalk. These are measured along the ground, so a high panel is in view for as long as a low one.
- **"Seen whole for … so far"** counts the time for which the trip has had the panel whole.

### Reading its words

Words take a second to notice, plus a third of a second for each. Seen head on, a letter carries 3 m for each centimeter of its height.

These rules are proved:

- **Words need one unbroken look.** A lane can read them exactly when they fit, and one clear look at the whole panel, from near enough, lasts the time that they need. Every other verdict gives a true reason.
- **Nobody reads letters from farther than they carry,** and they carry less from the side, above or below. They're near enough exactly while the line from the eye to the panel's farthest corner, squared, is at most their head-on range times the traveler's distance from the wall. "Longest legible" is the longest clear look from near enough. Readers, verdicts, suggestions and offered heights all go by it.
- **Nobody reads letters that don't fit,** in any figure, verdict or suggestion. Each lane that ever sees the panel whole says "Letters don't fit". The warning offers the tallest letters that fit, from 5 cm to 5 m, if any do.

These are only tested:

- **Only spaces come between words,** so "pan,tierra" is one, and the readers of "ni-una-menos" can be overstated. A lone dash counts as "No words", though it's painted unless the panel is marked.
- **Whether letters fit is an estimate.** The words are set in capitals, and wrap only at spaces. Each letter, mark or space is three quarters as wide as the letters are tall, and each line takes 1.4 times their height. The picture takes 45% of the panel's width, or as much as the panel's height if that's less, and "Lettering only" leaves the words all of it. They fit if every line leaves 15 cm on each side, and the lines together are no taller than the panel. Each length is rounded down to a centimeter.
- **A panel whose words don't fit can still be placed and saved,** and nothing shrinks them unasked. It says so wherever its readers would show, sorts as 0%, and gets the suggestions of a panel with no words.

### Placing it, and better stretches

A door or a panel takes its stretch for the wall's whole height. A stretch is better if more people can read it, or if as many can and it's visible for 0.2 s longer.

These rules are proved:

- **No panel on the wall overlaps a door or another panel.** A panel, a door or a new size of wall is refused exactly when it would break that rule, or leave something off the wall, and then nothing changes. Placing or removing one thing leaves the others alone.
- **A suggestion keeps the panel's exact width and heights, and never overlaps a door or another panel.** It's on the wall and within the chosen distance, and shows that stretch's own figures. It's better than the present place, unless that place is taken. There are three at most, with the best first, and they don't overlap.
- **No better stretch is missed, among those that are tried.** The page tries every half meter, and each place that's flush with a door, a panel or an end. A better one is left out only if it overlaps a suggestion that's at least as good, or there are three that are.
- **"No room" is true to the centimeter,** for a panel within the chosen distance, and for a new door anywhere on the wall.

These are only tested:

- **A refused door or size of wall gets a message** that names what's in the way.
- **A new door goes at the nearest free meter.**

A gap between obstacles that the panel only just fits can fall between the places that are tried, since no street is measured more finely. The page says so when it finds nothing.

### Swapping two panels

Choose one panel, and press "Swap" in another's row of "All the panels".

These rules are proved:

- **Each starts where the other did, and nothing else changes.** Both keep their widths, heights, designs and boxes.
- **A swap is refused exactly when either would leave the wall, or overlap a door or any panel,** including the other. Then nothing changes, so nothing is nudged or trimmed to fit.
- **Swapping the same two again puts the wall back.** There's always room for that, whichever is chosen.

These are only tested:

- **The chosen panel is swapped as it is on the wall,** so a place or size that was only being tried is dropped. It stays chosen, and the page goes to it. A swap is one change to save and to undo.
- **A refused swap gets a message** that names what's in the way, and the cursors stay where they were.
- **The chosen panel's row says "Chosen",** and no row says that or "Swap" while a new panel is being drafted. A screen reader hears both names on each button, and where that row's panel starts, since two may have the same name.

### Boxes for the picture and the words

"Mark the picture and words" gives each a box of its own, where it's painted and judged. It's off until you switch it on. The boxes are saved, downloaded and undone with the design.

On a marked panel, the rules for reading apply to the words' box in place of the panel. "Picture seen for" is the time of the picture's box, averaged like the panel's. Suggestions carry the boxes along, and go by readers and then by that time. "Wholly visible", "Longest look", the chart, the map and the trip still measure the whole panel.

These rules are proved:

- **A box is always inside its panel.** It keeps its distance from the panel's left edge, and its heights from the ground. It slides in or shrinks only as far as it must, and is where it was left whenever there's room. Editing one box doesn't change the other, and switching them off and on changes neither.
- **A box is seen as a panel is,** and each lane sees it for at least as long as the whole panel, in all and at one look.
- **Words fit their box** just as they would a "Lettering only" panel of its size.
- **An offered height does as it says.** Pressing it gives just the figure that was offered, which is more readers for the words, or at least 0.2 s more for the picture. The box keeps its size and its place along the panel, and doesn't overlap the other. Words that don't fit get no offer.
- **The offer is the best of the heights that are tried,** and there's one whenever any of them is a gain. The page tries every 10 cm up and down, and flush with the panel's top and bottom. It takes the most readers or tenths of a second, then the nearest, and then the higher.

These are only tested:

- **The boxes start at full height,** the picture's with its usual share of the width, and the words' with the rest. Either starts as the whole panel if the other holds nothing. That happens only when the panel is first marked, so words that are added later overlap the picture until a box is changed.
- **A box that holds nothing is kept,** but isn't shown, measured or in the other's way. That's the picture's with "Lettering only", and the words' with no words.
- **You can type a box, or drag it** in steps of 10 cm. A "From left" that leaves too little room narrows it. Dragging one that fills its panel moves the cursors. A squeezed box's old place is kept until it's edited.
- **A box goes to its offered height only when you press that.** The figures for the heights that aren't offered are only tested.
- **Boxes may overlap,** which gets a warning and changes no figure. Two that only touch don't overlap.
- **A lane that never has the words' box whole says "Never sees the words whole",** and with no words every lane says "No words". While the panel isn't whole, the trip says whether its words or its picture are.

### Saving, Undo and typing

All of these are only tested:

- **The street is saved in the browser,** and can be downloaded or opened as a file. A tab that has missed another's change catches up, and doesn't make its own.
- **A street is either still saved or not replaced.** When a new street or a file takes its place, it's kept in the "New street" menu, which holds the last ten. If storage is too full for that, a message says so. The untouched example or bare wall can always be replaced, as can any street in a browser that allows no storage at all.
- **The last 200 changes can be undone,** until the page is reloaded or another tab changes the street.
- **A new panel's design is kept until it's added to the wall,** and "New" goes back to it. Undoing the adding keeps it again, unless another has been begun, and a blank one doesn't count as begun. Redo leaves "New" blank, unless the design that's waiting differs from that panel's.
- **Typing or undoing in one thing's fields never changes another.** Inside a field, Ctrl+Z and Ctrl+Shift+Z only undo and redo what was typed for the panel, obstacle, lane or street that's shown. That typing is forgotten when the form shows another, and after the page's Undo or Redo or another tab's change.
- **One click or tap enters a number that's still being typed, and then acts.** "Move it here" and "Go back" can be pressed as soon as a place is being typed. A suggestion or an offered height goes to the place that it showed, at the size that's now entered, so its figure may no longer hold.

### The other checks

A file or a saved street is checked as it's read, and refused if it breaks one of the wall's rules. That's a check at run time, as are the limits on each number, and that the chart's rows are equally long.

The page tests compare figures and shapes with answers that were worked out by hand, and one of them follows the example above. On generated streets, the clear runs are compared with rays cast in floats, the suggestions with a look at every centimeter for room, and the offered heights with moving the box and reading its figure. At many widths and zooms, tests check that no cursor's line crosses text, that each ruler label is whole or left out, and that the suggestions' numbers are whole and clear of each other.

## Limits

- **A street holds up to 1 km of wall, 8 lanes and 400 obstacles,** and a file can have up to 1,000,000 bytes. On the largest street, a change takes about a second to redraw, and a step of the cursors on a marked panel that's 20 m tall takes about 0.3 s.
- **Two doors may overlap.** That changes no figure, and each can still be removed.
- **A box is only offered heights,** and each is found with the other box where it is. So two that could swap places aren't told so.
- **"Go back" doesn't take back what was done to the boxes at a place that was only tried.** Boxes that are first marked then stay laid out for that size, even if they're switched off and on. An offered height changes the panel on the wall, where it may do worse.
- **A new panel keeps its design, but not its size.** "New" starts from wherever the cursors are.
- **Undo doesn't take back edits of a new panel's design.** It takes back the last change to the street, with no message, even if that's off the view.
- **Two edits of the same words or name can be one Undo step,** if nothing else in the street was changed in between, even if another panel was chosen. Neither Undo nor Redo reaches the wording between them.
- **A tab that's behind can save over a new panel's design,** without a word. Only the street is guarded against that.
- **Changes that don't fit in storage last only until a reload,** and the page says that they couldn't be saved. So a new panel that's added with storage full is lost at a reload, since its design has left "New".
- **A browser that's killed can lose the last minute of changes,** since it writes to disk in its own time.
- **Looking through a full "New street" menu can cost a street.** Opening the oldest pushes it out to make room for the present one, and Undo doesn't put it back. Versions that differ only in words or places have the same label.
- **"Go past it" can leave out the neighboring panel,** and show bare wall there for most of the trip. No figure is affected.
- **A tap on the chart shows no seconds.** It moves the cursors, and a finger only gets the seconds while it's panning the wall.

## The code

Everything is in site/src, and each file's tests are beside it.

- **rules/** has the geometry and the claims, with their lemmas in rules/proofs. A number's limits are written only in its type, and `limits_of` in limits.stet reads them from there.
- **state/** has what the page remembers. The street and its Undo are in plan.stet, what's being measured is in cursors.stet, and the life of a new panel's design is in draft.stet.
- **The views** are in stage/ (the wall, chart and map), desk/ (figures, forms and tables), ride/ (one traveler's trip) and art/ (the stand-in paintings). Whatever is typed in is a `Field`, from desk/field.stet, and desk/readership.stet words a panel's readers.
- **entries.stet** has the rule for a press while a number is being typed, and the inputs and buttons that keep it.
- **The tests share three files.** They take their streets from streets.tests, drive the browser with helpers.tests, and read the tables with tables.tests.

The page uses Stet's look, data tables, tabs, menus, dialog, toasts, tooltips, shortcuts, file button, icons, undo and gestures. It leaves these parts:

- extra/zoomable scales one picture both ways, and here several drawings share a scale along the wall only. Its buttons are used.
- widgets/range_slider spans a fixed range, and the cursors have to follow the wall as it's panned and zoomed.
- extra/panes would let the stage be resized, but its height is set by its drawings, and the page stacks on a phone.

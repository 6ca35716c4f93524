# Reviews

## 2027-01-09, at 0135cb8

I drove the built page in Chromium, from 390 to 1920 px wide, with mouse, keys and emulated touch.

- **Figures and swaps.** On generated streets, every panel's figures, 197 suggestions and 480 swaps (252 of them refused) agreed with a separate model of README.md's rules. That model ignores height in distances, as the page does (bug 2).
- **Input.** Odd numbers and words, no lanes, a 1 cm panel, and files that are cut short, empty, opened twice, over a limit or against the wall's rules.
- **Saving.** Replacing a street and getting it back, 205 changes undone, full storage, a second tab that was frozen or behind the Back button, and a killed browser.
- **The limits.** With 1 km, 8 lanes and 400 obstacles, no change took over a second.

### Bugs, worst first

Each starts from the example street.

1. **Undoing "Add it to the wall" leaves the design to be lost.**
   - Input: press "New", type the words "Tierra y libertad" and the name "Zapata", and enter a start of 160 m. Press "Add it to the wall", and then Undo. The design shows as a new panel again, with "Add it to the wall". Choose Jaguar, move it to 152 m, and press "New".
   - Right: Zapata is there, as it would be if it had never been added. README.md says that a new panel's design is kept until it's added to the wall, and that "New" goes back to it.
   - Seen: a blank "New panel". Redo is disabled, and the design is nowhere in storage. A reload straight after the Undo loses it too.
2. **Letters high on the wall are read from farther than they carry.**
   - Input: make the wall 20 m high. Choose Ofrenda, and enter a letter height of 5 cm, a width of 3 m, a top of 20 m and a bottom of 19 m.
   - Right: 0%. README.md says that a letter carries 3 m for each centimeter of its height, so these carry 15 m. The near sidewalk's eyes are at 1.55 m, and never come within 17 m of the panel.
   - Seen: "Can be read by 25%", and "Can read it" both ways on the near sidewalk. "Longest legible" is 3.2 s, just as it is with the panel at 0.7 m.
3. **With the browser's storage full, replacing a street destroys the saved one.**
   - Input: rename a panel, so that the street is saved. Fill the rest of the site's local storage, as another page on the same host could. Choose "New street", then "A bare wall", and reload.
   - Right: the painters' street is still saved, as the present one or in the menu. README.md says that a replaced street is kept.
   - Seen: the bare wall is saved over it, and after the reload the menu doesn't have it. The page had said "The street that was here is under “New street”." It also said "Your changes couldn't be saved on this device", which doesn't tell them that the old street is what's at risk.
4. **A click in a list is lost if a number is still being typed.**
   - Input: in the Obstacles tab, choose the tree at 3 m and type 100 in "Starts at". Without Enter, click the kiosk at 52 m in the list. Or, in a window 1000 px wide, choose Jaguar, type 165 in "Starts at", and click Ofrenda's name in "All the panels".
   - Right: the number is entered, and what was clicked is chosen, as Ofrenda is at 1440 px.
   - Seen: the number is entered, but the tree, or Jaguar, stays chosen. A second click is needed.

### For the owner to decide

- **Should Undo take back changes to a new panel's design?** Move Jaguar to 165 m, press "New", enter a letter height of 20 cm, and press Undo. The letters stay at 20 cm, and Jaguar goes back to 140 m with no message, even if it's off the view.
- **Should boxes be laid out for a size that's only being tried?** Choose Jaguar, try a width of 3 m, switch on "Mark the picture and words", and press "Go back". The 7 m panel on the wall keeps boxes for 3 m, and has 0% with "The letters don't fit". Marked at its own size, it has 62%. Switching off and on doesn't lay them out again.
- **Should words that are joined by marks count as one?** README.md says that they do. So "ni-una-menos" needs a look of 1.4 s where three words need 2.0 s, which can overstate its readers.
- **Should a tab that's behind be kept from saving over a new panel's design?** It does so without a word if it never heard of the other tab's design, though the street is guarded against that. I only saw it by writing to storage unheard. A frozen tab and the Back button both caught up in Chromium.
- **The limits that README.md lists are as it says.** A browser that was killed a second after a change hadn't written it to disk, and two doors can be put in the same place. On the example, a search every 10 cm found no more readers than the half meters do, and at most 0.03 s more.

## 2027-01-09, a second look, at c48c4c4

I drove the built page in Chromium, from 320 to 1440 px wide, and looked where the review above didn't. The code hasn't changed since, so its four bugs are still open, and these are numbered on from them.

- **Boxes, the chart and the trip.** On 60 generated streets with a marked panel, 164 rows of "Who sees it", 820 strips of the chart, 656 readings of "Go past it" and 120 searches for a better height (38 with an offer) agreed with a separate model. "Play" keeps real time. I also looked at the traveler's view of a full wall.
- **Typing.** Ctrl+Z inside fields, going back to an earlier entry, a dead key's accent, and a number that's still being typed as a tab or a button is pressed.
- **Other controls.** Sorting the tables, double clicks, a pinch that begins as a drag, and a drag that's let go off the stage. About 5,000 random clicks, drags, keys and reloads in two tabs, by mouse and emulated touch, gave no panic, and the list of panels always matched what was saved.
- **Saving.** Storage that's blocked, a saved street that can't be read (a copy stays in storage), a file with a byte order mark, and a full "New street" menu.
- **The limits.** With "Farthest look" at 200 m and "Shallowest angle" at 5°, as well as 8 lanes and 400 obstacles, a change took under 2 s.

### Bugs, worst first

Each starts from the example street.

5. **Ctrl+Z in a field writes one panel's words on another.**
   - Input: choose Jaguar, select all of its words, and press Backspace. Choose Ofrenda, click in "Words" or "Letter height", and press Ctrl+Z.
   - Right: Jaguar gets its words back, or nothing happens. Ofrenda was never edited, so there's nothing to undo on it.
   - Seen: Ofrenda's words become "Viven en la memoriaAquí seguimos", and its readers go from 100% to 0%. That's saved, and Jaguar stays blank. Clearing Jaguar's name in the same way gives a panel called "OfrendaJaguar".
6. **One Undo takes back two separate edits, and the wording between them is lost.**
   - Input: choose Jaguar, and change its words to "Ni una menos". Choose Ofrenda, choose Jaguar again, and change its words to "Ya basta". Press the Undo button.
   - Right: "Ni una menos". That edit was finished and saved before another panel was chosen, and README.md says that the last 200 changes can be undone.
   - Seen: "Aquí seguimos", with Undo disabled. Redo gives "Ya basta", so neither reaches "Ni una menos". The street's name does the same across two visits to the Wall tab.
7. **The traveler sees bare wall where the next panel is.**
   - Input: move Jaguar to 99.5 m, so that it ends half a meter before Quinto sol. Choose Quinto sol, and in "Go past it" choose "Near sidewalk →". Press "Play", or put the slider halfway.
   - Right: Jaguar fills the left of the picture, since the walker is right beside it. README.md says that the trip is seen through their eyes.
   - Seen: that part of the wall is blank for the first 87% of the trip, and then Jaguar appears all at once. On a full wall it happens both ways along the near sidewalk. No figure is affected.

### For the owner to decide

- **Should a height that's offered for a place that's only being tried change the panel on the wall?** Mark Jaguar, and enter a letter height of 30 cm and a top of 2 m for the words' box, which gives 67%. Try a start of 150 m, press "Move the words up to 2.4 m: read by 87%", and then "Go back". Jaguar is still at 140 m, but now has 25%.
- **Should looking through a full "New street" menu cost a street?** With ten kept and an edited street open, open the oldest, press Undo and reload. The oldest is gone for good, and the menu has a copy of the open street in its place. Versions that differ only in words or places all have the same label, so opening them is the only way to tell them apart.
- **Should a new panel keep its size as well as its design?** Press "New", type some words, and enter a start of 176 m and a width of 14 m. Choose Quinto sol, and press "New". The words are back, but on a panel that's 6 m wide.
- **Should a tap on the chart show its seconds?** On a phone, a tap moves the cursors, and a still finger shows nothing. The seconds show only while a finger is panning the wall.

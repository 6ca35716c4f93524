# Reviews

## 2027-01-09, at 0135cb8

I drove the built page in Chromium, from 390 to 1920 px wide, with mouse, keys and emulated touch.

- **Figures and swaps.** On generated streets, every panel's figures, 197 suggestions and 480 swaps (252 of them refused) agreed with a separate model of README.md's rules. That model ignores height in distances, as the page does (bug 2).
- **Input.** Odd numbers and words, no lanes, a 1 cm panel, and files that are cut short, empty, opened twice, over a limit or against the wall's rules.
- **Saving.** Replacing a street and getting it back, 205 changes undone, full storage, a second tab that was frozen or behind the Back button, and a killed browser.
- **The limits.** With 1 km, 8 lanes and 400 obstacles, no change took over a second.

### Bugs, worst first

Each starts from the example street.

1. **Undoing "Add it to the wall" leaves the design to be lost.**
   - Input: press "New", type the words "Tierra y libertad" and the name "Zapata", and enter a start of 160 m. Press "Add it to the wall", and then Undo. The design shows as a new panel again, with "Add it to the wall". Choose Jaguar, move it to 152 m, and press "New".
   - Right: Zapata is there, as it would be if it had never been added. README.md says that a new panel's design is kept until it's added to the wall, and that "New" goes back to it.
   - Seen: a blank "New panel". Redo is disabled, and the design is nowhere in storage. A reload straight after the Undo loses it too.
2. **Letters high on the wall are read from farther than they carry.**
   - Input: make the wall 20 m high. Choose Ofrenda, and enter a letter height of 5 cm, a width of 3 m, a top of 20 m and a bottom of 19 m.
   - Right: 0%. README.md says that a letter carries 3 m for each centimeter of its height, so these carry 15 m. The near sidewalk's eyes are at 1.55 m, and never come within 17 m of the panel.
   - Seen: "Can be read by 25%", and "Can read it" both ways on the near sidewalk. "Longest legible" is 3.2 s, just as it is with the panel at 0.7 m.
3. **With the browser's storage full, replacing a street destroys the saved one.**
   - Input: rename a panel, so that the street is saved. Fill the rest of the site's local storage, as another page on the same host could. Choose "New street", then "A bare wall", and reload.
   - Right: the painters' street is still saved, as the present one or in the menu. README.md says that a replaced street is kept.
   - Seen: the bare wall is saved over it, and after the reload the menu doesn't have it. The page had said "The street that was here is under “New street”." It also said "Your changes couldn't be saved on this device", which doesn't tell them that the old street is what's at risk.
4. **A click in a list is lost if a number is still being typed.**
   - Input: in the Obstacles tab, choose the tree at 3 m and type 100 in "Starts at". Without Enter, click the kiosk at 52 m in the list. Or, in a window 1000 px wide, choose Jaguar, type 165 in "Starts at", and click Ofrenda's name in "All the panels".
   - Right: the number is entered, and what was clicked is chosen, as Ofrenda is at 1440 px.
   - Seen: the number is entered, but the tree, or Jaguar, stays chosen. A second click is needed.

### For the owner to decide

- **Should Undo take back changes to a new panel's design?** Move Jaguar to 165 m, press "New", enter a letter height of 20 cm, and press Undo. The letters stay at 20 cm, and Jaguar goes back to 140 m with no message, even if it's off the view.
- **Should boxes be laid out for a size that's only being tried?** Choose Jaguar, try a width of 3 m, switch on "Mark the picture and words", and press "Go back". The 7 m panel on the wall keeps boxes for 3 m, and has 0% with "The letters don't fit". Marked at its own size, it has 62%. Switching off and on doesn't lay them out again.
- **Should words that are joined by marks count as one?** README.md says that they do. So "ni-una-menos" needs a look of 1.4 s where three words need 2.0 s, which can overstate its readers.
- **Should a tab that's behind be kept from saving over a new panel's design?** It does so without a word if it never heard of the other tab's design, though the street is guarded against that. I only saw it by writing to storage unheard. A frozen tab and the Back button both caught up in Chromium.
- **The limits that README.md lists are as it says.** A browser that was killed a second after a change hadn't written it to disk, and two doors can be put in the same place. On the example, a search every 10 cm found no more readers than the half meters do, and at most 0.03 s more.

# Reviews

## 2027-01-08, of commit 795dff1

I played the built page in Chromium, by mouse, keys and touch. I found four bugs, all in the controls or the layout, and no wrong verdict.

- About 2,900 random steps over all 74 races agreed with a separate brute-force model, on the cut, the sketch, Undo and what's stored. They included 587 verdicts, with their coats, fits, spots, words and twelve pictures.
- Every twin race's planned cut won when drawn in one shaky drag, as did 12 cuts that weren't planned.
- I also tried damaged, full and blocked storage, two tabs, Back, odd addresses, interrupted drags, two fingers, pressing things twice, the slowest known cut, and 490 sizes of window.

A dot (q, r) is drawn on the board at x = 100q + 50r, y = 86.6r. The window is 1280 by 800 unless another size is given.

### Bugs, worst first

**1. Pressing Undo twice after Sketch it throws away the cut, and every step of Undo.**

- **Input:** In race 1, drag from (-1, 0) to (1, 0), and then from (1, 0) to (2, 0). At the verdict, choose Sketch it. Tab to Undo, and press Enter twice, or Space twice.
- **Right answer:** The first drag's two edges are back, as they are with Ctrl+Z. README.md says that "Undo steps back through cuts and sketching in one order".
- **What it did:** The first press brought back the verdict, and the second pressed Cut again, even 0.12 s later. The outline was uncut, Undo was disabled, and `cut/1` had no edges. Only the faint last try was left, and Cut again can't be undone.
- **With a pointer too:** In race 8, drag from (-1, 2) to (3, 2), and from (2, -1) to (-1, 2). Choose Sketch it, and click Undo twice without moving, 0.55 s apart. The second click lands on Cut again, with the same loss. So do two taps 0.5 s apart at 390 by 844. A true double click does no harm.

**2. Back shows a race's old work, and the next stroke overwrites the newer work.**

- **Input:** In one tab, open `?race=1` and drag from (-1, 0) to (0, 0). Go to `?race=2` by its address, and then to `?race=1` again. Drag from (-1, 1) to (1, 1), and shade the eight cells of the fourth row. Press Back twice. Drag from (0, 0) to (1, 0), shade one cell, and reload.
- **Right answer:** Back shows the three cut edges and the eight shaded cells. Rule 5 says that a race opens with just the cut and the sketch that the player left in it, and there's only one tab.
- **What it did:** Back showed one edge and no shading. After the reload there were two edges and one shaded cell. The other two edges and the shaded row were gone for good, with no warning.

**3. A double click in Races cuts the race that it opens.**

- **Input:** With nothing stored, open race 1 and choose Races. Double-click the middle of "9. Three in a Furrow".
- **Right answer:** Race 9 opens uncut (rule 5). The player hasn't yet seen its board, and meant no cut.
- **What it did:** The second click cut off a bristle. The tally read "38 gold" and "1 teal", and that cut was saved. Race 7 got a slit in the same way. Undo takes it back.

**4. In the narrowest desktop windows, the triplets' counts are out of view.**

- **Input:** Open race 8 in a window of 360 by 550, in a browser whose scroll bar takes up room (15 pixels here).
- **Right answer:** The counts show with the board, as README.md promises for any window of at least 360 by 550.
- **What it did:** The tools took two rows, and the counts and Cut it out were below the window, with the counts from y = 555 to 591. It happened at widths of 360 to 364 and heights of 550 to 660, and races 9, 12 and 72 do it too. A phone of that size is fine.

### For the owner to decide

I saw each of these. They look deliberate, but could cost a player something.

- **A win has no Undo button.** Only Ctrl+Z brings back the sketch that a win wipes, so a player on a phone can't.
- **A reload at a failed verdict loses the whole cut,** though it may be one cell from winning. So does a visit to another race.
- **A second tab overwrites the first's work without a word.** If it was opened before a sketch was made, then Sketch it and Undo in it leave a blank sketch stored.
- **With storage full, a cut is lost without a notice.** One more stroke erases even the part that had been saved, and the race then reloads uncut.
- **If the stored wins are damaged, all of them vanish without a notice.** The next win starts a new list, and the old text is kept under `wins.unread`, which the page never offers back.
- **A screen reader isn't given the outline,** so the game can't be played without sight.

## 2027-01-08, second review, of commit 9dd0fa2

The code hasn't changed since the review above, so its bugs are still open. I looked where it didn't, in the built page in Chromium, with touch emulated. I found three smaller bugs, all in what's in view. No valid cut lost, and I found no new way to lose work.

- I played all 74 races in a row twice, by Next race. Once was with the keyboard's knife alone, and once with the pencil and the paper, by touch at 375 by 553. Every race was won, and recorded under its own number.
- In every race, the hints agreed with a separate model: the whole cut is valid, the half is part of it, and the words say how its pieces lie.
- The slowest verdict of 240 random cuts of the three largest triplets took 0.15 s. With work kept in every race, Races marked all 74 in about 2 s.
- These did no harm: shortcuts under a dialog, Caps Lock, Ctrl+Z on the slider, a win after Back with newer wins stored, dark mode, forced colors, and a double click or tap on Cut again, Sketch it, Undo and Next race in 11 sizes of window.

### Bugs, worst first

**1. An arrow key at the board's edge scrolls the board out of view, and the keys go on cutting it.**

- **Input:** Open race 1 at 640 by 400, which is 1280 by 800 zoomed to 200%. Press K, and hold Down for 15 presses, or about a second. Then press Up three times, and D.
- **Right answer:** The knife stops at the edge, and the board stays in view. README.md says that "The arrows move the knife", and that the whole board shows in a window of this size.
- **What it did:** From the sixth press on, each one scrolled the page by 40 pixels, until none of the board showed. Up moved the knife and didn't scroll back, and D cut an edge that couldn't be seen. The page scrolls with the pencil too, and at 568 by 320 and 360 by 550. At 1280 by 600 just the top of the board is lost.

**2. On a small board, a clash that lies beyond a corner has no mark.**

- **Input:** Open race 51 at 375 by 553. Shade the last cell of the bottom row. Take up the teal sheet, and drag from (0, 0) to (0, 4).
- **Right answer:** A red arrow points to the clash. README.md says that each is marked, and "one that's out of view is marked at the board's edge".
- **What it did:** The counts said "1 clash", and no arrow could be seen. It's the same at 568 by 320. With the sheet one dot to the left or right the arrow shows, and at 390 by 844 part of it does. By my reckoning from the outlines, 15 of the races from 40 on have such a place at 375 by 553.

**3. With the browser's font set larger, the counts are out of view in small windows.**

- **Input:** Set the browser's font size to 20, which is Chromium's Large. Open race 1 at 360 by 550.
- **Right answer:** The counts show with the board, as README.md promises for any window of that size.
- **What it did:** The counts began 58 pixels below the window. Race 8's are out of view at 390 by 664 too, and with a font size of 24, both races' are at 568 by 320. Unlike bug 4 above, this needs no scroll bar, and happens to twins.

### For the owner to decide

I saw each of these.

- **Show noses can look like one hedgehog.** In 23 races, including 4, 6 and 12, two noses are on the same dot. In race 4 the hint looks like a single face, with one nose and two eyes.
- **A pinch on the board cuts it.** In race 72 at 375 by 553, spreading two fingers from the board's middle didn't zoom. It cut three edges, and saved them.
- **A tap that slips a little does nothing.** In race 74 at 375 by 553, a tap on the line from (0, 0) to (1, 0) was ignored if the finger slid down by 6 to 12 pixels. The browser still counted it as a click.
- **The first hint moves the Hint button.** At 1280 by 800, a second click in the middle of where it was misses Show noses.

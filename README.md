# Two Identical Hedgehogs

A puzzle after the tale of the hare and the hedgehog. Cut one bristly outline into two pieces of exactly the same shape, then watch one turn over and settle onto the other. If they differ, red spots show what the hare would notice. Twelve races tell the tale, with triplets from the eighth, and rematches go on to race 74.

    stet run    # serves the page, and prints its address

- **Drag** from dot to dot to cut, and drag back before you let go to mend. **Tap** a line to cut or mend just that one.
- **With a keyboard,** tab to the outline. The arrows move the knife, and W, E, A, D, Z and X cut. K, P and T take up the tools, and How to play has their keys.
- **Pencil and Paper** let you shade one hedgehog and watch its twin grow on a tracing, which you slide, turn and flip. **Cut it out** cuts between the colors, the verdict follows your sketch, and **Sketch it** turns a failed cut into a sketch.
- **Hint** first says how the hedgehogs lie, then shows their noses, half the cut, and all of it.
- **Races** opens any race, as does an address such as `?race=8`. The browser remembers your wins, and each race's unfinished cut and sketch.

It's written in Stet, whose pages are experimental, and it has only been tried in Chromium.

## The rules

1. Pieces match only if they're connected, and coincide cell for cell after a slide, a turn or a flip.
2. Every valid cut wins, including those that the generator didn't plan.
3. A failed cut is shown in the alignment with the fewest mismatched cells, and for triplets, with the fewest red triangles that this count allows.
4. A race is marked as won only when the player finishes a valid cut of it, whatever is stored among the kept cuts and sketches.
5. A race opens with just the unfinished cut that the player left in it, or uncut, and never with another race's. The same goes for its sketch.
6. Cut it out is enabled just when the shading and its copies divide the outline into connected, identical hedgehogs, and it then wins.
7. Every valid cut can be sketched and cut out, planned or not.
8. The pencil, the paper and a stored sketch never change the cut or win a race by themselves.
9. After Cut it out, every cell keeps its color from the sketch, and each piece goes back the way that its sheet was laid.
10. With no sketch, a verdict depends on the pieces alone: the first is gold, and the judge chooses the fit.

Where SPEC.md is silent, the page does this:

- Cells are connected by edges, and not by corners.
- A cell is mismatched unless every other piece has a cell in the same place. So if two triplets share a cell that the third lacks, that counts as two cells, in one red triangle.
- A verdict takes under a second to work out, however lopsided the cut.
- The knife stops once there's a piece for each hedgehog, and the cut is judged when you let go. A slit that separates nothing is ignored.
- **Choosing a race never changes a cut or a sketch.** The board ignores the rest of a double click or tap that began on a button, or that closed a dialog. That's a press in the same place within half a second, or one that the browser counts as part of a double click.
- **Zooming never changes a cut or a sketch.** Two fingers zoom the page, on the board as beside it. A second finger drops the drag wherever it lands, and nothing more changes until every finger has lifted. One finger on the board never scrolls the page.
- A drag is dropped if the browser takes the pointer away, as a context menu does.
- In any window of at least 568 by 320, or at least 360 by 550, the whole board shows without scrolling, and is at least 240 pixels wide. The tools, Turn, Flip and the counts show with it, or else a verdict's headline does. A verdict doesn't scroll the page, so its other words and its buttons may be below the fold.
- A notice, such as that a win couldn't be saved, comes at once. It has its own place by the verdict's headline or after the tools, so it covers nothing, and all of the above is still in view. The page scrolls to a new notice only if it would be out of sight.
- While the board has the focus, the arrows and Space never scroll the page. With Ctrl, Alt or Command they're the browser's own shortcuts, and are left to it.
- One press of a key gives one hint, however long it's held. The same goes for shading a cell, Lay, Lift, Turn and Flip.
- The keyboard's knife and pencil stay where they were through a verdict, Undo and Cut again. Only a change of race or a reload starts them afresh.
- Keys go by letter, as the knife's labels say. A key that doesn't type a letter from A to Z, as on a Russian keyboard, counts as the letter in its position on a US keyboard. That covers the knife's six keys and all the shortcuts. The arrows, Escape, Tab and Enter keep their jobs, even where a layout puts them among the letters.
- A win counts whether or not you took hints.
- The page needs eyesight: a screen reader is given the verdicts, but not the outline.
- A failed verdict's spots are red, and each is ringed with its piece's coat. The page explains two spots in one triangle whenever there are any.
- Each of the twelve small pictures is labeled with what was done to the teal piece. As with the paper, a flip is left to right, and it comes before the turn.
- Races shows every outline, and marks each race that would open with a cut or a sketch.

The pencil and the paper:

- The player holds the knife, the pencil or a sheet of paper. Twins have a teal sheet, and triplets a plum one too. A race opens with the knife, and Cut again hands it back.
- The sketch always shows on the board, and never hides the cut or a hint.
- A tap of the pencil shades one of the outline's cells gold, or rubs it out. A drag does to every cell that it crosses what it did to the first of the outline's.
- A sheet is a copy of the outline, and shows the shading in its own color. Taking it up doesn't lay it. Lay does, squarely on the outline, as does a press on the board, and Lift takes it off.
- A drag from anywhere on the board slides the sheet that's held. Turn turns it 60° clockwise, and Flip flips it left to right, both about the dot nearest its middle.
- A sheet can lie anywhere that it shares a cell with the outline. A drag, a turn or a flip that would take it off leaves it in the nearest such place.
- A clash is a triangle that has several colors, or has a color and is outside the outline. Each is marked and counts once, and one that's out of view is marked at the board's edge. A bare cell is one of the outline's that has no color.
- Cut it out replaces any cut with the borders between the colors. It needs every sheet laid, no clash, no bare cell and the shading in one piece. If only the last is missing, the page says so.
- Sketch it, at a failed verdict, clears the cut, shades just the gold piece, lays each sheet as in the closest fit, and hands over the pencil.
- Undo steps back through cuts and sketching in one order. A drag is one step, as is Sketch it, Cut it out, or one press of a key or a button. Changing tools is none.
- **Pressing Undo again never throws away the cut, or the steps of Undo.** The button keeps the focus when it brings back a verdict, and as it steps back past it. It's first in its row, and Cut again and Sketch it stay to its right in every window. Any other verdict gives the focus to Cut again or Next race.
- Any drag can be dropped, by Escape, Undo or a change of tools. Turn, Flip, Lay, Lift and Cut it out act on the sketch as it shows, so they first end a drag of the pencil or the paper where it is.
- Clear clears the cut if the knife is held, and otherwise the sketch, lifting the sheets.
- Any win wipes the sketch, and Undo brings it back. A failed verdict and Cut again leave it.
- The counts may wrap, but never between a number and its word.

A verdict follows the sketch that was on the board when the cut was finished, by the knife or by Cut it out:

- Gold goes to the piece with the most gold cells, and it stays put. For triplets, teal goes to whichever of the other two has more teal cells. A cell with several colors counts for each.
- A tie goes to the piece that comes first, which is the one with the leftmost cell, or the highest of those. Until the verdict, the board colors the pieces in that order, whatever is sketched.
- With every sheet laid, the player's own fit is preferred. In it, each piece goes back by just the reverse of its sheet's slide, turn and flip.
- **Rule 3 outranks that preference.** The player's fit is shown only if no other has fewer mismatched cells, or for triplets, as few in fewer red triangles. Otherwise, or with a sheet lifted, the judge chooses the whole fit, and the coats still follow the sketch.
- The words, the tally, the spots, the hedgehogs in the field, the twelve small pictures and Sketch it all go by these coats and this fit. The marked picture shows just the fit that's on the board.
- A verdict doesn't change when a win wipes the sketch, on Replay, or when Undo brings it back.

A half-made cut is kept, and so is a sketch:

- Each race keeps its own unfinished cut, slits included, through a reload or a visit to another race. Undo, Clear and Cut again change what's kept.
- A race that's left at a verdict opens uncut.
- **In one tab, a race shows the work that was last left in it, however you come back.** If its kept cut or sketch has changed since its page was left, Back and Forward open it as a reload would, with nothing to undo. Otherwise a page that the browser has held on to is just as it was.
- A drag that's still held isn't kept. Nor are hints, the faint last try, or the steps that Undo could take back. Cut again can't be undone.
- With two tabs on one race, the later change is the one kept. A tab never drops another race's cut.
- If a kept cut is damaged, isn't all inside its outline, or would already be finished, that race opens uncut. Other races and the wins are unharmed.
- A sketch is kept in the same way, sheets included, and apart from the cut. It outlasts a failed verdict. One that's damaged, is shaded outside its outline or has a sheet off it is dropped whole, and the cut is unharmed.
- If storage is full or blocked, play goes on without a notice, and cuts last until a reload. A race whose last change couldn't be saved then opens uncut, and not with an earlier cut.

## What's proved

These rules are proved for every race, cut and sketch. The files are in site/src/rules, and those marked ../ are in site/src.

**The proofs don't cover the pointer, the keys, the buttons, Undo, what's drawn, or the browser's storage.** So it's only tested that the page hands these rules the right cut and sketch, and shows and saves their answers. Nor is the code proved never to panic or hang.

Cutting:

- **The knife cuts or mends just the edge that it's given.** It refuses only an edge that isn't inside the outline, or a further cut once each hedgehog has a piece. There are never more pieces than hedgehogs (sheet.stet).
- **The pieces are the ones that you cut.** Each cell is in exactly one piece, each piece is connected, and the outline comes apart along the cut and nowhere else (pieces.stet).
- **Every valid cut can be made, and wins,** from an uncut outline, in any order and with any stray slits (winning.stet).

The verdict:

- **There's a verdict just when each hedgehog has a piece. It's a win just when the pieces coincide** after a slide, a turn or a flip, whether or not that cut was planned (sheet.stet and verdict.stet).
- **No alignment has fewer mismatched cells than the verdict's,** whatever is sketched, and its leftovers are exactly those cells. The gold piece stays put. For triplets, no alignment with as few mismatched cells has fewer red triangles (verdict.stet).
- **Gold goes to the piece with the most gold cells,** and for triplets, teal to whichever of the other two has more teal cells. A tie goes to the piece that's listed first (coats.stet). That this is the leftmost is only tested.
- **With every sheet laid, the verdict has your own fit whenever no other is closer.** Otherwise the judge chooses the fit. With no sketch, the verdict depends on the pieces alone (sheet.stet).
- **Each of the twelve small pictures has the right count,** which is the least for its turn and flip. The one with the verdict's turn and flip has just the verdict's fit (attempts.stet).
- **No slide, turn or flip is missed, and none distorts a piece.** Cells are neighbors just when they share an edge (motion.stet and grid.stet).

The pencil and the paper:

- **The pencil changes just the cell that it's given,** and only inside the outline (sketch.stet).
- **A laid sheet always overlaps the outline,** and goes exactly where it's put if that place overlaps it (sketch.stet and paper.stet).
- **The clashes and the bare cells are exactly those described above,** and no clash counts twice (sketch.stet).
- **A sketch can be cut out just when** every sheet is laid, nothing clashes or is bare, and the shading is in one piece. The rules also tell when only the last is missing (tracing.stet).
- **Cutting it out always wins.** Every cell keeps its color, and each piece goes back the way that its sheet was laid (tracing.stet).
- **Every valid cut has a sketch that cuts out into just its pieces** (tracing.stet). That you can move the sheets to the places it needs is only tested.

What's kept:

- **Only a valid cut of a race can be recorded as a win** (../progress.stet and ../game.stet). That every win does get recorded, and under the right race, is only tested.
- **Saving a cut or a sketch never touches the wins, and saving a sketch never touches a cut.** Nothing but those three is saved (../app.stet, ../saved_cuts.stet and ../saved_sketches.stet). That one race's work never overwrites another's is only tested.
- **Whatever is stored, a race never opens with a finished cut,** so it can't open at a verdict or a win (../saved_cuts.stet).
- **The text that's saved for an unfinished cut, or for a sketch, reads back whole in its own race,** and as blank in any other. A finished cut reads back as uncut (cut_text.stet and sketch_text.stet).
- **A kept cut or sketch that doesn't fit its race is dropped whole,** and never used in part (sheet.stet and sketch.stet). Reading it out of a damaged text is only tested.

The first two rules on what's kept rely on Stet's model of a page, which is experimental.

## What's checked as it runs

When a race opens, the page checks that its outline is in one piece and has two or three hedgehogs, and would panic if not. The tests open all 74. The judge of triplets would panic if it found no alignment that matched even one cell, and a sheet would if no slide could bring it back onto the outline.

## What's only tested

- That each of the 74 outlines has no hole or pinch, and can be won.
- That each is still the outline in rules/outlines.txt, in the browser too. Wins are saved by race number, so **a change to the generator mustn't change that file.** The rematches' pictures are drawn from it.
- That a tap, a drag or a key picks the edges, the cells or the slide that you meant, even when a gesture is quick or is interrupted.
- That a double click or tap on a race, Next race, Cut again or Sketch it, or beside a dialog, does just what one press does.
- That a pinch zooms, that several fingers change nothing, and that one still works when zoomed. Touch has only been emulated.
- That the page draws and says what the verdict holds, including where the pieces land, the spots and their rings, and the twelve small pictures and their labels. The tests have triplets that are slid, turned and flipped, and a piece with a hole.
- That a verdict follows the sketch that was on the board, through a win's wiping it, Replay and Undo, and that the tally, the field and the marked picture go by it.
- That Turn and Flip go the right way, and that Sketch it lays each sheet as in the closest fit.
- That the board draws the sketch and its clashes, under the cut and the hints, and that the page says its counts, and enables Cut it out just when the sketch is ready.
- That the pencil and the paper never change the cut or win a race by themselves. It's proved only of the step that keeps their changes, which saves no cut and records no win.
- That each win is written under its race's number and read back, and that you're told if there's no room for it.
- That a cut or a sketch is saved at each change and at no other time, and comes back, with two tabs or a full storage too. Blocked storage has only been tried by hand, with cuts.
- That Back and Forward show a race's latest work, on a random walk among five pages, and leave a page alone if its race hasn't changed.
- That Races marks just the races that have work kept. The marks come one race to a frame, since each needs its outline grown.
- That the arrows and Space don't scroll from the board, with any tool.
- That Russian, German and Dvorak keys count as they should, and that a held key gives one hint.
- That a verdict takes under a second, on the slowest cut that was found with its coats in any order, and that the paper keeps up with the pointer in the largest race.
- That the board, the tools, the counts and a verdict's headline fit, in 89 sizes of window, and that the pieces stay in view when the verdict comes. They fit with a notice showing too, and it covers none of them. At 568 by 320, each count stays with its word.
- That one key on Undo retraces every step, verdicts included, and that in those 89 sizes Cut again is never above or below where Undo was.
- Hints, Undo, Clear, that a win wipes the sketch, where the keyboard's knife is left, and that the buttons' labels can be seen.

The hare's run and the other decorations have only been looked at.

    stet prove --thorough
    stet test --thorough --scripts    # the pointer's tests and the scripts in test/ need Chromium

## The code

| In site/src | What it has |
|-|-|
| rules/ | The grid, cuts, sketches, the judge and the generator, with no vars or views |
| rules/proofs/ | The lemmas that the rules' claims need |
| geometry/ | Points, SVG paths, a piece's flight, and finding a face for any piece |
| game.stet, playback.stet | The page's state |
| progress.stet, saved_cuts.stet, saved_sketches.stet, shelf.stet | What the browser keeps: the wins under `wins`, and race 8's work under `cut/8` and `sketch/8` |
| commands.stet, keys.stet | The shortcuts, and which letter a key counts as |
| double_press.stet | Which presses are just the rest of a double click or tap |
| words.stet, story.stet | What the page says |
| views/ | The drawings and controls, each with its styles |

The page uses Stet's look, icons, dialog, notices, shortcuts and extra/undo. It leaves out extra/zoomable, whose drag would compete with the knife's, and toasts, since a verdict should stay until it has been studied. It leaves out extra/gestures, since a second finger mustn't join a drag and the browser does the zooming, and tabs, since the tools all work on one board and have no panels. Cuts and sketches go straight into `Storage`, because a slot's key is fixed and `storage.records` only loads after the page has opened.

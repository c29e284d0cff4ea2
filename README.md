# Two Identical Hedgehogs

A puzzle after the tale of the hare and the hedgehog. Cut one bristly outline into two pieces of exactly the same shape, then watch one turn over and settle onto the other. If they differ, red spots show what the hare would notice. Twelve races tell the tale, with triplets from the eighth, and rematches go on to race 74.

    stet run    # serves the page, and prints its address

- **Drag** from dot to dot to cut, and drag back before you let go to mend. **Tap** a line to cut or mend just that one.
- **With a keyboard,** tab to the outline. The arrows move the knife, and W, E, A, D, Z and X cut. K, P and T take up the tools, and How to play has their keys.
- **Pencil and Paper** let you shade one hedgehog and watch its twin grow on a tracing, which you slide, turn and flip. **Cut it out** cuts between the colors, the verdict follows your sketch, and **Sketch it** turns a failed cut into a sketch.
- **Hint** first says how the hedgehogs lie, then shows their noses, half the cut, and all of it.
- **Races** opens any race, as does an address such as `?race=8`. The browser remembers your wins, and each race's unfinished cut and sketch.

It's written in Stet, whose pages are experimental, and it has only been tried in Chromium.

## The rules

1. Pieces match only if they're connected, and coincide cell for cell after a slide, a turn or a flip.
2. Every valid cut wins, including those that the generator didn't plan.
3. A failed cut is shown in the alignment with the fewest mismatched cells, and for triplets, with the fewest red triangles that this count allows.
4. A race is marked as won only when the player finishes a valid cut of it, whatever is stored among the kept cuts and sketches.
5. A race opens with just the unfinished cut that the player left in it, or uncut, and never with another race's. The same goes for its sketch.
6. Cut it out is enabled just when the shading and its copies divide the outline into connected, identical hedgehogs, and it then wins.
7. Every valid cut can be sketched and cut out, planned or not.
8. The pencil, the paper and a stored sketch never change the cut or win a race by themselves.
9. After Cut it out, every cell keeps its color from the sketch, and each piece goes back the way that its sheet was laid.
10. With no sketch, a verdict depends on the pieces alone: the first is gold, and the judge chooses the fit.

Where SPEC.md is silent, the page does this:

- Cells are connected by edges, and not by corners.
- A cell is mismatched unless every other piece has a cell in the same place. So if two triplets share a cell that the third lacks, that counts as two cells, in one red triangle.
- A verdict takes under a second to work out, however lopsided the cut.
- The knife stops once there's a piece for each hedgehog, and the cut is judged when you let go. A slit that separates nothing is ignored.
- A drag is dropped if the browser takes the pointer away, as a context menu does.
- In any window of at least 568 by 320, or at least 360 by 550, the whole board shows without scrolling, and is at least 240 pixels wide. The tools, Turn, Flip and the counts show with it, or else a verdict's headline does. A verdict doesn't scroll the page, so its other words and its buttons may be below the fold.
- One press of a key gives one hint, however long it's held. The same goes for shading a cell, Lay, Lift, Turn and Flip.
- The keyboard's knife and pencil stay where they were through a verdict, Undo and Cut again. Only a change of race or a reload starts them afresh.
- Keys go by letter, as the knife's labels say. A key that doesn't type a letter from A to Z, as on a Russian keyboard, counts as the letter in its position on a US keyboard. That covers the knife's six keys and all the shortcuts. The arrows, Escape, Tab and Enter keep their jobs, even where a layout puts them among the letters.
- A win counts whether or not you took hints.
- The page needs eyesight: a screen reader is given the verdicts, but not the outline.
- A failed verdict's spots are red, and each is ringed with its piece's coat. The page explains two spots in one triangle whenever there are any.
- Each of the twelve small pictures is labeled with what was done to the teal piece. As with the paper, a flip is left to right, and it comes before the turn.
- Races shows every outline, and marks each race that would open with a cut or a sketch.

The pencil and the paper:

- The player holds the knife, the pencil or a sheet of paper. Twins have a teal sheet, and triplets a plum one too. A race opens with the knife, and Cut again hands it back.
- The sketch always shows on the board, and never hides the cut or a hint.
- A tap of the pencil shades one of the outline's cells gold, or rubs it out. A drag does to every cell that it crosses what it did to the first of the outline's.
- A sheet is a copy of the outline, and shows the shading in its own color. Taking it up doesn't lay it. Lay does, squarely on the outline, as does a press on the board, and Lift takes it off.
- A drag from anywhere on the board slides the sheet that's held. Turn turns it 60° clockwise, and Flip flips it left to right, both about the dot nearest its middle.
- A sheet can lie anywhere that it shares a cell with the outline. A drag, a turn or a flip that would take it off leaves it in the nearest such place.
- A clash is a triangle that has several colors, or has a color and is outside the outline. Each is marked and counts once, and one that's out of view is marked at the board's edge. A bare cell is one of the outline's that has no color.
- Cut it out replaces any cut with the borders between the colors. It needs every sheet laid, no clash, no bare cell and the shading in one piece. If only the last is missing, the page says so.
- Sketch it, at a failed verdict, clears the cut, shades just the gold piece, lays each sheet as in the closest fit, and hands over the pencil.
- Undo steps back through cuts and sketching in one order. A drag is one step, as is Sketch it, Cut it out, or one press of a key or a button. Changing tools is none.
- Any drag can be dropped, by Escape, Undo or a change of tools. Turn, Flip, Lay, Lift and Cut it out act on the sketch as it shows, so they first end a drag of the pencil or the paper where it is.
- Clear clears the cut if the knife is held, and otherwise the sketch, lifting the sheets.
- Any win wipes the sketch, and Undo brings it back. A failed verdict and Cut again leave it.
- The counts may wrap, but never between a number and its word.

A verdict follows the sketch that was on the board when the cut was finished, by the knife or by Cut it out:

- Gold goes to the piece with the most gold cells, and it stays put. For triplets, teal goes to whichever of the other two has more teal cells. A cell with several colors counts for each.
- A tie goes to the piece that comes first, which is the one with the leftmost cell, or the highest of those. Until the verdict, the board colors the pieces in that order, whatever is sketched.
- With every sheet laid, the player's own fit is preferred. In it, each piece goes back by just the reverse of its sheet's slide, turn and flip.
- **Rule 3 outranks that preference.** The player's fit is shown only if no other has fewer mismatched cells, or for triplets, as few in fewer red triangles. Otherwise, or with a sheet lifted, the judge chooses the whole fit, and the coats still follow the sketch.
- The words, the tally, the spots, the hedgehogs in the field, the twelve small pictures and Sketch it all go by these coats and this fit. The marked picture shows just the fit that's on the board.
- A verdict doesn't change when a win wipes the sketch, on Replay, or when Undo brings it back.

A half-made cut is kept, and so is a sketch:

- Each race keeps its own unfinished cut, slits included, through a reload or a visit to another race. Undo, Clear and Cut again change what's kept.
- A race that's left at a verdict opens uncut.
- A drag that's still held isn't kept. Nor are hints, the faint last try, or the steps that Undo could take back. Cut again can't be undone.
- With two tabs on one race, the later change is the one kept. A tab never drops another race's cut.
- If a kept cut is damaged, isn't all inside its outline, or would already be finished, that race opens uncut. Other races and the wins are unharmed.
- A sketch is kept in the same way, sheets included, and apart from the cut. It outlasts a failed verdict. One that's damaged, is shaded outside its outline or has a sheet off it is dropped whole, and the cut is unharmed.
- If storage is full or blocked, play goes on without a notice, and cuts last until a reload. A race whose last change couldn't be saved then opens uncut, and not with an earlier cut.

## What's proved

These hold for any race and any cut, whenever the code returns. It isn't proved never to panic or hang. The files are in site/src/rules.

- **The knife cuts or mends just the edge that it's given.** It refuses only an edge that isn't inside the outline, or one that comes after the last piece, and there are never more pieces than hedgehogs (sheet.stet).
- **The pieces are the ones that you cut.** Each cell is in exactly one piece, each piece is connected, and the shape comes apart along the cut and nowhere else (`split` in pieces.stet).
- **There's a verdict just when each hedgehog has a piece, and it's a win if, and only if, they coincide** after some slide, turn or flip (`Sheet.verdict`, and `judge` in verdict.stet). The judge never sees the plan.
- **Every valid cut can be made, and wins.** Give the knife its edges on a fresh outline, in any order and with any stray slits, and the verdict is a win (winning.stet).
- **No alignment has fewer mismatched cells than the verdict's,** and the cells that it lists as left over are exactly the mismatched ones. The gold piece stays where it is, and for triplets, that covers both moving pieces together. It holds whatever is sketched.
- **For triplets, no alignment with as few mismatched cells turns fewer triangles red** (`red_triangles` in verdict.stet).
- **The verdict has just the pieces that were cut, with gold and teal given out by the sketch as the rules say,** and a tie going to the piece that's listed first (coats.stet). That this is the leftmost is only tested.
- **With every sheet laid, the verdict has the player's own fit whenever no other is closer.** Otherwise it's the judge's own for those coats. **With no sketch, it's just the judge's verdict on the pieces as they were cut** (`Sheet.verdict`, and `own_fit` in sketch.stet).
- **After Cut it out, every cell keeps its color, and each piece goes back by just the reverse of its sheet's motion** (`cutting_out_keeps_the_sketch` in tracing.stet). That the page hands the verdict the right sketch is only tested.
- **Each of the twelve counts that twins are shown is right for its alignment,** and is the least for its turn and flip. Given a closest fit, the alignment for its turn and flip is just that fit (attempts.stet).
- **The slides, turns and flips are exactly the moves of the grid that keep every distance,** and a cell goes where its corners go (motion.stet). Two cells are neighbors just when they share two corners, and an edge parts just the two cells that have both its ends (grid.stet).
- **A cut is handed over as a win only if it solves its own race,** whose outline is the generator's for that number. When a cut changes, the condition for handing it over is true just if it's a win (`reward` in ../game.stet, and `record_win` in ../progress.stet). The only other code that may save anything is that for kept cuts and sketches, which writes only its own race's key, and never the wins (../saved_cuts.stet and ../saved_sketches.stet). This relies on Stet's model of a page, which is experimental.
- **Whatever is stored, a kept cut is never loaded finished,** so it can't bring a verdict or a win (`load` in ../saved_cuts.stet). Its edges are taken up whole if they're all inside the outline, none is repeated and they leave too few pieces, and otherwise none is (`Sheet.resume`).
- **The text of an unfinished cut reads back as just that cut in its own race, and as uncut in any other.** That of a finished cut reads back as uncut (cut_text.stet). Saving that text at each change, and fetching it again, is only tested.
- **A sketch is ready to cut out just when** every sheet is laid, each of the outline's cells has exactly one color, no other triangle has any, and the shading is in one piece. It's called scattered just when only the last fails (`readiness` in tracing.stet). That the button and the words follow this is only tested.
- **Cutting out a ready sketch always gives a win, whose pieces are just its colors.** No other sketch gives a cut (`cut_out`).
- **Every valid cut has a sketch that's ready, and whose colors are just its pieces.** It's made by shading cells and laying sheets (`traced`). That Turn, Flip, a drag and the keys can bring a sheet to any such place is only tested.
- **The clashes and the bare cells are exactly those that the rules name,** and no clash is listed twice (sketch.stet).
- **The pencil changes just the cell that it's given, and only inside the outline. A laid sheet always overlaps the outline,** and goes exactly where it's put whenever that overlaps (sketch.stet and paper.stet).
- **The text of a sketch reads back whole in its own race, and as blank in any other.** Stored cells and sheets are taken up whole if they're sound, and otherwise none is (sketch_text.stet, and `Sketch.resume`).
- **Keeping a change to the sketch never saves a cut or records a win** (`keep_sketch` in ../game.stet), and saving a sketch never writes a cut's key. That the pencil and the paper leave the cut on the board alone is only tested.

The proofs begin at an edge, a cell, a sheet's place or a stored text, and end at a verdict or at a call that saves. No claim covers the pointer, the keys, what's drawn, or what the browser's storage does.

## What's checked as it runs

When a race opens, the page checks that its outline is in one piece and has two or three hedgehogs, and would panic if not. The tests open all 74. The judge of triplets would panic if it found no alignment that matched even one cell, and a sheet would if no slide could bring it back onto the outline.

## What's only tested

- That each of the 74 outlines has no hole or pinch, and can be won.
- That each is still the outline in rules/outlines.txt, in the browser too. Wins are saved by race number, so **a change to the generator mustn't change that file.** The rematches' pictures are drawn from it.
- That a tap, a drag or a key picks the edges, the cells or the slide that you meant, even when a gesture is quick or is interrupted.
- That the page draws and says what the verdict holds, including where the pieces land, the spots and their rings, and the twelve small pictures and their labels. The tests have triplets that are slid, turned and flipped, and a piece with a hole.
- That a verdict follows the sketch that was on the board, through a win's wiping it, Replay and Undo, and that the tally, the field and the marked picture go by it.
- That Turn and Flip go the right way, and that Sketch it lays each sheet as in the closest fit.
- That the board draws the sketch and its clashes, under the cut and the hints, and that the page says its counts.
- That a win is then written under its race's number and read back, and that you're told if there's no room for it.
- That a cut or a sketch is saved at each change and at no other time, and comes back, with two tabs or a full storage too. Blocked storage has only been tried by hand, with cuts.
- That Races marks just the races that have work kept. The marks come one race to a frame, since each needs its outline grown.
- That Russian, German and Dvorak keys count as they should, and that a held key gives one hint.
- That a verdict takes under a second, on the slowest cut that was found with its coats in any order, and that the paper keeps up with the pointer in the largest race.
- That the board, the tools, the counts and a verdict's headline fit, in 89 sizes of window, and that the pieces stay in view when the verdict comes. At 568 by 320, each count stays with its word.
- Hints, Undo, Clear, that a win wipes the sketch, where the keyboard's knife is left, and that the buttons' labels can be seen.

The hare's run and the other decorations have only been looked at.

    stet prove --thorough
    stet test --thorough --scripts    # the pointer's tests and the scripts in test/ need Chromium

## The code

| In site/src | What it has |
|-|-|
| rules/ | The grid, cuts, sketches, the judge and the generator, with no vars or views |
| rules/proofs/ | The lemmas that the rules' claims need |
| geometry/ | Points, SVG paths, a piece's flight, and finding a face for any piece |
| game.stet, playback.stet | The page's state |
| progress.stet, saved_cuts.stet, saved_sketches.stet, shelf.stet | What the browser keeps: the wins under `wins`, and race 8's work under `cut/8` and `sketch/8` |
| commands.stet, keys.stet | The shortcuts, and which letter a key counts as |
| words.stet, story.stet | What the page says |
| views/ | The drawings and controls, each with its styles |

The page uses Stet's look, icons, dialog, shortcuts and extra/undo. It leaves out extra/zoomable, whose drag would compete with the knife's, and toasts, since a verdict should stay until it has been studied. It leaves out extra/gestures, since a second finger mustn't join a drag, and tabs, since the tools all work on one board and have no panels. Cuts and sketches go straight into `Storage`, because a slot's key is fixed and `storage.records` only loads after the page has opened.

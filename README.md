# Two Identical Hedgehogs

This is a puzzle that you play in a browser. In the old tale, two identical hedgehogs fool a hare by waiting at opposite ends of a race. Here they're curled up together in one outline, on a grid of triangular cells. You cut the outline into two pieces of exactly the same shape, and then watch one turn over and settle onto the other. There are 74 races, and from the eighth on, some hide triplets.

## How to start it

You need Stet, and node 22.15 or later. Run this in the project's folder, and open the address that it prints:

    stet run

The page has only been tried in Chromium. It needs eyesight, since a screen reader is given the verdicts but not the outline.

## How to win race 1

Your first visit opens race 1, which looks like this:

          o   o
         / \ / \
    o---o   o   o
     \           \
      o   o   o   o---o
     /               /
    A   o   o   o   B
     \               \
      o   o   o   o---o
     /           /
    o---o   o   o
         \ / \ /
          o   o

Its top half is a mirror image of its bottom half. Press on the dot at A, drag straight across to B, and let go. One half flips onto the other, and the page says "The hare is fooled!" To win with the keyboard instead, press K, then the Down arrow twice, and then D four times.

If your pieces differ, red spots show what the hare would notice, and you can choose Cut again. To mend a cut, drag back before you let go, or tap the line.

When you're stuck, Hint says how the hedgehogs lie, and then shows their noses, half the cut, and all of it. You can also shade one hedgehog with the Pencil, and see its twin appear on the tracing Paper. How to play explains the tools and their keys. Races opens any race, as does an address that ends in `?race=8`.

## Rules that must always hold

1. Pieces match only if they're connected by edges, and coincide cell for cell after a slide, a turn or a flip.
2. Every valid cut wins, planned or not, and can also be sketched and cut out.
3. A failed cut is shown in the alignment with the fewest mismatched cells, and for triplets, with the fewest red triangles that this count allows.
4. A race is marked as won only when the player finishes a valid cut of it, whatever is stored. The pencil, the paper and a stored sketch never change the cut or win a race by themselves.
5. Cut it out is enabled just when the shading and its copies divide the outline into connected, identical hedgehogs. It then wins, every cell keeps its color, and each piece goes back the way that its sheet was laid.
6. A verdict depends only on the pieces and on any sketch that was there when the cut was finished. It's the same on Replay, when Undo brings it back, and once a win has wiped the sketch.
7. In one tab, a race shows just the unfinished cut and the sketch that were last left in it, however you come back, Back and Forward included. It never shows another race's work, and no tab drops another race's.
8. Pressing Undo again never throws away the cut, or the steps of Undo.
9. Choosing a race never changes a cut or a sketch.
10. Zooming never changes a cut or a sketch.

## The other rules

### Cuts and verdicts

- The knife stops once there's a piece for each hedgehog, and the cut is judged when you let go, in under a second. Neither a stray slit nor a hint spoils a win.
- A cell is mismatched unless every other piece has a cell in the same place. Each gets a red spot, ringed with its piece's coat. If two triplets share a cell that the third lacks, that red triangle has two spots, and the page explains them.
- Gold goes to the piece with the most gold cells in the sketch, and it stays put. For triplets, teal goes to whichever of the other two has more teal cells. A cell with several colors counts for each. A tie goes to the piece with the leftmost cell, or the highest of those, and the board colors the pieces in that order until the verdict.
- With every sheet laid, each piece goes back by the reverse of its sheet's slide, turn and flip, if rule 3 allows that fit. Otherwise the judge chooses the whole fit.
- The words, the tally, the spots, the field, the twelve small pictures and Sketch it all go by these coats and this fit. Each picture's label says what was done to the teal piece, with any flip first, and the marked one shows the fit that's on the board.

### The pencil and the paper

- You hold the knife, the pencil or a sheet of paper. Twins have a teal sheet, and triplets a plum one too. A race opens with the knife, and Cut again hands it back.
- A tap of the pencil shades one of the outline's cells gold, or rubs it out. A drag does to every cell that it crosses what it did to the first of the outline's. The sketch always shows, and never hides the cut or a hint.
- A sheet is a copy of the outline, and shows the shading in its own color. It stays off the board until Lay or a press on the board puts it squarely on the outline, and Lift takes it off.
- A drag from anywhere on the board slides the sheet that's held. Turn turns it 60° clockwise, and Flip flips it left to right, both about the dot nearest its middle. If it would then share no cell with the outline, it goes to the nearest place where it does.
- A clash is a triangle that has several colors, or has a color and is outside the outline. Each counts once and is marked, at the board's edge if it's out of view. A bare cell is one of the outline's that has no color.
- Cut it out replaces any cut with the borders between the colors. It needs every sheet laid, no clash, no bare cell and the shading in one piece. If only the last is missing, the page says so.
- Sketch it, at a failed verdict, clears the cut, shades just the gold piece, lays each sheet as in the closest fit, and hands over the pencil.
- Clear clears the cut if the knife is held, and otherwise the sketch, lifting the sheets. A win wipes the sketch too, but a failed verdict and Cut again don't.

### Undo, drags and keys

- Undo steps back through cuts and sketching in one order, and brings back a sketch that a win wiped. A step is a drag, or one press of a key or a button that changes either. Cut again can't be undone.
- A verdict gives the focus to Cut again or Next race, and leaving it gives the focus to the board. But the Undo button keeps the focus when it brings back a verdict, and as it steps back past that one. Cut again and Sketch it stay to its right in every window.
- A drag is dropped by Escape, Undo, a change of tools, a second finger anywhere on the page, or the browser's taking the pointer. Turn, Flip, Lay, Lift and Cut it out first end a drag of the pencil or the paper where it is.
- Two fingers zoom the page, and nothing more changes until every finger has lifted. One finger on the board never scrolls.
- The board ignores every mouse button but the main one, and the rest of a double click or tap that began on a button or closed a dialog. That's a press in the same place within half a second, or one that the browser counts as a double click.
- The arrows and Space never scroll the page from the board. With Ctrl, Alt or Command, the board's keys are the browser's. No shortcut works while a dialog is open.
- A key that's held gives one hint, shades one cell, or lays, lifts, turns or flips a sheet once.
- The keyboard's knife and pencil start afresh only when a race is opened.
- Keys go by letter. One that doesn't type a letter from A to Z, as on a Russian keyboard, counts as the letter in its position on a US keyboard, unless it's an arrow, Escape, Tab or Enter.

### What's kept

- The browser keeps the wins, and each race's unfinished cut and sketch, slits and sheets included. It keeps each change, even Undo's. A race that's left at a verdict opens uncut.
- A held drag, the hints, the faint trace of the last try and the steps of Undo aren't kept.
- Races shows every outline, and marks each race that would open with a cut or a sketch.
- If a race's kept work has changed since its page was left, Back and Forward open it as a reload would, and otherwise they bring back the page that the browser held on to. With two tabs on one race, the later change is kept.
- A kept cut or sketch that's damaged or doesn't fit its outline is dropped whole, as is a cut that's already finished. Nothing else is lost with it.
- If storage is full or blocked, cuts and sketches last until a reload, without a notice. One whose last change couldn't be saved then opens blank.

### Small windows

- In a window of at least 568 by 320, or at least 360 by 550, the whole board shows without scrolling, and is at least 240 pixels wide. The tools, Turn, Flip and the counts show with it, or else a verdict's headline does. The counts never wrap between a number and its word.
- A verdict doesn't scroll the page, so its other words and its buttons may be below the fold.
- A notice, such as that a win couldn't be saved, comes at once, and neither covers those things nor pushes them out of view. The page scrolls to a new one only if it would be out of sight.

There are three known limits:

- With a larger font, the counts can be below the fold (size 20, race 1, 360 by 550), and a failed verdict can be too wide (1000 by 701).
- The triplets' counts are below the fold at 360 by 550 if a scroll bar takes up room.
- On a small board, a clash beyond a corner can have no visible mark (race 51, 375 by 553).

## What's proved

These rules are proved for every race, cut and sketch. The files are in site/src/rules, and those marked ../ are in site/src.

**The proofs don't cover the pointer, the keys, the buttons, Undo, what's drawn, or the browser's storage.** So it's only tested that the page hands these rules the right cut and sketch, and shows and saves their answers. Nor is the code proved never to panic or hang.

Cutting:

- **The knife cuts or mends just the edge that it's given.** It refuses only an edge that isn't inside the outline, or a further cut once each hedgehog has a piece. There are never more pieces than hedgehogs (cut.stet).
- **The pieces are the ones that you cut.** Each cell is in exactly one piece, each piece is connected, and the outline comes apart along the cut and nowhere else (pieces.stet).
- **Every valid cut can be made, and wins,** from an uncut outline, in any order and with any stray slits (winning.stet).

The verdict:

- **There's a verdict just when each hedgehog has a piece. It's a win just when the pieces coincide** after a slide, a turn or a flip, whether or not that cut was planned (cut.stet and verdict.stet).
- **No alignment has fewer mismatched cells than the verdict's,** whatever is sketched, and its leftovers are exactly those cells. The gold piece stays put. For triplets, no alignment with as few mismatched cells has fewer red triangles (verdict.stet).
- **Gold goes to the piece with the most gold cells,** and for triplets, teal to whichever of the other two has more teal cells. A tie goes to the piece that's listed first (coats.stet). That this is the leftmost is only tested.
- **With every sheet laid, the verdict has your own fit whenever no other is closer.** Otherwise the judge chooses the fit. With no sketch, the verdict depends on the pieces alone (cut.stet).
- **Each of the twelve small pictures has the right count,** which is the least for its turn and flip. The one with the verdict's turn and flip has just the verdict's fit (attempts.stet).
- **No slide, turn or flip is missed, and none distorts a piece.** Cells are neighbors just when they share an edge (motion.stet and grid.stet).

The pencil and the paper:

- **The pencil changes just the cell that it's given,** and only inside the outline (sketch.stet).
- **A laid sheet always overlaps the outline,** and goes exactly where it's put if that place overlaps it (sketch.stet and placing.stet).
- **The clashes and the bare cells are exactly those described above,** and no clash counts twice (sketch.stet).
- **A sketch can be cut out just when** every sheet is laid, nothing clashes or is bare, and the shading is in one piece. The rules also tell when only the last is missing (tracing.stet).
- **Cutting it out always wins.** Every cell keeps its color, and each piece goes back the way that its sheet was laid (tracing.stet).
- **Every valid cut has a sketch that cuts out into just its pieces** (tracing.stet). That you can move the sheets to the places it needs is only tested.

What's kept:

- **Only a valid cut of a race can be recorded as a win** (../progress.stet and ../game.stet). That every win does get recorded, and under the right race, is only tested.
- **Saving a cut or a sketch never touches the wins, and saving a sketch never touches a cut.** Nothing but those three is saved (../app.stet, ../saved_cuts.stet and ../saved_sketches.stet). That one race's work never overwrites another's is only tested.
- **Whatever is stored, a race never opens with a finished cut,** so it can't open at a verdict or a win (../saved_cuts.stet).
- **The text that's saved for an unfinished cut, or for a sketch, reads back whole in its own race,** and as blank in any other. A finished cut reads back as uncut (cut_text.stet and sketch_text.stet).
- **A kept cut or sketch that doesn't fit its race is dropped whole,** and never used in part (cut.stet and sketch.stet). Reading it out of a damaged text is only tested.

The first two rules on what's kept rely on Stet's model of a page, which is experimental.

## What's checked as it runs

When a race opens, the page checks that its outline is in one piece and has two or three hedgehogs, and would panic if not. The tests open all 74. The judge of triplets would panic if it found no alignment that matched even one cell, and a sheet would if no slide could bring it back onto the outline.

## What's only tested

- That each of the 74 outlines has no hole or pinch, and can be won.
- That each is still the outline in rules/outlines.txt, in the browser too. Wins are saved by race number, so **a change to the generator mustn't change that file.** The rematches' pictures are drawn from it.
- That a tap, a drag or a key picks the edges, the cells or the slide that you meant, even when a gesture is quick or is interrupted.
- That a double click or tap on a race, Next race, Cut again or Sketch it, or beside a dialog, does just what one press does.
- That a pinch zooms, that several fingers change nothing, and that one still works when zoomed. Touch has only been emulated.
- That the page draws and says what the verdict holds, including where the pieces land, the spots and their rings, and the twelve small pictures and their labels. The tests have triplets that are slid, turned and flipped, and a piece with a hole.
- That a verdict follows the sketch that was on the board, through a win's wiping it, Replay and Undo, and that the tally, the field and the marked picture go by it.
- That Turn and Flip go the right way, and that Sketch it lays each sheet as in the closest fit.
- That the board draws the sketch and its clashes, under the cut and the hints, and that the page says its counts, and enables Cut it out just when the sketch is ready.
- That the pencil and the paper never change the cut or win a race by themselves. It's proved only of the step that keeps their changes, which saves no cut and records no win.
- That each win is written under its race's number and read back, and that you're told if there's no room for it.
- That a cut or a sketch is saved at each change and at no other time, and comes back, with two tabs or a full storage too. Blocked storage has only been tried by hand, with cuts.
- That Back and Forward show a race's latest work, on a random walk among five pages, and leave a page alone if its race hasn't changed.
- That Races marks just the races that have work kept. The marks come one race to a frame, since each needs its outline grown.
- That the arrows and Space don't scroll from the board, with any tool.
- That Russian, German and Dvorak keys count as they should, and that a held key gives one hint.
- That a verdict takes under a second, on the slowest cut that was found with its coats in any order, and that the paper keeps up with the pointer in the largest race.
- That the board, the tools, the counts and a verdict's headline fit, in 89 sizes of window, and that the pieces stay in view when the verdict comes. They fit with a notice showing too, and it covers none of them. At 568 by 320, each count stays with its word.
- That one key on Undo retraces every step, verdicts included, and that in those 89 sizes Cut again is never above or below where Undo was.
- Hints, Undo, Clear, that a win wipes the sketch, where the keyboard's knife is left, and that the buttons' labels can be seen.

The hare's run and the other decorations have only been looked at.

    stet prove --thorough
    stet test --thorough --scripts    # the pointer's tests and the scripts in test/ need Chromium

## The code

| In site/src | What it has |
|-|-|
| rules/ | The grid, cuts, sketches, the judge and the generator, with no vars or views |
| rules/proofs/ | The lemmas that the rules' claims need |
| geometry/ | Points, SVG paths, a piece's flight, and finding a face for any piece |
| game.stet, playback.stet | The page's state |
| progress.stet, saved_cuts.stet, saved_sketches.stet, shelf.stet | What the browser keeps: the wins under `wins`, and race 8's work under `cut/8` and `sketch/8` |
| commands.stet, keys.stet | The shortcuts, and which letter a key counts as |
| double_press.stet | Which presses are just the rest of a double click or tap |
| words.stet, story.stet | What the page says |
| views/ | The drawings and controls, each with its styles |

The page uses Stet's look, icons, dialog, notices, shortcuts and extra/undo. It leaves out extra/zoomable, whose drag would compete with the knife's, and toasts, since a verdict should stay until it has been studied. It leaves out extra/gestures, since a second finger mustn't join a drag and the browser does the zooming, and tabs, since the tools all work on one board and have no panels. Cuts and sketches go straight into `Storage`, because a slot's key is fixed and `storage.records` only loads after the page has opened.

# Two Identical Hedgehogs

This is a puzzle that you play in a browser. In the old tale, two identical hedgehogs fool a hare by waiting at opposite ends of a race. Here they're curled up together in one outline, on a grid of triangular cells. You cut the outline into two pieces of exactly the same shape, and then watch one turn over and settle onto the other. There are 74 races, and from the eighth on, some hide triplets.

## How to start it

You need Stet, and node 22.15 or later. Run this in the project's folder, and open the address that it prints:

    stet run

The page has only been tried in Chromium. It needs eyesight, since a screen reader is given the verdicts but not the outline.

## How to win race 1

Your first visit opens race 1, which looks like this:

          o   o
         / \ / \
    o---o   o   o
     \           \
      o   o   o   o---o
     /               /
    A   o   o   o   B
     \               \
      o   o   o   o---o
     /           /
    o---o   o   o
         \ / \ /
          o   o

Its top half is a mirror image of its bottom half. Press on the dot at A, drag straight across to B, and let go. One half flips onto the other, and the page says "The hare is fooled!" To win with the keyboard instead, press K, then the Down arrow twice, and then D four times.

If your pieces differ, red spots show what the hare would notice, and you can choose Cut again. To mend a cut, drag back before you let go, or tap the line.

When you're stuck, Hint says how the hedgehogs lie, and then shows their noses, half the cut, and all of it. You can also shade one hedgehog with the Pencil, and see its twin appear on the tracing Paper. How to play explains the tools and their keys. Races opens any race, as does an address that ends in `?race=8`.

## Rules that must always hold

1. Pieces match only if they're connected by edges, and coincide cell for cell after a slide, a turn or a flip.
2. Every valid cut wins, planned or not, and can also be sketched and cut out.
3. A failed cut is shown in the alignment with the fewest mismatched cells, and for triplets, with the fewest red triangles that this count allows.
4. A race is marked as won only when the player finishes a valid cut of it, whatever is stored. The pencil, the paper and a stored sketch never change the cut or win a race by themselves.
5. Cut it out is enabled just when the shading and its copies divide the outline into connected, identical hedgehogs. It then wins, every cell keeps its color, and each piece goes back the way that its sheet was laid.
6. A verdict depends only on the pieces and on any sketch that was there when the cut was finished. It's the same on Replay, when Undo brings it back, and once a win has wiped the sketch.
7. In one tab, a race shows just the unfinished cut and the sketch that were last left in it, however you come back, Back and Forward included. It never shows another race's work, and no tab drops another race's.
8. Pressing Undo again never throws away the cut, or the steps of Undo.
9. Choosing a race never changes a cut or a sketch.
10. Zooming never changes a cut or a sketch.

## The other rules

### Cuts and verdicts

- The knife stops once there's a piece for each hedgehog, and the cut is judged when you let go, in under a second. Neither a stray slit nor a hint spoils a win.
- A cell is mismatched unless every other piece has a cell in the same place. Each gets a red spot, ringed with its piece's coat. If two triplets share a cell that the third lacks, that red triangle has two spots, and the page explains them.
- Gold goes to the piece with the most gold cells in the sketch, and it stays put. For triplets, teal goes to whichever of the other two has more teal cells. A cell with several colors counts for each. A tie goes to the piece with the leftmost cell, or the highest of those, and the board colors the pieces in that order until the verdict.
- With every sheet laid, each piece goes back by the reverse of its sheet's slide, turn and flip, if rule 3 allows that fit. Otherwise the judge chooses the whole fit.
- The words, the tally, the spots, the field, the twelve small pictures and Sketch it all go by these coats and this fit. Each picture's label says what was done to the teal piece, with any flip first, and the marked one shows the fit that's on the board.

### The pencil and the paper

- You hold the knife, the pencil or a sheet of paper. Twins have a teal sheet, and triplets a plum one too. A race opens with the knife, and Cut again hands it back.
- A tap of the pencil shades one of the outline's cells gold, or rubs it out. A drag does to every cell that it crosses what it did to the first of the outline's. The sketch always shows, and never hides the cut or a hint.
- A sheet is a copy of the outline, and shows the shading in its own color. It stays off the board until Lay or a press on the board puts it squarely on the outline, and Lift takes it off.
- A drag from anywhere on the board slides the sheet that's held. Turn turns it 60° clockwise, and Flip flips it left to right, both about the dot nearest its middle. If it would then share no cell with the outline, it goes to the nearest place where it does.
- A clash is a triangle that has several colors, or has a color and is outside the outline. Each counts once and is marked, at the board's edge if it's out of view. A bare cell is one of the outline's that has no color.
- Cut it out replaces any cut with the borders between the colors. It needs every sheet laid, no clash, no bare cell and the shading in one piece. If only the last is missing, the page says so.
- Sketch it, at a failed verdict, clears the cut, shades just the gold piece, lays each sheet as in the closest fit, and hands over the pencil.
- Clear clears the cut if the knife is held, and otherwise the sketch, lifting the sheets. A win wipes the sketch too, but a failed verdict and Cut again don't.

### Undo, drags and keys

- Undo steps back through cuts and sketching in one order, and brings back a sketch that a win wiped. A step is a drag, or one press of a key or a button that changes either. Cut again can't be undone.
- A verdict gives the focus to Cut again or Next race, and leaving it gives the focus to the board. But the Undo button keeps the focus when it brings back a verdict, and as it steps back past that one. Cut again and Sketch it stay to its right in every window.
- A drag is dropped by Escape, Undo, a change of tools, a second finger anywhere on the page, or the browser's taking the pointer. Turn, Flip, Lay, Lift and Cut it out first end a drag of the pencil or the paper where it is.
- Two fingers zoom the page, and nothing more changes until every finger has lifted. One finger on the board never scrolls.
- The board ignores every mouse button but the main one, and the rest of a double click or tap that began on a button or closed a dialog. That's a press in the same place within half a second, or one that the browser counts as a double click.
- The arrows and Space never scroll the page from the board. With Ctrl, Alt or Command they're left to the browser, and no letter cuts. No shortcut works while a dialog is open.
- A key that's held gives one hint, shades one cell, or lays, lifts, turns or flips a sheet once.
- The keyboard's knife and pencil stay where they are until the race changes or is reloaded.
- Keys go by letter. One that doesn't type a letter from A to Z, as on a Russian keyboard, counts as the letter in its position on a US keyboard, unless it's an arrow, Escape, Tab or Enter.

### What's kept

- The browser keeps the wins, and each race's unfinished cut and sketch, slits and sheets included. Every change is kept, even one by Undo, Clear or Cut again. A race that's left at a verdict opens uncut.
- Cut again leaves the hints, and a faint trace of the last try. Those aren't kept, and nor are a held drag or the steps of Undo.
- Races shows every outline, and marks each race that would open with a cut or a sketch.
- If a race's kept work has changed since its page was left, Back and Forward open it as a reload would, and otherwise they bring back the page that the browser held on to. With two tabs on one race, the later change is kept.
- A kept cut or sketch that's damaged or doesn't fit its outline is dropped whole, as is a cut that's already finished. Nothing else is lost with it.
- If storage is full or blocked, cuts and sketches last until a reload, without a notice. One whose last change couldn't be saved then opens blank.

### Small windows

- In a window of at least 568 by 320, or at least 360 by 550, the whole board shows without scrolling, and is at least 240 pixels wide. The tools, Turn, Flip and the counts show with it, or else a verdict's headline does. The counts never wrap between a number and its word.
- A verdict doesn't scroll the page, so its other words and its buttons may be below the fold.
- A notice, such as that a win couldn't be saved, comes at once, by the headline or after the tools. It neither covers those things nor pushes them out of view. The page scrolls to a new one only if it would be out of sight.

There are three known limits:

- With a larger font, the counts can be below the fold (size 20, race 1, 360 by 550), and a failed verdict can be too wide (1000 by 701).
- The triplets' counts are below the fold at 360 by 550 if a scroll bar takes up room.
- On a small board, a clash beyond a corner can have no visible mark (race 51, 375 by 553).

## What's proved

These hold for every race, cut and sketch. The files are in site/src/rules, and those marked ../ are in site/src.

- The knife cuts or mends just the edge that it's given, and the outline comes apart along the cut and nowhere else, into connected pieces (cut.stet and pieces.stet).
- Every valid cut can be made from an uncut outline, in any order and with any stray slits, and it wins (winning.stet).
- There's a verdict just when each hedgehog has a piece, and it's a win just when the pieces coincide. No slide, turn or flip is missed (cut.stet, verdict.stet and motion.stet).
- A verdict's fit obeys rule 3, and its leftovers are exactly the mismatched cells. Its coats and its fit follow the sketch as described above, though it's only tested that a tie goes to the leftmost piece (verdict.stet, coats.stet and cut.stet).
- Each of the twelve small pictures has the least count for its turn and flip (attempts.stet).
- The pencil changes just the cell that it's given, a laid sheet always overlaps the outline, and the clashes and the bare cells are just those described above (sketch.stet).
- A sketch can be cut out just when rule 5 says, and with the results that it gives. Every valid cut has such a sketch, though it's only tested that you can move the sheets into place (tracing.stet).
- The text that's saved for an unfinished cut or a sketch reads back whole in its own race, and as blank in any other. No text opens a race with a finished cut, and a cut or a sketch that doesn't fit its race is dropped whole (cut_text.stet, sketch_text.stet, cut.stet and sketch.stet).
- Only a valid cut can be recorded as a win. Saving a cut or a sketch never touches the wins, and keeping a change to a sketch saves no cut and records no win (../progress.stet, ../saved_cuts.stet, ../saved_sketches.stet and ../game/steps.stet). These rely on Stet's model of a page, which is experimental.

The code isn't proved never to panic or hang. It checks as it runs that an outline is in one piece and has two or three hedgehogs, that the judge of triplets matches at least one cell, and that a sheet can be brought back onto the outline.

## What's only tested

The proofs don't cover the pointer, the keys, the buttons, Undo, the layout, what's drawn or the browser's storage. So it's only tested that the page hands the proved code the right cut and sketch, and that it shows and saves the answers under the right race. That includes rules 6 to 10, the second half of rule 4, which way Turn and Flip go, reading a damaged text, and the speed of a verdict.

It's also only tested that each of the 74 outlines can be won, has no hole or pinch, and is still the one in rules/outlines.txt. Wins are saved by race number, so **a change to the generator mustn't change that file.**

Touch has only been emulated, blocked storage has only been tried by hand, and the decorations have only been looked at. These commands run the proofs and the tests, which need Chromium:

    stet prove --thorough
    stet test --thorough --scripts

## The code

| In site/src | What it has |
|-|-|
| rules/ | The grid, cuts, sketches, the judge and the generator, with their tests, and their lemmas in proofs/ |
| geometry/ | Points, SVG paths, a piece's flight, and finding a face for any piece |
| game.stet | What's reset by opening a race, Back, Cut again and Sketch it |
| game/ | The page's state: the kept work, the held drag, Undo's steps, the tools, the hints, the flight and the focus |
| input/ | The pointer, the keys, the shortcuts, and which presses count |
| progress.stet, saved_cuts.stet, saved_sketches.stet, shelf.stet | What the browser keeps: the wins under `wins`, and race 8's work under `cut/8` and `sketch/8` |
| words.stet, story.stet | What the page says |
| views/ | The drawings and controls, each with its styles |
| page_tests/ | The page's tests, in a file for each kind of rule, with what they share in helpers/ |

The scripts in test/ drive Chromium for what a page test can't send or measure.

In the code, a *cut* is the edges that the knife has cut, and a `Cut` has their race and pieces too. A *sheet* is the number of a sheet of tracing paper, and its *placing* is where it lies. *Paper* is the tool that holds one.

The page uses Stet's look, icons, dialog, notices, shortcuts and extra/undo. It leaves out extra/zoomable, whose drag would compete with the knife's, and toasts, since a verdict should stay until it has been studied. It leaves out extra/gestures, since a second finger mustn't join a drag and the browser does the zooming, and tabs, since the tools all work on one board and have no panels. Cuts and sketches go straight into `Storage`, because a slot's key is fixed and `storage.records` only loads after the page has opened.

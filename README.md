# Two Identical Hedgehogs

A puzzle after the tale of the hare and the hedgehog. Cut one bristly outline into two pieces of exactly the same shape, then watch one turn over and settle onto the other. If they differ, red spots show what the hare would notice. Twelve races tell the tale, with triplets from the eighth, and rematches go on to race 74.

    stet run    # serves the page, and prints its address

- **Drag** from dot to dot to cut, and drag back before you let go to mend. **Tap** a line to cut or mend just that one.
- **With a keyboard,** tab to the outline. The arrows move the knife, and W, E, A, D, Z and X cut.
- **Hint** first says how the hedgehogs lie, then shows their noses, half the cut, and all of it.
- **Races** opens any race, as does an address such as `?race=8`. The browser remembers your wins, and each race's unfinished cut.

It's written in Stet, whose pages are experimental, and it has only been tried in Chromium.

## The rules

1. Pieces match only if they're connected, and coincide cell for cell after a slide, a turn or a flip.
2. Every valid cut wins, including those that the generator didn't plan.
3. A failed cut is shown in the alignment with the fewest mismatched cells, and for triplets, with the fewest red triangles that this count allows.
4. A race is marked as won only when the player finishes a valid cut of it, whatever is stored among the kept cuts.
5. A race opens with just the unfinished cut that the player left in it, or uncut, and never with another race's.

Where SPEC.md is silent, the page does this:

- Cells are connected by edges, and not by corners.
- A cell is mismatched unless every other piece has a cell in the same place. So if two triplets share a cell that the third lacks, that counts as two cells, in one red triangle.
- A verdict takes under a second to work out, however lopsided the cut.
- The knife stops once there's a piece for each hedgehog, and the cut is judged when you let go. A slit that separates nothing is ignored.
- A drag is dropped if the browser takes the pointer away, as a context menu does.
- In any window of at least 568 by 320, or at least 360 by 550, the whole board shows without scrolling, and is at least 240 pixels wide. A verdict's headline shows with it. A verdict doesn't scroll the page, so its other words and its buttons may be below the fold.
- One press of a key gives one hint, however long it's held.
- The keyboard's knife stays where it was through a verdict, Undo and Cut again. Only a change of race or a reload starts it afresh.
- Keys go by letter, as the knife's labels say. A key that doesn't type a letter from A to Z, as on a Russian keyboard, counts as the letter in its position on a US keyboard. That covers the knife's six keys, H and Ctrl+Z. The arrows, Escape, Tab and Enter keep their jobs, even where a layout puts them among the letters.
- A win counts whether or not you took hints.
- The page needs eyesight: a screen reader is given the verdicts, but not the outline.

A half-made cut is kept:

- Each race keeps its own unfinished cut, slits included, through a reload or a visit to another race. Undo, Clear and Cut again change what's kept.
- A race that's left at a verdict opens uncut.
- A drag that's still held isn't kept. Nor are hints, the faint last try, or the steps that Undo could take back. Cut again can't be undone.
- With two tabs on one race, the later change is the one kept. A tab never drops another race's cut.
- If a kept cut is damaged, isn't all inside its outline, or would already be finished, that race opens uncut. Other races and the wins are unharmed.
- If storage is full or blocked, play goes on without a notice, and cuts last until a reload. A race whose last change couldn't be saved then opens uncut, and not with an earlier cut.

## What's proved

These hold for any race and any cut, whenever the code returns. It isn't proved never to panic or hang. The files are in site/src/rules.

- **The knife cuts or mends just the edge that it's given.** It refuses only an edge that isn't inside the outline, or one that comes after the last piece, and there are never more pieces than hedgehogs (sheet.stet).
- **The pieces are the ones that you cut.** Each cell is in exactly one piece, each piece is connected, and the shape comes apart along the cut and nowhere else (`split` in pieces.stet).
- **There's a verdict just when each hedgehog has a piece, and it's a win if, and only if, they coincide** after some slide, turn or flip (`Sheet.verdict`, and `judge` in verdict.stet). The judge never sees the plan.
- **Every valid cut can be made, and wins.** Give the knife its edges on a fresh outline, in any order and with any stray slits, and the verdict is a win (winning.stet).
- **No alignment has fewer mismatched cells than the verdict's,** and the cells that it lists as left over are exactly the mismatched ones. The first piece stays where it is, and for triplets, that covers both moving pieces together.
- **For triplets, no alignment with as few mismatched cells turns fewer triangles red** (`red_triangles` in verdict.stet).
- **Each of the twelve counts that twins are shown is right for its alignment,** and is the least for its turn and flip (attempts.stet).
- **The slides, turns and flips are exactly the moves of the grid that keep every distance,** and a cell goes where its corners go (motion.stet). Two cells are neighbors just when they share two corners, and an edge parts just the two cells that have both its ends (grid.stet).
- **A cut is handed over as a win only if it solves its own race,** whose outline is the generator's for that number. When a cut changes, the condition for handing it over is true just if it's a win (`reward` in ../game.stet, and `record_win` in ../progress.stet). The only other code that may save anything is that for kept cuts, which writes only its own race's key, and never the wins (../saved_cuts.stet). This relies on Stet's model of a page, which is experimental.
- **Whatever is stored, a kept cut is never loaded finished,** so it can't bring a verdict or a win (`load` in ../saved_cuts.stet). Its edges are taken up whole if they're all inside the outline, none is repeated and they leave too few pieces, and otherwise none is (`Sheet.resume`).
- **The text of an unfinished cut reads back as just that cut in its own race, and as uncut in any other.** That of a finished cut reads back as uncut (cut_text.stet). Saving that text at each change, and fetching it again, is only tested.

The proofs begin at an edge or a stored text, and end at a verdict or at a call that saves. No claim covers the pointer, the keys, what's drawn, or what the browser's storage does.

## What's checked as it runs

When a race opens, the page checks that its outline is in one piece and has two or three hedgehogs, and would panic if not. The tests open all 74. The judge of triplets would panic if it found no alignment that matched even one cell.

## What's only tested

- That each of the 74 outlines has no hole or pinch, and can be won.
- That each is still the outline in rules/outlines.txt, in the browser too. Wins are saved by race number, so **a change to the generator mustn't change that file.**
- That a tap, a drag or a key picks the edges that you meant, even when a gesture is quick or is interrupted.
- That the page draws and says what the verdict holds, including where the pieces land, the spots and the twelve small pictures. The tests have triplets that are slid, turned and flipped, and a piece with a hole.
- That a win is then written under its race's number and read back, and that you're told if there's no room for it.
- That a cut is saved at each change and at no other time, and comes back, with two tabs or a full storage too. Blocked storage has only been tried by hand.
- That Russian, German and Dvorak keys count as they should, and that a held key gives one hint.
- That a verdict takes under a second, on the slowest cut that was found.
- That the board and a verdict's headline fit, in 73 sizes of window, and that the pieces stay in view when the verdict comes.
- Hints, Undo, where the keyboard's knife is left, and that the buttons' labels can be seen.

The hare's run and the other decorations have only been looked at.

    stet prove --thorough
    stet test --thorough --scripts    # the pointer's tests and the scripts in test/ need Chromium

## The code

| In site/src | What it has |
|-|-|
| rules/ | The grid, cuts, the judge and the generator, with no vars or views |
| rules/proofs/ | The lemmas that the rules' claims need |
| geometry/ | Points, SVG paths, a piece's flight, and finding a face for any piece |
| game.stet, playback.stet | The page's state |
| progress.stet, saved_cuts.stet | What the browser keeps: the wins under `wins`, and race 8's cut under `cut/8` |
| commands.stet, keys.stet | The shortcuts, and which letter a key counts as |
| words.stet, story.stet | What the page says |
| views/ | The drawings and controls, each with its styles |

The page uses Stet's look, icons, dialog, shortcuts and extra/undo. It leaves out extra/zoomable, whose drag would compete with the knife's, and toasts, since a verdict should stay until it has been studied. Cuts go straight into `Storage`, because a slot's key is fixed and `storage.records` only loads after the page has opened.

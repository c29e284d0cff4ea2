# Two Identical Hedgehogs

A puzzle after the tale of the hare and the hedgehog. Cut one bristly outline into two pieces of exactly the same shape, then watch one turn over and settle onto the other. If they differ, red spots show what the hare would notice. Twelve races tell the tale, with triplets from the eighth, and rematches go on to race 74.

    stet run    # serves the page, and prints its address

- **Drag** from dot to dot to cut, and drag back to mend. **Tap** a line to cut or mend just that one.
- **With a keyboard,** tab to the outline. The arrows move the knife, and W, E, A, D, Z and X cut.
- **Hint** first says how the hedgehogs lie, then shows their noses, half the cut, and all of it.
- **Races** opens any race, as does an address such as `?race=8`. The browser remembers your wins.

It's written in Stet, whose pages are experimental, and it has only been tried in Chromium. It needs eyesight: a screen reader is given the verdicts, but not the outline.

## The rules

1. Pieces match only if they're connected, and coincide cell for cell after a slide, a turn or a flip.
2. Every valid cut wins, including those that the generator didn't plan.
3. A failed cut is shown in the alignment with the fewest mismatched cells.

Where SPEC.md is silent, the page does this:

- Cells are connected by edges, and not by corners.
- A cell is mismatched unless every other piece has a cell in the same place. So if two triplets share a cell that the third lacks, that counts as two.
- The knife stops once there's a piece for each hedgehog, and the cut is judged when you let go. A slit that separates nothing is ignored.
- A win counts whether or not you took hints. A cut that's half made doesn't last through a reload.

## What's proved

These hold for any shape and any cut, whenever the code returns. It isn't proved never to panic or hang.

- **The pieces are the ones that you cut.** Each cell is in exactly one piece, each piece is connected, and the shape comes apart along the cut and nowhere else (`split` in rules/pieces.stet).
- **Two or three pieces win if, and only if, they coincide** after some slide, turn or flip (`judge` in rules/verdict.stet). The judge never sees the plan.
- **No alignment has fewer mismatched cells than the verdict's,** and the cells that it lists as left over are exactly the mismatched ones. For triplets, that covers both moving pieces together.

There, "a slide, turn or flip" is one of six turns, with or without a flip, and then any slide along the grid.

## What's only tested

- That those twelve turns and flips are all that the grid has, and that its cells, edges and corners fit together.
- That each of the 74 races is one outline, and can be won.
- That the pointer and the keys make the cut that you meant, and never too many pieces, even when a gesture is interrupted.
- That the page draws and says what the verdict holds, including where the pieces land, the spots and the twelve small pictures.
- Hints, Undo, saved wins, and fitting on a small screen.

The hare's run and the other decorations have only been looked at, in still pictures.

    stet prove --thorough
    stet test --thorough --scripts    # the pointer's tests need Chromium

## The code

| In site/src | What it has |
|-|-|
| rules/ | The grid, cuts, the judge and the generator, with no vars or views |
| geometry/ | Points, SVG paths, a piece's flight, and finding a face for any piece |
| game.stet, playback.stet, progress.stet, commands.stet | The page's state, and its shortcuts |
| words.stet, story.stet | What the page says |
| views/ | The drawings and controls, each with its styles |

The page uses Stet's look, icons, dialog, shortcuts and extra/undo. It leaves out extra/zoomable, whose drag would compete with the knife's, and toasts, since a verdict should stay until it has been studied.

import widgets/shortcuts
import ../input/commands
import ../words

pub view Help() {
  <p>
    "The hare laughed at the hedgehog’s crooked legs, so the hedgehog bet him a race. He stood at "
    "one end of the furrow, and his wife, who looked just like him, stood at the other. Whichever "
    "way the hare ran, a hedgehog called out, “I’m already here!”"
  </p>
  <p>
    "Cut the outline along the grid into identical hedgehogs. Each has to be in one piece, and they "
    "have to match cell for cell after a slide, a turn or a flip. Any cut that does that wins. If "
    "yours doesn’t, you’re shown the closest fit, with a red spot on each cell that’s left over, "
    "ringed with its piece’s color. A triangle has two spots if two triplets have a cell there, and "
    "the third doesn’t."
  </p>
  <h3>"With the pencil and paper"</h3>
  <p>
    "You can sketch one hedgehog before you cut. With the Pencil, tap or drag to shade cells gold, "
    "and do it again to rub them out. The Paper is a see-through copy of the outline, which shows "
    "your shading in teal, and triplets have a plum sheet too. Lay it, drag to slide it, Turn it "
    "and Flip it, and Lift it off again if you like."
  </p>
  <p>
    "A clash, edged in red, is a triangle that has several colors, or has a color and is outside "
    "the outline. An arrow points to each one that’s out of view. A bare cell has no color. Once "
    "every sheet is laid, nothing clashes or is bare, and your shading is in one piece, Cut it out "
    "wins the race."
  </p>
  <p>
    "After a near miss, Sketch it turns the closest fit into a sketch for you to mend. Clear clears "
    "the cut if you hold the knife, and otherwise the sketch."
  </p>
  <h3>"With a keyboard"</h3>
  <p>
    "Tab to the outline. The arrows move the knife, and W, E, A, D, Z and X cut in the six "
    "directions. Cut along a line again to mend it."
  </p>
  <p>"{words.keys_for(:pencil)} With the paper, {words.keys_for(:paper(0))}"</p>
  <shortcuts.Sheet commands={commands.all}/>
}

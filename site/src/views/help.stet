import widgets/shortcuts
import ../commands

pub view Help() {
  <p>
    "The hare laughed at the hedgehog’s crooked legs, so the hedgehog bet him a race. He stood at "
    "one end of the furrow, and his wife, who looked just like him, stood at the other. Whichever "
    "way the hare ran, a hedgehog called out, “I’m already here!”"
  </p>
  <p>
    "Cut the outline along the grid into identical hedgehogs. Each has to be in one piece, and they "
    "have to match cell for cell after a slide, a turn or a flip. Any cut that does that wins. If "
    "yours doesn’t, you’re shown the closest fit, with a red spot on each cell that’s left over."
  </p>
  <h3>"With a keyboard"</h3>
  <p>
    "Tab to the outline. The arrows move the knife, and W, E, A, D, Z and X cut in the six "
    "directions. Cut along a line again to mend it."
  </p>
  <shortcuts.Sheet commands={commands.all}/>
}

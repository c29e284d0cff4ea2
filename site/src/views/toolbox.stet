// The tools, and what the sketch adds up to.
import icons { Icon }
import ../game { Tool }
import ../words

pub view Toolbox() {
  <div class="toolbox">
    <div class="tools" role="group" aria-label="Tools">
      <ToolButton tool={:knife}><Icon name={icons.slice}/>"Knife"</ToolButton>
      <ToolButton tool={:pencil} class="coat-0"><Icon name={icons.pencil}/>"Pencil"</ToolButton>
    </div>
    <p class="counts" role="status">{words.counts(game.sketch)}</p>
  </div>
}

view ToolButton(tool: Tool, children: view(), ...button) {
  <button class="plain tool" aria-pressed={game.tool == tool} on.click={game.take_up(tool)} ...>
    children()
  </button>
}

// The tools, and what the sketch adds up to.
import icons { Icon }
import ../game/drag
import ../game/tools { Tool }
import ../game/work
import ../input/keys { ignore_held_enter }
import ../words

pub view Toolbox() {
  <div class="toolbox" on.keydown={ignore_held_enter(event)}>
    <div class="tools" role="group" aria-label="Tools">
      <ToolButton tool={:knife}><Icon name={icons.slice}/>"Knife"</ToolButton>
      <ToolButton tool={:pencil} class="coat-0"><Icon name={icons.pencil}/>"Pencil"</ToolButton>
      if work.race.hedgehogs == 2 {
        <ToolButton tool={:paper(0)} class="coat-1">
          <Icon name={icons.sticky_note}/>"Paper"
        </ToolButton>
      } else {
        for sheet, color in ["Teal", "Plum"] key sheet {
          <ToolButton tool={:paper(sheet)} class="coat-{sheet + 1}" aria-label="{color} paper">
            <Icon name={icons.sticky_note}/>{color}
          </ToolButton>
        }
      }
    </div>
    <div class="tools" role="group" aria-label="The sheet that’s held">
      <button disabled={tools.held_sheet is none} on.click={tools.lay_or_lift()}>
        if tools.holds_laid_sheet {
          <Icon name={icons.arrow_up_from_line}/>"Lift"
        } else {
          <Icon name={icons.arrow_down_to_line}/>"Lay"
        }
      </button>
      <button disabled={not tools.holds_laid_sheet} on.click={tools.turn()}>
        <Icon name={icons.rotate_cw}/>"Turn"
      </button>
      <button disabled={not tools.holds_laid_sheet} on.click={tools.flip()}>
        <Icon name={icons.flip_vertical_2}/>"Flip"
      </button>
    </div>
    <div class="reckoning">
      <div role="status">
        <p class="counts">
          for i, count in words.counts(drag.shown_sketch) key i {
            if i > 0 { ", " }
            <span>{count}</span>
          }
        </p>
        if tools.readiness == :scattered {
          <p class="scattered">"The shading isn’t in one piece."</p>
        }
      </div>
      <button
        class.primary={tools.readiness == :ready}
        disabled={tools.readiness != :ready}
        on.click={tools.cut_it_out()}
      >
        "Cut it out"
      </button>
    </div>
  </div>
}

view ToolButton(tool: Tool, children: view(), ...button) {
  <button class="plain tool" aria-pressed={tools.held == tool} on.click={tools.take_up(tool)} ...>
    children()
  </button>
}

// The shortcuts that work wherever the focus is.
import widgets/shortcuts { Command }
import ../game/clues
import ../game/drag
import ../game/focus
import ../game/tools
import ../game/work
import ./keys

pub type Action = undo | hint | drop_drag | knife | pencil | paper | turn | flip | cut_out

pub live all = [
  Command { id: Action.undo, label: "Undo", keys: "mod+z" },
  Command { id: Action.hint, label: "Get a hint", keys: "h" },
  Command { id: Action.drop_drag, label: "Cancel a drag", keys: "escape" },
  Command { id: Action.knife, label: "Take up the knife", keys: "k" },
  Command { id: Action.pencil, label: "Take up the pencil", keys: "p" },
  Command { id: Action.paper, label: "Take up the tracing paper, or its other sheet", keys: "t" },
  Command { id: Action.turn, label: "Turn the sheet", keys: "r" },
  Command { id: Action.flip, label: "Flip the sheet", keys: "f" },
  Command { id: Action.cut_out, label: "Cut it out", keys: "c" },
]

var listener = shortcuts.Listener()

pub fn hear(event: KeyEvent) {
  chosen = @listener.press(KeyEvent { ..event, key: keys.counted(event) }, @all) else return
  if chosen != :undo and (work.verdict is not none or event.repeat) { return }
  match chosen {
    :undo => focus.undo_by_shortcut()
    :hint => clues.give_hint()
    :drop_drag => drag.drop()
    :knife => take_to_board(:knife)
    :pencil => take_to_board(:pencil)
    :paper => take_to_board(:paper(next_sheet()))
    :turn => tools.turn()
    :flip => tools.flip()
    :cut_out => tools.cut_it_out()
  }
}

fn next_sheet() -> Int {
  ((tools.held_sheet else -1) + 1) % work.kept_sketch.placings.size
}

fn take_to_board(tool: tools.Tool) {
  tools.take_up(tool)
  focus.to_board()
}

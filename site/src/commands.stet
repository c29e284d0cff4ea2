// The shortcuts that work wherever the focus is.
import widgets/shortcuts { Command }
import ./game
import ./keys

pub type Action = undo | hint | drop_drag

pub live all = [
  Command { id: Action.undo, label: "Undo", keys: "mod+z" },
  Command { id: Action.hint, label: "Get a hint", keys: "h" },
  Command { id: Action.drop_drag, label: "Cancel a drag", keys: "escape" },
]

var listener = shortcuts.Listener()

pub fn hear(event: KeyEvent) {
  chosen = @listener.press(KeyEvent { ..event, key: keys.counted(event) }, @all) else return
  match chosen {
    :undo => game.take_back()
    :hint => if game.verdict is none and not event.repeat { game.give_hint() }
    :drop_drag => game.drop_drag()
  }
}

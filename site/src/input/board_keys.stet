// What the keys do with each tool, while the board has the focus.
import ../game/drag
import ../game/tools
import ../geometry/plane { Frame }
import ../geometry/steering { slide_direction, steer, steer_pencil }
import ../rules/grid { Corner }
import ../rules/motion { Motion }
import ./keys

// Returns whether the tool had a use for the key. It has none while the pointer is working it.
pub fn press(event: KeyEvent, frame: Frame, is_pointer_down: Bool) -> Bool {
  if event.ctrl or event.meta or event.alt { return false }

  // These would scroll the page whenever the tool has no use for them.
  if event.key == " " or event.key.starts_with("Arrow") { event.prevent_default() }
  if is_pointer_down { return false }
  key = keys.counted(event)
  is_used = match tools.held {
    :knife => work_knife(key, frame)
    :pencil => work_pencil(key, event.repeat, frame)
    :paper(sheet) => work_paper(sheet, key, event.repeat)
  }

  if is_used { event.prevent_default() }
  is_used
}

fn work_knife(key: Str, frame: Frame) -> Bool {
  move = steer(tools.keyboard_knife, key, frame) else return false
  if move.is_cut { tools.toggle_edge(tools.keyboard_knife.edge_to(move.to)) }
  tools.move_knife(move.to)
  true
}

fn work_pencil(key: Str, is_repeat: Bool, frame: Frame) -> Bool {
  if key is " " | "Enter" {
    if not is_repeat { tools.toggle_shading(tools.keyboard_pencil) }
  } else {
    tools.move_pencil(steer_pencil(tools.keyboard_pencil, key, frame) else return false)
  }

  true
}

fn work_paper(sheet: Int, key: Str, is_repeat: Bool) -> Bool {
  if key is " " | "Enter" {
    if not is_repeat { tools.lay_or_lift() }
  } else {
    placing = drag.shown_sketch.placings[sheet] else Motion {}
    tools.slide(slide_direction(key, Corner { q: placing.q, r: placing.r }) else return false)
  }

  true
}

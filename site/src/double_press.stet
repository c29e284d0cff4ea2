// A press on a button, or one that closes a dialog, can leave the board under the pointer. If that
// was the start of a double click or tap, the rest of it wasn't meant for the board.
import browser
import ./game/drag

// A press that comes this many milliseconds after another, or later, is a new one.
const pause = 500.0

// The latest press, if it was on a button or a dialog, or followed on from one that was.
var last_press: PointerEvent? = none

// A tap sends a mousedown too. The click would be too late, since its button may have gone by then.
pub fn hear_mouse_down(event: PointerEvent) {
  is_rest = follows_on(event)
  target = browser.event_of(event.handle)?.target_element
  @last_press = if is_rest or target?.matches("button, button *, dialog") == true {
    event
  } else {
    none
  }

  if not is_rest { return }

  // It mustn't take the focus or select a word either.
  event.prevent_default()

  // A mouse may be set to a slower double click, but its count only comes after the drag has begun.
  drag.drop()
}

pub fn follows_on(event: PointerEvent) -> Bool {
  last = @last_press else return false
  reach = if event.touch or event.pen { 30.0 } else { 8.0 }
  is_near = (event.client_x - last.client_x).hypot(event.client_y - last.client_y) <= reach
  event.click_count > 1 or (is_near and event.time_stamp - last.time_stamp < pause)
}

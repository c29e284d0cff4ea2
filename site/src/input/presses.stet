// Which presses count on the board. One counts if it's the main button's, no other pointer is down,
// and it isn't the rest of a double click or tap. Some of that only shows once a drag has begun, or
// happens beside the board, so the whole page listens too, and drops the drag.
import browser
import ../game/drag

// A press that comes this many milliseconds after another, or later, is a new one.
const pause = 500.0

// The latest press, if it was on a button or a dialog, or followed on from one that was. Those can
// leave the board under the pointer, and the rest of the double press wasn't meant for it.
var last_press: PointerEvent? = none

// `pointer_down` is the pointer that's already pressing on the board, if any.
pub fn counts(event: PointerEvent, pointer_down: Int?) -> Bool {
  is_other_pointer = pointer_down is some(id) and id != event.id
  event.button == 0 and not is_other_pointer and not follows_on(event)
}

// The page hears this after the board has. Two fingers zoom even if one is beside the board, and
// the browser doesn't cancel a drag that's under way. No finger is primary until all have lifted.
pub fn hear_pointer_down(event: PointerEvent) {
  is_primary = browser.event_of(event.handle)?.as<browser.PointerEvent>()?.is_primary
  if event.touch and is_primary == false { drag.drop() }
}

// A tap sends a mousedown too. The click would be too late, since its button may have gone by then.
pub fn hear_mouse_down(event: PointerEvent) {
  is_rest = follows_on(event)
  target = browser.event_of(event.handle)?.target_element
  @last_press = if is_rest or target?.matches("button, button *, dialog") == true {
    event
  } else {
    none
  }

  if not is_rest { return }

  // It mustn't take the focus or select a word either.
  event.prevent_default()

  // A mouse may be set to a slower double click, but its count only comes after the drag has begun.
  drag.drop()
}

fn follows_on(event: PointerEvent) -> Bool {
  last = @last_press else return false
  reach = if event.touch or event.pen { 30.0 } else { 8.0 }
  is_near = (event.client_x - last.client_x).hypot(event.client_y - last.client_y) <= reach
  event.click_count > 1 or (is_near and event.time_stamp - last.time_stamp < pause)
}

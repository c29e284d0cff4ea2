// Where the focus goes as a verdict comes and goes.
//
// A verdict gives the focus to its next step, and leaving it gives the focus to the board. The Undo
// button is the exception both ways, so that pressing it again steps back again. If it lost the
// focus to a verdict that it brought back, the next Enter would be Cut again. If it lost the focus
// as it stepped on past that verdict, the next Enter would shade a cell.
import browser
import page
import ./playback
import ./steps
import ./work

var has_button_brought_back_verdict = false

// Only a fresh verdict has a flight.
task forget_at_fresh_verdict {
  run while playback.is_in_flight

  @has_button_brought_back_verdict = false
}

pub fn to_board() { Window.focus("board") }

// On a short screen, scrolling to the button would go away from the pieces that have just landed.
pub fn to_next_step(button: Element) {
  if not page.exists("#undo:focus") { button.focus(prevent_scroll: true) }
}

pub fn undo_by_shortcut() {
  if work.verdict is not none { to_board() }
  steps.take_back()
}

pub fn undo_by_button() {
  if work.verdict is not none and not @has_button_brought_back_verdict { to_board() }
  steps.take_back()
  @has_button_brought_back_verdict = work.verdict is not none
}

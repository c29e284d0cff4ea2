// Turns a mouse, a pen or a finger on the board into cuts and sketches.
import ../game/drag
import ../game/tools
import ../geometry/plane {
  Frame, Point, cell_at, cells_crossed, corners_passed, nearest_corner, nearest_edge, point_of,
}
import ../rules/grid { Corner }
import ./presses

// A drag has to come this close to a corner, so that it doesn't catch on those that it passes.
const snap_distance = 40.0

// A press that stays this close to where it began is a tap.
const tap_distance = 22.0

// The tool has followed the pointer from `start` as far as `reached`.
data Press { pointer: Int, start: Point, reached: Point, is_tap: Bool = true }

// `on.press` hears each press that counts.
pub helper board_pointer(frame: Frame, on.press) {
  var press: Press? = none
  pub var hovered: Corner? = none
  pub live is_down = @press is not none

  fn point_under(event: PointerEvent) -> Point {
    frame.point_at(event.x / max(event.width, 1.0), event.y / max(event.height, 1.0))
  }

  pub fn put_down(event: PointerEvent) {
    if not presses.counts(event, @press?.pointer) { return }
    on.press()
    start = point_under(event)
    @press = Press { pointer: event.id, start, reached: start }
    if tools.held != :knife { drag.start_sketching() }
    match tools.held {
      :knife => drag.start_cutting(nearest_corner(start))
      :pencil => drag.shade_across([cell_at(start)])
      :paper(sheet) => drag.slide_sheet(sheet, Corner { q: 0, r: 0 })
    }
  }

  pub fn follow(event: PointerEvent) {
    point = point_under(event)
    @hovered = if event.touch { none } else { nearest_corner(point) }
    if edit @press is some(press) and press.pointer == event.id {
      if point.distance_to(press.start) > tap_distance { press.is_tap = false }
      if press.is_tap { return }

      // A quick hand can go past several corners or cells between one event and the next.
      match tools.held {
        :knife => for corner in corners_passed(press.reached, point, snap_distance) {
          drag.pull_knife(corner)
        }
        :pencil => drag.shade_across(cells_crossed(press.reached, point))
        :paper(sheet) => drag.slide_sheet(sheet, nearest_corner(point.minus(press.start)))
      }

      press.reached = point
    }
  }

  pub fn lift(event: PointerEvent) {
    if @press?.pointer != event.id { return }
    ended = @press.take() else return
    if tools.held != :knife { return tools.finish_sketching() }

    // The stroke is gone if it was dropped while the pointer was still down.
    corner = drag.knife_tip else return
    if not ended.is_tap { return tools.finish_cutting() }
    drag.drop()

    // A tap on a corner could mean any of six edges.
    if point_of(corner).distance_to(ended.start) > tap_distance {
      tools.toggle_edge(nearest_edge(ended.start))
    }
  }

  // No release is coming, because the browser or one of its menus has taken the pointer.
  pub fn cancel(event: PointerEvent) {
    if @press?.pointer != event.id { return }
    @press = none
    drag.drop()
  }

  pub fn leave() { @hovered = none }
}

// Turns the pointer and the keys into cuts and sketches.
import ../game/drag
import ../game/tools
import ../game/work
import ../geometry/paths
import ../geometry/plane {
  Frame, Point, cell_at, cells_crossed, center_of, corners_passed, nearest_corner, nearest_edge,
  point_of,
}
import ../geometry/steering { cutting_key, slide_direction, steer, steer_pencil }
import ../input/keys
import ../input/presses
import ../rules/grid { Corner, Direction }
import ../rules/motion { Motion }
import ../words
import ./outline { Outline }

// A drag has to come this close to a corner, so that it doesn't catch on those that it passes.
const snap_distance = 40.0

// A press that stays this close to where it began is a tap.
const tap_distance = 22.0

type Input = unknown | pointer | keyboard

// The tool has followed the pointer from `start` as far as `reached`.
data Press { pointer: Int, start: Point, reached: Point, is_tap: Bool = true }

pub view Board() {
  live frame = Frame.around(work.race.shape)
  var press: Press? = none
  var hovered: Corner? = none
  var input = Input.unknown

  fn point_under(event: PointerEvent) -> Point {
    @frame.point_at(event.x / max(event.width, 1.0), event.y / max(event.height, 1.0))
  }

  fn put_down(event: PointerEvent) {
    if not presses.counts(event, @press?.pointer) { return }
    @input = :pointer
    start = point_under(event)
    @press = Press { pointer: event.id, start, reached: start }
    if tools.held != :knife { drag.start_sketching() }
    match tools.held {
      :knife => drag.start_cutting(nearest_corner(start))
      :pencil => drag.shade_across([cell_at(start)])
      :paper(sheet) => drag.slide_sheet(sheet, Corner { q: 0, r: 0 })
    }
  }

  fn follow(event: PointerEvent) {
    point = point_under(event)
    @hovered = if event.touch { none } else { nearest_corner(point) }
    if edit @press is some(press) and press.pointer == event.id {
      if point.distance_to(press.start) > tap_distance { press.is_tap = false }
      if press.is_tap { return }

      // A quick hand can go past several corners or cells between one event and the next.
      match tools.held {
        :knife => for corner in corners_passed(press.reached, point, snap_distance) {
          drag.pull_knife(corner)
        }
        :pencil => drag.shade_across(cells_crossed(press.reached, point))
        :paper(sheet) => drag.slide_sheet(sheet, nearest_corner(point.minus(press.start)))
      }

      press.reached = point
    }
  }

  fn lift(event: PointerEvent) {
    if @press?.pointer != event.id { return }
    ended = @press.take() else return
    if tools.held != :knife { return tools.finish_sketching() }

    // The stroke is gone if it was dropped while the pointer was still down.
    corner = drag.knife_tip else return
    if not ended.is_tap { return tools.finish_cutting() }
    drag.drop()

    // A tap on a corner could mean any of six edges.
    if point_of(corner).distance_to(ended.start) > tap_distance {
      tools.toggle_edge(nearest_edge(ended.start))
    }
  }

  // No release is coming, because the browser or one of its menus has taken the pointer.
  fn cancel(event: PointerEvent) {
    if @press?.pointer != event.id { return }
    @press = none
    drag.drop()
  }

  fn press_key(event: KeyEvent) {
    if event.ctrl or event.meta or event.alt { return }

    // These would scroll the page whenever the tool has no use for them.
    if event.key == " " or event.key.starts_with("Arrow") { event.prevent_default() }
    if @press is not none { return }
    key = keys.counted(event)
    is_used = match tools.held {
      :knife => work_knife(key)
      :pencil => work_pencil(key, event.repeat)
      :paper(sheet) => work_paper(sheet, key, event.repeat)
    }

    if not is_used { return }
    event.prevent_default()
    @input = :keyboard
  }

  fn work_knife(key: Str) -> Bool {
    move = steer(tools.keyboard_knife, key, @frame) else return false
    if move.is_cut { tools.toggle_edge(tools.keyboard_knife.edge_to(move.to)) }
    tools.move_knife(move.to)
    true
  }

  fn work_pencil(key: Str, is_repeat: Bool) -> Bool {
    if key is " " | "Enter" {
      if not is_repeat { tools.toggle_shading(tools.keyboard_pencil) }
    } else {
      tools.move_pencil(steer_pencil(tools.keyboard_pencil, key, @frame) else return false)
    }

    true
  }

  fn work_paper(sheet: Int, key: Str, is_repeat: Bool) -> Bool {
    if key is " " | "Enter" {
      if not is_repeat { tools.lay_or_lift() }
    } else {
      placing = drag.shown_sketch.placings[sheet] else Motion {}
      tools.slide(slide_direction(key, Corner { q: placing.q, r: placing.r }) else return false)
    }

    true
  }

  <svg
    id="board"
    viewBox={@frame.view_box()}
    class="by-{@input.name}"
    class.sliding={tools.held_sheet is not none}
    tabindex="0"
    role="application"
    aria-label="The outline. {words.keys_for(tools.held)}"
    on.keydown={press_key(event)}
    on.pointerdown={put_down(event)}
    on.pointermove={follow(event)}
    on.pointerup={lift(event)}
    on.pointercancel={cancel(event)}
    on.lostpointercapture={if event.target_is_self { cancel(event) }}
    on.pointerleave={@hovered = none}
  >
    <path class="backdrop" d={paths.backdrop(@frame)}/>
    <Outline frame={@frame}/>
    if tools.held == :knife {
      if (drag.knife_tip else @hovered) is some(corner) {
        <circle class="knife" cx={point_of(corner).x} cy={point_of(corner).y} r="14"/>
      }
      <KeyboardKnife corner={tools.keyboard_knife}/>
    } else if tools.held == :pencil {
      <g class="keyboard-pencil" transform="translate({center_of(tools.keyboard_pencil).svg()})">
        <circle class="rim" r="17"/>
        <circle r="17"/>
      </g>
    }
  </svg>
}

view KeyboardKnife(corner: Corner) {
  <g class="keyboard-knife" transform="translate({point_of(corner).svg()})" aria-hidden="true">
    <circle class="knife" r="14"/>
    for direction in Direction.all {
      <g transform="translate({point_of(corner.step(direction)).minus(point_of(corner)).times(0.42).svg()})">
        <rect x="-11" y="-11" width="22" height="22" rx="5"/>
        <text y="5">{cutting_key(direction)}</text>
      </g>
    }
  </g>
}

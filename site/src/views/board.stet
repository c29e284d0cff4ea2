// The board: the outline, and the tool that's on it.
import ../game/drag
import ../game/tools
import ../game/work
import ../geometry/paths
import ../geometry/plane { Frame, center_of, point_of }
import ../geometry/steering { cutting_key }
import ../input/board_keys
import ../input/pointer { board_pointer }
import ../rules/grid { Cell, Corner, Direction }
import ../words
import ./outline { Outline }

// What last worked the board. The keyboard's knife and pencil are hidden from a pointer.
type Input = unknown | pointer | keyboard

pub view Board() {
  live frame = Frame.around(work.race.shape)
  var input = Input.unknown
  live pointer = board_pointer(@frame, on.press: @input = :pointer)

  <svg
    id="board"
    viewBox={@frame.view_box()}
    class="by-{@input.name}"
    class.sliding={tools.held_sheet is not none}
    tabindex="0"
    role="application"
    aria-label="The outline. {words.keys_for(tools.held)}"
    on.keydown={if board_keys.press(event, @frame, @pointer.is_down) { @input = :keyboard }}
    on.pointerdown={@pointer.put_down(event)}
    on.pointermove={@pointer.follow(event)}
    on.pointerup={@pointer.lift(event)}
    on.pointercancel={@pointer.cancel(event)}
    on.lostpointercapture={if event.target_is_self { @pointer.cancel(event) }}
    on.pointerleave={@pointer.leave()}
  >
    <path class="backdrop" d={paths.backdrop(@frame)}/>
    <Outline frame={@frame}/>
    if tools.held == :knife {
      if (drag.knife_tip else @pointer.hovered) is some(corner) {
        <circle class="knife" cx={point_of(corner).x} cy={point_of(corner).y} r="14"/>
      }
      <KeyboardKnife corner={tools.keyboard_knife}/>
    } else if tools.held == :pencil {
      <KeyboardPencil cell={tools.keyboard_pencil}/>
    }
  </svg>
}

view KeyboardKnife(corner: Corner) {
  <g class="keyboard-knife" transform="translate({point_of(corner).svg()})" aria-hidden="true">
    <circle class="knife" r="14"/>
    for direction in Direction.all {
      <g transform="translate({point_of(corner.step(direction)).minus(point_of(corner)).times(0.42).svg()})">
        <rect x="-11" y="-11" width="22" height="22" rx="5"/>
        <text y="5">{cutting_key(direction)}</text>
      </g>
    }
  </g>
}

view KeyboardPencil(cell: Cell) {
  <g class="keyboard-pencil" transform="translate({center_of(cell).svg()})">
    <circle class="rim" r="17"/>
    <circle r="17"/>
  </g>
}

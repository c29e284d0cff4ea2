// The words and buttons beside the outline.
import browser
import icons { Icon }
import notices { Notices }
import ../game
import ../game/clues
import ../game/drag
import ../game/focus
import ../game/playback
import ../game/steps
import ../game/tools
import ../game/work
import ../input/keys { ignore_held_enter }
import ../rules/races { RaceNumber }
import ../rules/verdict { Verdict }
import ../story
import ../words
import ./toolbox { Toolbox }
import ./working { Working }

pub view Telling() {
  <section class="telling">
    if work.verdict is none { <Toolbox/> }
    for status in [false, true] { <Notices status={status} show={Notice}/> }
    <div class="status-text" role="status">
      if playback.shown_verdict is some(verdict) {
        <h3 class.won={verdict.is_win()}>{words.headline(verdict)}</h3>
        <p>{words.explanation(verdict)}</p>
        if verdict.is_win() {
          for remark in words.remarks_on_win(work.race, drag.shown_cut.edges) {
            <p class="remark">{remark}</p>
          }
        }
      } else if playback.is_in_flight {
        <p>"The hare tries every turn and flip…"</p>
      } else {
        <p>{words.task_for(work.race)}</p>
        if clues.hint != :nothing { <p class="remark">{words.kinship_hint(work.race)}</p> }
      }
    </div>
    <Tally/>
    if not playback.is_in_flight { <Buttons/> }
    if playback.shown_verdict is some(verdict) {
      <AfterVerdict verdict={verdict}/>
    } else if work.verdict is none {
      <p class="advice">{words.advice(tools.held)}</p>
      <p class="story">{story.chapter(work.race.number).lines}</p>
    }
  </section>
}

// Left to itself, this would float over the foot of the window. A verdict's headline needs less
// room than the tools, which leaves enough for this.
view Notice(notice: notices.Notice) {
  <div class="notice" on.mount={element.scroll_into_view(block: :nearest)}>
    <span>{notice.text}</span>
    <notices.Buttons notice={notice}/>
  </div>
}

view Tally() {
  <ul class="tally" aria-label="Cells">
    if drag.shown_cut.pieces.size == 1 {
      cells = work.race.shape.size
      <li class="whole">"{cells} cells, so {cells / work.race.hedgehogs} each"</li>
    } else {
      for i, piece in (work.verdict?.pieces else drag.shown_cut.pieces) key i {
        <li class="coat-{i}">"{piece.cells.size} {words.coats[i]}"</li>
      }
    }
  </ul>
}

// Undo is the same button with a verdict and without one, so that it keeps the focus and its
// column.
view Buttons() {
  <div class="row">
    if work.verdict?.is_win() != true {
      <button id="undo" disabled={not steps.can_undo} on.click={focus.undo_by_button()}>
        <Icon name={icons.undo_2}/>"Undo"
      </button>
    }
    if work.verdict is some(verdict) {
      <div class="row ways-on"><WaysOn is_win={verdict.is_win()}/></div>
    } else {
      <button disabled={not tools.can_clear} on.click={tools.clear()}>
        <Icon name={icons.eraser}/>"Clear"
      </button>
      <button
        disabled={clues.hint == :whole_cut}
        on.click={clues.give_hint()}
        on.keydown={ignore_held_enter(event)}
      >
        <Icon name={icons.lightbulb}/>{clues.hint.offer}
      </button>
    }
  </div>
}

view WaysOn(is_win: Bool) {
  if is_win {
    if RaceNumber.of(work.race.number + 1) is some(next) {
      <NextStep on.click={game.open(next)}>"Next race" <Icon name={icons.arrow_right}/></NextStep>
    }
    <button on.click={game.cut_again()}><Icon name={icons.scissors}/>"Cut again"</button>
  } else {
    <NextStep on.click={game.cut_again()}><Icon name={icons.scissors}/>"Cut again"</NextStep>
    <button on.click={game.sketch_it()}><Icon name={icons.pencil}/>"Sketch it"</button>
  }
}

view AfterVerdict(verdict: Verdict) {
  <div class="replay">
    <button class="ghost" on.click={playback.play_flight()}>
      <Icon name={icons.play}/>"Replay"
    </button>
    <input
      type="range"
      aria-label="Lay the pieces over"
      min="0"
      max="100"
      value={(playback.time * 100.0).round().to_int_clamped(0, 100)}
      on.input={playback.scrub_to(value)}
    />
  </div>
  if verdict.pieces is [bottom, top] and verdict.layers is [_, moved] {
    <Working bottom={bottom} top={top} best={moved.motion}/>
  }
}

// An Enter that's still held from the last button, such as Cut it out, mustn't press this.
view NextStep(children: view(), ...button) {
  <button
    class="primary"
    on.mount={focus.to_next_step(element)}
    on.keydown={ignore_held_enter(event)}
    ...
  >
    children()
  </button>
}

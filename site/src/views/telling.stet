// The words and buttons beside the outline.
import browser
import icons { Icon }
import ../game
import ../keys { ignore_held_enter }
import ../playback
import ../rules/races { RaceNumber }
import ../rules/verdict { Verdict }
import ../story
import ../words
import ./toolbox { Toolbox }
import ./working { Working }

pub view Telling() {
  <section class="telling">
    if game.verdict is none { <Toolbox/> }
    <div class="status-text" role="status">
      if game.shown_verdict is some(verdict) {
        <h3 class.won={verdict.is_win()}>{words.headline(verdict)}</h3>
        <p>{words.explanation(verdict)}</p>
        if verdict.is_win() {
          for remark in words.remarks_on_win(game.race, game.sheet.cut) {
            <p class="remark">{remark}</p>
          }
        }
      } else if game.verdict is not none {
        <p>"The hare tries every turn and flip…"</p>
      } else {
        <p>{words.task_for(game.race)}</p>
        if game.hint != :nothing { <p class="remark">{words.kinship_hint(game.race)}</p> }
      }
    </div>
    <Tally/>
    if game.shown_verdict is some(verdict) {
      <AfterVerdict verdict={verdict}/>
    } else if game.verdict is none {
      <WhileCutting/>
    }
  </section>
}

view Tally() {
  <ul class="tally" aria-label="Cells">
    if game.sheet.pieces.size == 1 {
      cells = game.race.shape.size
      <li class="whole">"{cells} cells, so {cells / game.race.hedgehogs} each"</li>
    } else {
      for i, piece in (game.verdict?.pieces else game.sheet.pieces) key i {
        <li class="coat-{i}">"{piece.cells.size} {words.coats[i]}"</li>
      }
    }
  </ul>
}

view WhileCutting() {
  <div class="row">
    <button disabled={not game.can_undo} on.click={game.take_back()}>
      <Icon name={icons.undo_2}/>"Undo"
    </button>
    <button disabled={not game.can_clear} on.click={game.clear()}>
      <Icon name={icons.eraser}/>"Clear"
    </button>
    <button
      disabled={game.hint == :whole_cut}
      on.click={game.give_hint()}
      on.keydown={ignore_held_enter(event)}
    >
      <Icon name={icons.lightbulb}/>{game.hint.offer}
    </button>
  </div>
  <p class="advice">{words.advice(game.tool)}</p>
  <p class="story">{story.chapter(game.race.number).lines}</p>
}

view AfterVerdict(verdict: Verdict) {
  <div class="row">
    if verdict.is_win() {
      if RaceNumber.of(game.race.number + 1) is some(next) {
        <NextStep on.click={game.open(next)}>"Next race" <Icon name={icons.arrow_right}/></NextStep>
      }
      <button on.click={game.start_again()}><Icon name={icons.scissors}/>"Cut again"</button>
    } else {
      <NextStep on.click={game.start_again()}><Icon name={icons.scissors}/>"Cut again"</NextStep>
      <button on.click={game.sketch_it()}><Icon name={icons.pencil}/>"Sketch it"</button>
      <button on.click={game.take_back()}><Icon name={icons.undo_2}/>"Undo"</button>
    }
  </div>
  <div class="replay">
    <button class="ghost" on.click={game.lay_over()}><Icon name={icons.play}/>"Replay"</button>
    <input
      type="range"
      aria-label="Lay the pieces over"
      min="0"
      max="100"
      value={(playback.time * 100.0).round().to_int_clamped(0, 100)}
      on.input={playback.scrub_to(value)}
    />
  </div>
  if verdict.pieces is [bottom, top] and verdict.layers is [_, moved] {
    <Working bottom={bottom} top={top} best={moved.motion}/>
  }
}

// This takes the focus as it appears. On a short screen, `autofocus` would also scroll to it, and
// away from the pieces that have just landed. An Enter that's still held from the last button, such
// as Undo, mustn't press it.
view NextStep(children: view(), ...button) {
  <button
    class="primary"
    on.mount={element.focus(prevent_scroll: true)}
    on.keydown={ignore_held_enter(event)}
    ...
  >
    children()
  </button>
}

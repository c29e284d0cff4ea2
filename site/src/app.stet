import ./game/work
import ./input/commands
import ./input/presses
import ./progress
import ./rules/races { last_race }
import ./saved_cuts
import ./saved_sketches
import ./views/board { Board }
import ./views/field { Field }
import ./views/masthead { Masthead }
import ./views/stack { Stack }
import ./views/telling { Telling }

// Wins are only saved by record_win, whose callers have to prove that the race was solved. Nothing
// else is saved but cuts and sketches, and each `save` claims to write only its own race's key.
claim never uses Storage.set except [progress.record_win, saved_cuts.save, saved_sketches.save]

view Page() {
  <div
    class="page light"
    on.keydown={commands.hear(event)}
    on.pointerdown={presses.hear_pointer_down(event)}
    on.mousedown={presses.hear_mouse_down(event)}
  >
    <Masthead/>
    <main>
      <hgroup class="race-title">
        <p>"Race {work.race.number} of {last_race}"</p><h2>{work.race.name}</h2>
      </hgroup>
      <div class="table">
        if work.verdict is some(verdict) {
          <Stack verdict={verdict}/>
        } else {
          <Board key={work.race.number}/>
        }
      </div>
      <Telling/>
    </main>
    <Field/>
  </div>
}

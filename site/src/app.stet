import ./game
import ./views/board { Board }
import ./views/field { Field }
import ./views/stack { Stack }
import ./views/telling { Telling }

view Page() {
  <div class="page light" on.keydown.escape={game.drop_stroke()}>
    <header class="masthead"><h1>"Two Identical " <em>"Hedgehogs"</em></h1></header>
    <main>
      <hgroup class="race-title"><h2>{game.race.name}</h2></hgroup>
      <div class="table">
        if game.verdict is some(verdict) { <Stack verdict={verdict}/> } else { <Board/> }
      </div>
      <Telling/>
    </main>
    <Field/>
  </div>
}

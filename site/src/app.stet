import ./game
import ./views/board { Board }
import ./views/telling { Telling }

view Page() {
  <div class="page light" on.keydown.escape={game.drop_stroke()}>
    <header class="masthead"><h1>"Two Identical " <em>"Hedgehogs"</em></h1></header>
    <main>
      <div class="table"><Board/></div>
      <Telling/>
    </main>
  </div>
}

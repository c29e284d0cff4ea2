import ./game
import ./views/board { Board }

view Page() {
  <div class="page light">
    <header class="masthead"><h1>"Two Identical " <em>"Hedgehogs"</em></h1></header>
    <main>
      <div class="table"><Board/></div>
      <section class="telling"><h2>{game.race.name}</h2></section>
    </main>
  </div>
}

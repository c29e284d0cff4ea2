// The words and buttons beside the outline.
import icons { Icon }
import ../game

pub view Telling() {
  <section class="telling">
    <h2>{game.race.name}</h2>
    <p class="advice">
      "Drag from dot to dot, from one side to another. Tap a line to cut or mend it."
    </p>
    <div class="row">
      <button disabled={not game.can_undo} on.click={game.take_back()}>
        <Icon name={icons.undo_2}/>"Undo"
      </button>
      <button disabled={game.sheet.cut.is_empty()} on.click={game.clear()}>
        <Icon name={icons.eraser}/>"Clear"
      </button>
    </div>
  </section>
}

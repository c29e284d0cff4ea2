// The page's title, and the dialogs that open from beside it.
import icons { Icon }
import widgets/dialog { Dialog }
import ../game
import ../progress
import ./help { Help }
import ./picker { Picker }

pub view Masthead() {
  var is_picking = false
  var is_reading = false

  <header class="masthead">
    <h1>"Two Identical " <em>"Hedgehogs"</em></h1>
    <div class="row">
      <button class="ghost" aria-label="Races" on.click={@is_picking = true}>
        <Icon name={icons.flag}/>
        "Races"
        if progress.won.size > 0 {
          <span class="badge success wide-only">"{progress.won.size} won"</span>
        }
      </button>
      <button class="ghost" aria-label="How to play" on.click={@is_reading = true}>
        <Icon name={icons.book_open}/><span class="wide-only">"How to play"</span>
      </button>
    </div>
  </header>
  if @is_reading {
    <Leaflet title="The hare and the hedgehog" on.close={@is_reading = false}><Help/></Leaflet>
  }
  if @is_picking {
    <Leaflet title="Choose a race" on.close={@is_picking = false}>
      <Picker
        on.pick={
          @is_picking = false
          game.open(value)
        }
      />
    </Leaflet>
  }
}

view Leaflet(title: Str, children: view(), on.close) {
  <Dialog class="leaflet" aria-label={title} on.close={on.close()}>
    <div class="stack">
      <div class="row">
        <h2>{title}</h2>
        <button class="ghost icon end" aria-label="Close" on.click={on.close()}>
          <Icon name={icons.x}/>
        </button>
      </div>
      children()
    </div>
  </Dialog>
}

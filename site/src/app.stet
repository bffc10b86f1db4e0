import icons { Icon }
import ./game
import ./panels/calendar { Calendar }
import ./panels/island_meter { IslandMeter }
import ./panels/ledger { Ledger }
import ./scene { Scene }

view Page() {
  <main>
    <header>
      <hgroup>
        <h1>"Mudballs in the Creek"</h1>
        <p>"A muskrat needs an island. You have twenty throws, and the current does the rest."</p>
      </hgroup>
    </header>
    <div class="play">
      <Calendar/>
      <Scene/>
      <div class="row">
        <button aria-pressed={game.is_hurried} on.click={game.toggle_hurry()}>
          <Icon name={icons.fast_forward}/>"Fast-forward"
        </button>
      </div>
    </div>
    <aside>
      <IslandMeter/>
      <Ledger/>
    </aside>
  </main>
}

import ./game
import ./scene { Scene }

view Page() {
  <main>
    <header><h1>"Mudballs in the Creek"</h1></header>
    <Scene/>
    <p id="left">"{game.mudballs_left.with_noun("mudball", "mudballs")} left"</p>
    <button aria-pressed={game.is_hurried} on.click={game.toggle_hurry()}>"Fast-forward"</button>
  </main>
}

// How the largest island compares with what the lodge needs.
import ../game
import ../rules/lodge { margin_of }

pub view IslandMeter() {
  live area = game.season.island.size
  live needed = game.season.creek.stretch.lodge_area
  live margin = margin_of(@area, @needed)

  // The goal is two thirds of the way along, which leaves room to show a margin for the flood.
  live percent = min(100, @area * 200 / (@needed * 3))

  <section class="card">
    <h2>"Largest island "<small>"at low water"</small></h2>
    <p id="area"><strong>"{@area}"</strong>" of {@needed} sq ft"</p>
    <div class="meter" aria-hidden="true">
      <div class="filled" class.enough={@margin is :spare(_)} style.width="{@percent}%"></div>
    </div>
    <p id="margin" class="muted">
      match @margin {
        :short(missing) => "{missing} short of a lodge"
        :spare(extra) => "Room for a lodge, with {extra} to spare"
      }
    </p>
  </section>
}

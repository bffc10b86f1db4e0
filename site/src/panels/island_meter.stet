// How the largest island compares with what the lodge needs.
import ../game

pub view IslandMeter() {
  live area = game.season.island.size
  live needed = game.season.creek.reach.lodge_area

  // The goal is two thirds of the way along, which leaves room to show a margin for the flood.
  live percent = min(100, @area * 200 / (@needed * 3))

  <section class="card">
    <h2>"Largest island "<small>"at low water"</small></h2>
    <p id="area"><strong>"{@area}"</strong>" of {@needed} sq ft"</p>
    <div class="meter" aria-hidden="true">
      <div class="filled" class.enough={@area >= @needed} style.width="{@percent}%"></div>
    </div>
    <p id="margin" class="muted">
      if @area < @needed {
        "{@needed - @area} short of a lodge"
      } else {
        "Room for a lodge, with {@area - @needed} to spare"
      }
    </p>
  </section>
}

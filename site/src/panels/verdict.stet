// How the season came out.
import icons { Icon }
import ../advice { describe_reasons }
import ../game
import ../moves
import ../rules/lodge { Outcome }
import ../rules/stretches { Stretch }
import ../rules/wishes { Wish }

pub view Verdict(outcome: Outcome) {
  (stretch, wish) = (game.season.creek.stretch, game.season.wish)
  area = game.season.island.size

  <div class="verdict row" class.granted={game.is_granted}>
    <div id="verdict" role="alert">
      <Headline outcome={outcome}/>
      <p>
        if area == 0 { "No island was left" } else { "An island of {area} sq ft was left" }
        ", and a lodge needs {stretch.lodge_area}."
      </p>
      if wish is some(chosen) and game.wish_outcome is some(:denied(reasons)) {
        <p id="reasons">{describe_reasons(reasons, chosen)}</p>
      }
    </div>
    <button class="end" on.click={moves.make(:start_over)}>"Play again"</button>
    if wish is some(chosen) {
      if game.is_granted and Wish.all.get(Int(chosen) + 1) is some(next) {
        <button class="primary" on.click={moves.make(:move_on(next.stretch, next))}>
          "Next wish: {next.title}"
        </button>
      }
    } else if outcome is :built(_) and Stretch.all.get(Int(stretch) + 1) is some(next) {
      <button class="primary" on.click={moves.make(:move_on(next, none))}>
        "On to {next.title}"
      </button>
    }
  </div>
}

view Headline(outcome: Outcome) {
  match (game.wish_outcome, outcome) {
    (none, :built(_)) => <h2 class="success">"The muskrat has a home!"</h2>
    (none, :short(missing)) => <h2 class="danger">"No lodge: {missing} sq ft short"</h2>
    (some(:granted), _) => <h2><Icon name={icons.sparkles}/>"The wish is granted!"</h2>
    (some(:denied(_)), :built(_)) => <h2 class="warning">"A lodge, but the wish isn't granted"</h2>
    (some(:denied(_)), :short(_)) => <h2 class="danger">"No lodge, and the wish isn't granted"</h2>
  }
}

// How the season came out.
import ../game
import ../rules/lodge { Outcome }
import ../rules/reaches { Reach }

pub view Verdict(outcome: Outcome) {
  reach = game.season.creek.reach
  area = game.season.island.size

  <div class="verdict row">
    <div id="verdict" role="alert">
      match outcome {
        :built(_) => <h2 class="success">"The muskrat has a home!"</h2>
        :short(missing) => <h2 class="danger">"No lodge: {missing} sq ft short"</h2>
      }
      <p>
        if area == 0 { "No island was left" } else { "An island of {area} sq ft was left" }
        ", and a lodge needs {reach.lodge_area}."
      </p>
    </div>
    <button class="end" on.click={game.start(reach, game.season.wish)}>"Play again"</button>
    if outcome is :built(_) and Reach.all.get(Int(reach) + 1) is some(next) {
      <button class="primary" on.click={game.start(next, none)}>"On to {next.title}"</button>
    }
  </div>
}

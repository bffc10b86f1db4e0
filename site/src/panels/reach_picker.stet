// Chooses which stretch of the creek to play.
import icons { Icon }
import ../game
import ../moves
import ../records
import ../rules/reaches { Reach }

pub view ReachPicker() {
  <div class="reaches" role="group" aria-label="Stretch of creek">
    for reach in Reach.all {
      best = records.best_on(reach)
      <button
        id={reach.name}
        aria-pressed={reach == game.season.creek.reach}
        on.click={moves.make(:choose_reach(reach))}
      >
        <strong>
          {reach.title}
          if (best else 0) >= reach.lodge_area {
            <Icon name={icons.house} aria-label="Lodge built"/>
          }
        </strong>
        <small>
          if best is some(area) { "Best: {area} sq ft" } else { {reach.blurb} }
        </small>
      </button>
    }
  </div>
}

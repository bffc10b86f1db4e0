// Chooses which stretch of the creek to play.
import icons { Icon }
import ../game
import ../moves
import ../records
import ../rules/stretches { Stretch }

pub view StretchPicker() {
  <div class="stretches" role="group" aria-label="Stretch of creek">
    for stretch in Stretch.all {
      best = records.best_on(stretch)
      <button
        id={stretch.name}
        aria-pressed={stretch == game.season.creek.stretch}
        on.click={moves.make(:choose_stretch(stretch))}
      >
        <strong>
          {stretch.title}
          if (best else 0) >= stretch.lodge_area {
            <Icon name={icons.house} aria-label="Lodge built"/>
          }
        </strong>
        <small>
          if best is some(area) { "Best: {area} sq ft" } else { {stretch.blurb} }
        </small>
      </button>
    }
  </div>
}

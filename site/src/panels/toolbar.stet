// What's under the sight, and the buttons that change how the creek is watched.
import icons { Icon }
import ../advice { describe_spot, rope_warning }
import ../aiming
import ../clock
import ../game
import ../moves
import ../scene/backdrop
import ../sounds

pub view Toolbar() {
  <div class="row">
    <button aria-pressed={backdrop.shows_speeds} on.click={backdrop.toggle_speeds()}>
      <Icon name={icons.gauge}/>"Show the current"
    </button>
    <button aria-pressed={clock.is_hurried} on.click={clock.toggle_hurry()}>
      <Icon name={icons.fast_forward}/>"Fast-forward"
    </button>
    <button disabled={not game.is_under_way} on.click={moves.make(:start_over)}>
      <Icon name={icons.rotate_ccw}/>"Start over"
    </button>
    <button
      class="ghost icon"
      aria-label="Sound"
      data-tip="Turn the sound on or off"
      aria-pressed={not sounds.is_muted}
      on.click={sounds.toggle()}
    >
      <Icon name={if sounds.is_muted { icons.volume_x } else { icons.volume_2 }}/>
    </button>
    <p id="spot" class="end muted">
      if aiming.is_at_rope {
        {rope_warning}
      } else if aiming.target is some(cell) {
        {describe_spot(game.season.creek, cell)}
      }
    </p>
  </div>
}

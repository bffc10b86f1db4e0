// The creek on the page, as one canvas over another.
import browser
import ./advice { rope_warning }
import ./aiming
import ./game
import ./rules/grid { column_of, columns }
import ./rules/season { mudballs }
import ./scene/backdrop
import ./scene/surface
import ./timelapse

pub view Scene() {
  <div class="creek" class.has-wish={game.season.wish is not none} on.mount={aiming.watch_page()}>
    <canvas id="ground" aria-hidden="true" on.mount={await backdrop.keep_painted(element)}></canvas>
    <canvas
      id="surface"
      class.in-season={game.outcome is none}
      class.ready={game.is_ready}
      tabindex="0"
      role="application"
      aria-label="The creek. Aim with the arrow keys, and throw with Enter."
      on.mount={await surface.animate(element)}
      on.pointerdown={aiming.press(event)}
      on.pointermove={aiming.move(event)}
      on.pointerup={aiming.release(event)}
      on.pointercancel={aiming.cancel(event)}
      on.pointerleave={aiming.cancel(event)}
      on.keydown={aiming.press_key(event)}
    ></canvas>
    if game.is_catching_up {
      <p class="invitation">"Bringing back your season…"</p>
    } else if aiming.warns_of_rope {
      // On a phone, the words under the creek are out of sight.
      <p class="rope-warning" role="alert">{rope_warning}</p>
    } else if game.mudballs_left == mudballs {
      <p class="invitation">"Click or tap the water to lob a mudball"</p>
    }
    if game.mudballs_left == mudballs { <FlowSign/> }
    <Legend/>
  </div>
}

view FlowSign() {
  <p class="flow-sign">
    "The creek flows this way"
    <svg viewBox="0 0 48 48" aria-hidden="true">
      <path d="M3 24 q4 -6 8 0 t8 0 t8 0 q3 0 18 0 M35 14 l10 10 l-10 10"/>
    </svg>
  </p>
}

view Legend() {
  // On a phone it lies across one end of the creek, where it could hide a stake.
  is_upstream = game.season.wish is some(wish) and column_of(wish.stakes[0]) > columns / 2

  if game.outcome is some(outcome) {
    <p class="legend" class.upstream={is_upstream}>
      <span class="banks">"The banks on day 1"</span>
      if timelapse.is_at_end and outcome is :short(_) {
        <span class="needed">"What a lodge needs"</span>
      }
    </p>
  } else if backdrop.shows_speeds {
    <p class="legend" class.upstream={is_upstream}>
      <span class="fast">"Fast water lifts silt"</span>
      <span class="slow">"Slow water drops it"</span>
    </p>
  }
}

// The creek on the page. It's two canvases, so that the ground is only painted when it changes and
// what moves over it is painted on every frame.
import browser
import ./aiming
import ./game
import ./picture/ground { Ground, paint_land, paint_water }
import ./picture/marks { outline_first_banks, outline_island, paint_speeds }
import ./picture/mudball
import ./picture/muskrat { Muskrat }
import ./picture/pen { Pen }
import ./picture/point { Point, middle_of }
import ./picture/plants { paint_plants }
import ./picture/screen
import ./picture/water { Streaks, paint_rain, paint_silt }
import ./rules/grid { columns, rows, waterline }
import ./rules/season { Snapshot }
import ./rules/weather { Weather }
import ./timelapse

var is_ground_stale = true
var is_upright = false

// Comparing this is much cheaper than comparing the ground itself.
live moment = (game.season.creek.reach, game.season.phase, game.season.day, game.season.tick)

task notice_changes {
  restart on @moment, game.shows_speeds, timelapse.frame

  @is_ground_stale = true
}

fn keep_ground_painted(canvas: HTMLCanvasElement) {
  pen = canvas.get_context("2d") else return
  loop {
    _ = await Window.next_frame()
    if screen.fit(pen) or @is_ground_stale { paint_ground(pen) }
    @is_ground_stale = false
    @is_upright = screen.is_upright(pen)
  }
}

fn paint_ground(pen: Pen) {
  if timelapse.snapshot is some(snapshot) {
    paint_snapshot(pen, snapshot)
  } else {
    paint_today(pen)
  }
}

fn paint_snapshot(pen: Pen, snapshot: Snapshot) {
  first_bed = game.season.creek.first_bed
  ground = Ground { bed: snapshot.bed, mud: snapshot.mud, first_bed, level: snapshot.level }
  paint_water(pen, ground)
  paint_land(pen, ground)
  paint_plants(pen, ground)
  outline_first_banks(pen, first_bed)
}

fn paint_today(pen: Pen) {
  creek = game.season.creek
  ground = Ground {
    bed: creek.silt.bed,
    mud: creek.mud,
    first_bed: creek.first_bed,
    level: creek.water.level,
  }

  paint_water(pen, ground)
  paint_silt(pen, creek)
  if game.shows_speeds { paint_speeds(pen, creek) }
  paint_land(pen, ground)
  if game.season.phase is :aiming { outline_island(pen, ground.bed, game.season.island) }
  paint_plants(pen, ground)
}

fn animate(canvas: HTMLCanvasElement) {
  pen = canvas.get_context("2d") else return
  var last_frame = await Window.next_frame()
  var streaks = Streaks()
  var muskrat = Muskrat { at: stand_for(middle_of(aiming.first_target)) }
  var since_splash = mudball.splash_seconds
  loop {
    seconds = await game.next_frame(edit last_frame)
    since_splash = if game.flight is none { since_splash + seconds } else { 0.0 }
    _ = screen.fit(pen)
    pen.clear_rect(0, 0, columns, rows)
    streaks.drift(game.season.creek, seconds)

    // Snapshots don't record the current.
    if timelapse.snapshot is none or timelapse.is_at_end { streaks.paint(pen, game.season.creek) }
    steer(edit muskrat, seconds)
    muskrat.paint(pen, false, last_frame / 1000.0)
    paint_throw(pen, muskrat.paws(), since_splash)
    paint_weather(pen, last_frame / 1000.0)
  }
}

// The muskrat throws from the near bank, a little upstream of its target.
fn stand_for(target: Point) -> Point { Point { x: 4.0 + 0.6 * target.x, y: F64(rows) - 3.4 } }

fn steer(edit muskrat: Muskrat, seconds: F64) {
  if game.flight is none and aiming.target is some(cell) {
    muskrat.go(stand_for(middle_of(cell)), middle_of(cell), 30.0, seconds)
  }
}

// The rain is as heavy as the creek is high.
fn paint_weather(pen: Pen, clock: F64) {
  if game.season.weather() is :fair { return }
  creek = game.season.creek
  paint_rain(pen, creek, F64(creek.water.level - waterline) / Weather.flood.rise, clock)
}

fn paint_throw(pen: Pen, paws: Point, since_splash: F64) {
  if game.flight is some(flight) {
    mudball.paint_flight(pen, paws, middle_of(flight.target), flight.progress)
  } else if since_splash < mudball.splash_seconds and game.season.throws.last() is some(cell) {
    mudball.paint_splash(pen, middle_of(cell), since_splash)
  }

  if game.is_ready { mudball.paint_ball(pen, paws, 0.75) }
  if game.is_ready and aiming.target is some(target) {
    if game.season.can_throw(target) {
      mudball.paint_sight(pen, paws, middle_of(target))
    } else {
      mudball.paint_refusal(pen, middle_of(target))
    }
  }
}

pub view Scene() {
  <div class="creek">
    <canvas id="ground" aria-hidden="true" on.mount={await keep_ground_painted(element)}></canvas>
    <canvas
      id="surface"
      class.ready={game.is_ready}
      tabindex="0"
      role="application"
      aria-label="The creek. Aim with the arrow keys, and throw with Enter."
      on.mount={await animate(element)}
      on.pointerdown={aiming.press(event)}
      on.pointermove={aiming.move(event)}
      on.pointerup={aiming.release(event)}
      on.pointercancel={aiming.cancel()}
      on.pointerleave={aiming.cancel()}
      on.keydown={aiming.press_key(event, @is_upright)}
    ></canvas>
    if timelapse.snapshot is not none {
      <p class="legend">"Time-lapse. The dots are the first banks."</p>
    } else if game.shows_speeds {
      <p class="legend">
        <span class="fast">"Fast water lifts silt"</span>
        <span class="slow">"Slow water drops it"</span>
      </p>
    }
  </div>
}

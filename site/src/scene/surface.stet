// The upper canvas, which has all that moves and is painted on every frame.
import browser
import ../aiming
import ../clock { next_frame }
import ../game
import ../picture/markers { paint_marker, paint_rope }
import ../picture/mudball
import ../picture/pen { Pen }
import ../picture/petals { paint_petals }
import ../picture/point { Point, middle_of }
import ../picture/screen
import ../picture/water { Streaks, paint_rain }
import ../rules/grid { columns, rows, waterline }
import ../rules/weather { Weather }
import ../timelapse
import ./actor { Actor }

pub fn animate(canvas: HTMLCanvasElement) {
  pen = canvas.get_context("2d") else return
  var streaks = Streaks(), actor = Actor()
  var clock = 0.0, since_splash = mudball.splash_seconds
  var last_frame = await Window.next_frame()
  loop {
    seconds = await next_frame(edit last_frame)
    since_splash = if game.flight is none { since_splash + seconds } else { 0.0 }
    actor.act(seconds)
    if game.season.phase is :flowing or not Window.matches_media("(prefers-reduced-motion)") {
      clock += seconds
      streaks.drift(game.season.creek, seconds)
    }

    _ = screen.fit(pen)
    pen.clear_rect(0, 0, columns, rows)

    // Snapshots don't record the current.
    if timelapse.snapshot is none or timelapse.is_at_end { streaks.paint(pen, game.season.creek) }
    for marker in timelapse.markers { paint_rope(pen, marker) }
    actor.paint(pen, clock)
    for marker in timelapse.markers { paint_marker(pen, marker, clock) }
    paint_throw(pen, actor.muskrat.paws(), since_splash)
    paint_weather(pen, clock)
    if game.is_granted and timelapse.is_at_end { paint_petals(pen, clock) }
  }
}

// The rain is as heavy as the creek is high.
fn paint_weather(pen: Pen, clock: F64) {
  if game.season.weather() is :fair { return }
  creek = game.season.creek
  paint_rain(pen, creek, F64(creek.water.level - waterline) / Weather.flood.rise, clock)
}

fn paint_throw(pen: Pen, paws: Point, since_splash: F64) {
  if game.flight is some(flight) {
    mudball.paint_flight(pen, paws, middle_of(flight.target), flight.progress)
  } else if since_splash < mudball.splash_seconds and game.season.throws.last() is some(cell) {
    mudball.paint_splash(pen, middle_of(cell), since_splash)
  }

  if game.is_ready { mudball.paint_ball(pen, paws, 0.75) }
  if game.is_ready and aiming.target is some(target) {
    if game.season.can_throw(target) {
      mudball.paint_sight(pen, paws, middle_of(target))
    } else {
      mudball.paint_refusal(pen, middle_of(target))
    }
  }
}

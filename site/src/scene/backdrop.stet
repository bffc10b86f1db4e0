// The lower canvas, which has the ground and is only painted when that changes or is wiped.
import browser
import ../game
import ../picture/ground { Ground, paint_land, paint_water }
import ../picture/marks { outline_first_banks, outline_island, paint_speeds }
import ../picture/pen { Pen }
import ../picture/plants { paint_plants }
import ../picture/screen
import ../picture/water { paint_silt }
import ../rules/season { Snapshot }
import ../timelapse

// Whether the water is tinted by its speed.
pub var shows_speeds = false

var is_stale = true

// Comparing this is much cheaper than comparing the ground itself.
live moment = (game.season.creek.stretch, game.season.phase, game.season.day, game.season.tick)

task notice_changes {
  restart on @moment, @shows_speeds, timelapse.frame

  @is_stale = true
}

pub fn toggle_speeds() { @shows_speeds = not @shows_speeds }

pub fn keep_painted(canvas: HTMLCanvasElement) {
  pen = canvas.get_context("2d") else return

  // When the browser resets its graphics, the canvas comes back blank.
  canvas.on_contextrestored(_ => @is_stale = true)
  loop {
    _ = await Window.next_frame()
    if screen.fit(pen) or @is_stale { paint_ground(pen) }
    @is_stale = false
  }
}

fn paint_ground(pen: Pen) {
  if timelapse.snapshot is some(snapshot) {
    paint_snapshot(pen, snapshot)
  } else {
    paint_today(pen)
  }
}

fn paint_snapshot(pen: Pen, snapshot: Snapshot) {
  ground = Ground {
    bed: snapshot.bed,
    mud: snapshot.mud,
    turf: snapshot.turf,
    level: snapshot.level,
  }

  paint_water(pen, ground)
  paint_land(pen, ground)
  paint_plants(pen, ground)
  if timelapse.is_at_end { outline_island(pen, snapshot.bed, snapshot.island) }
  outline_first_banks(pen, game.season.creek.first_bed)
}

fn paint_today(pen: Pen) {
  creek = game.season.creek
  ground = Ground {
    bed: creek.silt.bed,
    mud: creek.mud,
    turf: creek.turf,
    level: creek.water.level,
  }

  paint_water(pen, ground)
  paint_silt(pen, creek)
  if @shows_speeds { paint_speeds(pen, creek) }
  paint_land(pen, ground)
  if game.season.phase is :aiming { outline_island(pen, ground.bed, game.season.island) }
  paint_plants(pen, ground)
}

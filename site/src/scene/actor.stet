// What the muskrat does: it throws from the bank, and at the end it swims out to build.
import ../aiming
import ../game
import ../picture/ending { paint_lodge, paint_shortfall }
import ../picture/muskrat { Muskrat }
import ../picture/pen { Pen }
import ../picture/point { Point, middle_of }
import ../rules/grid { Cell, columns, rows }
import ../timelapse

const building_seconds = 2.5

pub type Actor { pub readonly muskrat: Muskrat, lodge_progress: F64 = 0.0 }

pub fn Actor.new() -> Actor {
  Actor { muskrat: Muskrat { at: stand_for(middle_of(aiming.first_target)) } }
}

// It throws from the near bank, a little upstream of its target.
fn stand_for(target: Point) -> Point { Point { x: 4.0 + 0.6 * target.x, y: F64(rows) - 3.6 } }

pub fn Actor.act(edit self, seconds: F64) {
  if timelapse.is_at_end and game.outcome is some(:built(site)) {
    @build(middle_of(site), seconds)
  } else if @muskrat.at.y != stand_for(@muskrat.at).y {
    // It's out on the island, but the time-lapse has been wound back or a new season has begun.
    self = Actor()
  } else if game.flight is none and aiming.target is some(cell) {
    @muskrat.go(stand_for(middle_of(cell)), middle_of(cell), 30.0, seconds)
  }
}

fn Actor.build(edit self, site: Point, seconds: F64) {
  doorstep = site.moved(6.0, 0.5)
  @muskrat.go(doorstep, site, 13.0, seconds)
  if @muskrat.at.distance_to(doorstep) < 1.0 {
    @lodge_progress = min(1.0, @lodge_progress + seconds / building_seconds)
  }
}

pub fn Actor.paint(self, pen: Pen, clock: F64) {
  creek = game.season.creek
  if timelapse.is_at_end and game.outcome is some(outcome) {
    match outcome {
      :built(site) => paint_lodge(pen, middle_of(site), @lodge_progress)
      :short(_) => paint_shortfall(pen, center_of(game.season.island), creek.stretch.lodge_area)
    }
  }

  is_swimming = creek.silt.bed[@muskrat.at.cell()] < creek.water.level
  @muskrat.paint(pen, is_swimming, clock)
}

// With no island, this is the middle of the creek.
fn center_of(island: [Cell]) -> Point {
  var center = Point { x: F64(columns) / 2.0, y: F64(rows) / 2.0 }
  for index, cell in island {
    center = center.toward(middle_of(cell), 1.0 / F64(index + 1))
  }

  center
}

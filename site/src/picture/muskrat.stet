// The muskrat, seen from above.
import browser
import math { pi, tau }
import ./pen { Pen, add_line, fill, stroke }
import ./point { Point }

// `stride` counts the ground that it has covered, and swings its feet.
pub data Muskrat { at: Point, heading: F64 = -pi / 2.0, stride: F64 = 0.0 }

pub fn Muskrat.paws(self) -> Point { @at.out(@heading, 2.9) }

// Heads for `goal` at `speed` cells a second, and once it's close, turns to face `sight`.
pub fn Muskrat.go(edit self, goal: Point, sight: Point, speed: F64, seconds: F64) {
  distance = @at.distance_to(goal)
  wanted = @at.angle_to(if distance > 3.0 { goal } else { sight })
  turn = (wanted - @heading + pi).floor_mod(tau) - pi
  @heading += turn * min(1.0, 9.0 * seconds)
  if distance < 0.01 { return }

  step = min(distance, speed * seconds)
  @at = @at.toward(goal, step / distance)
  @stride += step
}

// The parts are painted as if it faced right, with its middle at the origin.
pub fn Muskrat.paint(self, pen: Pen, is_swimming: Bool, clock: F64) {
  pen.save()
  pen.translate(@at.x, @at.y)
  pen.rotate(@heading)
  if is_swimming { paint_ripples(pen) } else { paint_feet(pen, (1.2 * @stride).sin()) }
  paint_tail(pen, (2.5 * clock + 0.6 * @stride).sin())
  oval(pen, -0.3, 0.0, 1.75, 1.2, "#5e3c22")
  oval(pen, -0.25, 0.0, 1.45, 0.85, "#774d2b")
  paint_head(pen)
  pen.restore()
}

fn oval(pen: Pen, x: F64, y: F64, length: F64, width: F64, color: Str) {
  path = Path2D()
  path.ellipse(x, y, length, width, 0, 0, tau)
  fill(pen, path, color)
}

fn paint_ripples(pen: Pen) {
  wake = Path2D()
  wake.move_to(-2.5, -2.4)
  wake.quadratic_curve_to(8.0, 0, -2.5, 2.4)
  stroke(pen, wake, "rgb(255 255 255 / 0.6)", 0.2)
}

fn paint_feet(pen: Pen, swing: F64) {
  oval(pen, -0.1, 0.1, 2.2, 1.4, "rgb(20 35 10 / 0.2)")
  for side in [-1.0, 1.0] {
    oval(pen, -1.0 + 0.3 * side * swing, 1.15 * side, 0.5, 0.24, "#35241a")
    oval(pen, 0.9 - 0.3 * side * swing, 0.95 * side, 0.34, 0.18, "#35241a")
  }
}

fn paint_tail(pen: Pen, sway: F64) {
  tail = Path2D()
  tail.move_to(-1.8, 0)
  tail.bezier_curve_to(-2.8, 0.2 * sway, -3.2, 0.9 - 0.3 * sway, -3.0 + 0.4 * sway, 2.0)
  stroke(pen, tail, "#35241a", 0.3)
}

fn paint_head(pen: Pen) {
  for side in [-1.0, 1.0] {
    oval(pen, 0.9, 0.68 * side, 0.26, 0.26, "#4a2e1a")
    oval(pen, 0.95, 0.7 * side, 0.13, 0.14, "#c99078")
  }

  oval(pen, 1.35, 0.0, 0.88, 0.72, "#8a5b33")
  oval(pen, 1.98, 0.0, 0.38, 0.4, "#d2b088")
  oval(pen, 2.3, 0.0, 0.14, 0.17, "#21150f")

  whiskers = Path2D()
  for side in [-1.0, 1.0] {
    oval(pen, 1.6, 0.38 * side, 0.14, 0.13, "#17100b")
    oval(pen, 1.63, 0.38 * side - 0.04, 0.045, 0.045, "white")
    cheek = Point { x: 2.1, y: 0.3 * side }
    for angle in [1.1, 1.5, 1.9] { add_line(whiskers, cheek, cheek.out(angle * side, 0.8)) }
  }

  stroke(pen, whiskers, "rgb(255 250 235 / 0.8)", 0.04)
}

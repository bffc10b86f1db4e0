// A wish's stakes, their ropes and its buoy. Each flies a pennant only while it's met.
import browser
import math { tau }
import ../rules/standing { Marker }
import ../rules/wishes { rope_distance }
import ./pen { Pen, add_circle, add_line, fill, raise, stroke }
import ./point { Point, middle_of }
import ./screen { is_upright }

const dark_wood = "#3f2a17"
const foot = Point { x: 0.0, y: 0.0 }

// The rope runs along the outer edge of the cells that it closes, from float to float.
pub fn paint_rope(pen: Pen, marker: Marker) {
  if marker.is_buoy() { return }
  (middle, half) = (middle_of(marker.cell), F64(rope_distance) + 0.5)
  corners = [(-half, -half), (half, -half), (half, half), (-half, half)].map(
    ((right, down)) => middle.moved(right, down)
  )

  (rope, floats) = (Path2D(), Path2D())
  for side, corner in corners {
    for span in 0..3 {
      from = corner.toward(corners[(side + 1) % 4], F64(span) / 3.0)
      to = corner.toward(corners[(side + 1) % 4], F64(span + 1) / 3.0)
      slack = from.toward(to, 0.5).toward(middle, 0.08)
      rope.move_to(from.x, from.y)
      rope.quadratic_curve_to(slack.x, slack.y, to.x, to.y)
      add_circle(floats, from, if span == 0 { 0.45 } else { 0.3 })
    }
  }

  stroke(pen, rope, "rgb(63 42 23 / 0.7)", 0.3)
  stroke(pen, rope, "#e2c892", 0.16)
  stroke(pen, floats, dark_wood, 0.16)
  raise(pen, floats, "#b98b52", "rgb(10 30 30 / 0.3)", 0.2)
}

// It stands up the screen whichever way the creek runs, with its foot at the origin.
pub fn paint_marker(pen: Pen, marker: Marker, clock: F64) {
  at = middle_of(marker.cell)
  pen.save()
  pen.translate(at.x, at.y)
  if is_upright(pen) { pen.transform(0, 1, 1, 0, 0, 0) }
  paint_footing(pen, marker.standing is :under_water(_) | :afloat, clock)

  // A buoy rocks on the water, and keels over on the ground.
  if marker.standing is :afloat { pen.rotate(0.1 * (2.0 * clock).sin()) }
  if marker.standing is :aground { pen.rotate(1.35) }
  if marker.is_met() { paint_pennant(pen, clock) }
  if marker.is_buoy() { paint_buoy(pen) } else { paint_stake(pen) }
  pen.restore()
}

fn paint_footing(pen: Pen, is_wet: Bool, clock: F64) {
  shadow = Path2D()
  shadow.ellipse(0.2, 0.15, 0.85, 0.4, 0, 0, tau)
  fill(pen, shadow, "rgb(20 30 20 / 0.3)")
  if not is_wet { return }

  for ring in [0.0, 0.5] {
    spread = (0.4 * clock + ring).floor_mod(1.0)
    ripple = Path2D()
    ripple.ellipse(0, 0.1, 0.9 + 1.2 * spread, 0.45 + 0.6 * spread, 0, 0, tau)
    stroke(pen, ripple, "rgb(255 255 255 / {0.8 * (1.0 - spread)})", 0.12)
  }
}

fn upright_line(x: F64, bottom: F64, top: F64) -> Path2D {
  path = Path2D()
  add_line(path, foot.moved(x, -bottom), foot.moved(x, -top))
  path
}

fn paint_stake(pen: Pen) {
  stroke(pen, upright_line(0.0, 0.1, 2.0), dark_wood, 0.9)
  stroke(pen, upright_line(0.0, 0.1, 2.0), "#a9773f", 0.64)
  stroke(pen, upright_line(-0.13, 0.2, 1.9), "#cfa165", 0.14)
  cut_end = Path2D()
  cut_end.ellipse(0, -2.08, 0.32, 0.2, 0, 0, tau)
  fill(pen, cut_end, "#f3dfae")
}

fn paint_buoy(pen: Pen) {
  hull = Path2D()
  hull.move_to(-0.95, -0.1)
  hull.quadratic_curve_to(0, 0.8, 0.95, -0.1)
  hull.line_to(0.25, -2.1)
  hull.line_to(-0.25, -2.1)
  hull.close_path()
  stroke(pen, hull, dark_wood, 0.24)
  fill(pen, hull, "#d23f34")
  pen.clip(hull)
  pen.fill_style = "#fbf7e8"
  pen.fill_rect(-1, -1.35, 2, 0.6)
}

fn paint_pennant(pen: Pen, clock: F64) {
  stroke(pen, upright_line(0.0, 1.0, 4.6), dark_wood, 0.22)
  flutter = 0.18 * (4.0 * clock).sin()
  cloth = Path2D()
  cloth.move_to(0.1, -4.6)
  cloth.quadratic_curve_to(1.7, -4.4 - flutter, 3.2, -3.6 + flutter)
  cloth.quadratic_curve_to(1.7, -2.8 - flutter, 0.1, -2.6)
  cloth.close_path()
  stroke(pen, cloth, "white", 0.22)
  fill(pen, cloth, "#2f8a35")

  tick = Path2D()
  tick.move_to(0.55, -3.6)
  tick.line_to(0.9, -3.25)
  tick.line_to(1.55, -3.95)
  stroke(pen, tick, "white", 0.2)
}

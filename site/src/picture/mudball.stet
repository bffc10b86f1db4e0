// The mudball, the sight that aims it and the splash that it makes.
import browser
import math { tau }
import ./pen { Pen, add_circle, add_line, fill, stroke }
import ./point { Point }

pub const splash_seconds = 1.1

fn circle(middle: Point, radius: F64) -> Path2D {
  path = Path2D()
  add_circle(path, middle, radius)
  path
}

pub fn paint_ball(pen: Pen, middle: Point, radius: F64) {
  fill(pen, circle(middle, radius), "#4f3522")
  fill(pen, circle(middle.moved(-0.1 * radius, -0.13 * radius), 0.8 * radius), "#74512f")
  fill(pen, circle(middle.moved(-0.33 * radius, -0.38 * radius), 0.22 * radius), "#a98458")
}

// How high a lob is, from 0 at its ends to 1 in the middle.
fn loft(progress: F64) -> F64 { 4.0 * progress * (1.0 - progress) }

// A high ball is drawn toward the light, away from its shadow.
fn on_lob(from: Point, to: Point, progress: F64) -> Point {
  from.toward(to, progress).moved(-3.0 * loft(progress), -3.0 * loft(progress))
}

pub fn paint_flight(pen: Pen, from: Point, to: Point, progress: F64) {
  fill(pen, circle(from.toward(to, progress), 0.8), "rgb(10 30 30 / 0.25)")
  paint_ball(pen, on_lob(from, to, progress), 0.8 + 0.5 * progress + 0.8 * loft(progress))
}

pub fn paint_sight(pen: Pen, from: Point, to: Point) {
  dots = Path2D()
  for step in 1..15 { add_circle(dots, on_lob(from, to, F64(step) / 14.0), 0.15) }
  fill(pen, dots, "rgb(255 255 255 / 0.85)")
  fill(pen, circle(to, 2.4), "rgb(255 255 255 / 0.16)")
  stroke(pen, circle(to, 2.4), "rgb(20 40 40 / 0.35)", 0.36)
  stroke(pen, circle(to, 2.4), "white", 0.18)
}

pub fn paint_refusal(pen: Pen, at: Point) {
  cross = Path2D()
  add_line(cross, at.moved(-0.8, -0.8), at.moved(0.8, 0.8))
  add_line(cross, at.moved(-0.8, 0.8), at.moved(0.8, -0.8))
  stroke(pen, cross, "white", 0.3)
}

pub fn paint_splash(pen: Pen, at: Point, seconds: F64) {
  progress = seconds / splash_seconds
  spread = progress.sqrt()
  for ring in 1..=3 {
    color = "rgb(255 255 255 / {0.7 * (1.0 - progress)})"
    stroke(pen, circle(at, 1.5 + F64(ring) * 1.7 * spread), color, 0.5 / F64(ring))
  }

  drops = Path2D()
  for drop in 0..14 {
    reach = 1.0 + spread * F64(3 + drop * 7 % 4)
    add_circle(drops, at.out(tau * F64(drop) / 14.0, reach), max(0.0, 0.45 - 0.8 * progress))
  }

  fill(pen, drops, "#6f4e34")
}

// The few shapes that the picture is made of.
import browser
import math { tau }
import ./point { Point }

pub type Pen = CanvasRenderingContext2D

// Joins closed lines into one path, and rounds their corners.
pub fn path_of(lines: [List<Point>]) -> Path2D {
  path = Path2D()
  for line in lines {
    start = line[line.size - 1].toward(line[0], 0.5)
    path.move_to(start.x, start.y)
    for index, corner in line {
      end = corner.toward(line[(index + 1) % line.size], 0.5)
      path.quadratic_curve_to(corner.x, corner.y, end.x, end.y)
    }
  }

  path
}

pub fn fill(pen: Pen, path: Path2D, color: Str) {
  pen.fill_style = color
  pen.fill(path)
}

// Fills a path above a shadow of itself, like a layer of cut paper.
pub fn raise(pen: Pen, path: Path2D, color: Str, shadow: Str, height: F64) {
  pen.save()
  pen.translate(height * 0.5, height)
  fill(pen, path, shadow)
  pen.restore()
  fill(pen, path, color)
}

pub fn stroke(pen: Pen, path: Path2D, color: Str, width: F64) {
  pen.stroke_style = color
  pen.line_width = width
  pen.line_cap = :round
  pen.line_join = :round
  pen.stroke(path)
}

pub fn add_line(path: Path2D, from: Point, to: Point) {
  path.move_to(from.x, from.y)
  path.line_to(to.x, to.y)
}

pub fn add_circle(path: Path2D, middle: Point, radius: F64) {
  path.move_to(middle.x + radius, middle.y)
  path.arc(middle.x, middle.y, radius, 0, tau)
}

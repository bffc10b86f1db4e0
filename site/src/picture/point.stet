// A place in the picture, measured in cells from the top of the creek and the back of the far bank.
import ../rules/grid { Cell, column_of, nearest_cell, row_of }

pub data Point { x: F64, y: F64 }

pub fn middle_of(cell: Cell) -> Point {
  Point { x: F64(column_of(cell)) + 0.5, y: F64(row_of(cell)) + 0.5 }
}

pub fn Point.cell(self) -> Cell {
  nearest_cell(@x.to_int_clamped(0, 999), @y.to_int_clamped(0, 999))
}

pub fn Point.toward(self, other: Point, share: F64) -> Point {
  Point { x: @x + (other.x - @x) * share, y: @y + (other.y - @y) * share }
}

pub fn Point.moved(self, right: F64, down: F64) -> Point { Point { x: @x + right, y: @y + down } }

pub fn Point.out(self, angle: F64, distance: F64) -> Point {
  @moved(angle.cos() * distance, angle.sin() * distance)
}

pub fn Point.distance_to(self, other: Point) -> F64 { (other.x - @x).hypot(other.y - @y) }
pub fn Point.angle_to(self, other: Point) -> F64 { (other.y - @y).atan2(other.x - @x) }

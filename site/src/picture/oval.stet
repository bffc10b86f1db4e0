// The oval that shows how much ground a lodge needs.
import math { pi }
import ../rules/grid { columns, rows }
import ./point { Point }

pub data Oval { middle: Point, half_length: F64, half_width: F64 }

// The oval is as near to `wanted` as it can be. If an edge cut it off, it would show too little.
pub fn oval_of(area: Int, wanted: Point) -> Oval {
  // A larger one would be longer than the creek.
  require 1 <= area <= 1675
  claim (pi * result.half_length * result.half_width - F64(area)).abs() < 0.001

  half_width = (F64(area) / (3.0 * pi)).sqrt()
  half_length = 3.0 * half_width
  middle = Point {
    x: wanted.x.clamp(half_length, F64(columns) - half_length),
    y: wanted.y.clamp(half_width, F64(rows) - half_width),
  }

  Oval { middle, half_length, half_width }
}

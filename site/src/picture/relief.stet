// Traces contour lines round the cells that reach some height.
import ../rules/grid { Cell, columns, nearest_cell, rows }
import ./point { Point }

// The grid is padded with two rings that repeat its edge and one that's lower than everything, so
// that every line closes, and does so out of sight.
const margin = 3
const width = columns + 2 * margin
const height = rows + 2 * margin

// The four sides of a cell, clockwise from the top, as steps through the padded grid.
const steps = [-width, 1, width, -1]

pub type Relief { heights: List<F64> }

pub fn Relief.of(height_of: fn(Cell) -> Int) -> Relief {
  var heights = List.filled(width * height, -1000.0)
  for y in 1..height - 1 {
    for x in 1..width - 1 {
      heights[y * width + x] = F64(height_of(nearest_cell(x - margin, y - margin)))
    }
  }

  Relief { heights }
}

pub fn Relief.smoothed(self) -> Relief {
  var heights = copy @heights
  for y in 2..height - 2 {
    for at in y * width + 2..(y + 1) * width - 2 {
      around = @heights[at - 1] + @heights[at + 1] + @heights[at - width] + @heights[at + width]
      heights[at] = (@heights[at] + around) / 5.0
    }
  }

  Relief { heights }
}

// Returns a closed line round each patch that's at least this high, and round each hole in one.
pub fn Relief.contours(self, least: Int) -> List<List<Point>> {
  level = F64(least) - 0.5
  var is_traced = List.filled(width * height, false)
  var lines = List<List<Point>>()
  for at in width..width * height {
    if @heights[at] > level and @heights[at - width] <= level and not is_traced[at] {
      lines.push(@trace_from(at, level, edit is_traced))
    }
  }

  lines
}

// Walks clockwise along a patch's edge, from the top side of one of its cells. As in the rules,
// cells that only meet at a corner are kept apart.
fn Relief.trace_from(self, start: Int, level: F64, edit is_traced: List<Bool>) -> List<Point> {
  var line = List<Point>(), at = start, side = 0
  loop {
    if side == 0 { is_traced[at] = true }
    line.push(@crossing(at, at + steps[side], level))
    ahead = at + steps[(side + 1) % 4]
    if @heights[ahead] <= level {
      side = (side + 1) % 4
    } else if @heights[ahead + steps[side]] <= level {
      at = ahead
    } else {
      at = ahead + steps[side]
      side = (side + 3) % 4
    }

    if at == start and side == 0 { return line }
  }
}

// The line keeps clear of both cells' middles, so that even a barely wet channel can be seen.
fn Relief.crossing(self, inside: Int, outside: Int, level: F64) -> Point {
  share = (@heights[inside] - level) / (@heights[inside] - @heights[outside])
  place_of(inside).toward(place_of(outside), share.clamp(0.08, 0.9))
}

fn place_of(at: Int) -> Point {
  Point { x: F64(at % width - margin) + 0.5, y: F64(at / width - margin) + 0.5 }
}

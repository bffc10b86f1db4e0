// Works out how the water moves over the ground. The same amount passes every column, and it
// shares itself out so as to meet the least drag. Shallows drag, and so does the wake of a lump.
import ./grid { Cell, cell_count, columns, rows }
import ./silt { Grains }

const corners_across = columns + 1

// How much of a wake is left after each cell, and how much a full one multiplies the drag.
const wake_fade = 0.972
const wake_drag = 8.0

// Overshooting each correction makes the flow settle in far fewer passes.
const overshoot = 1.6

// Speeds are worked out as if no water were shallower than this, so that they stay bounded.
const least_depth = 10

pub type Current {
  // At each corner of a cell, the share of the creek's water that passes between there and row 0.
  share: List<F64>,
  // How deep in a wake each cell is, from 0 to 1.
  wake: List<F64> = List.filled(cell_count, 0.0),
  drag: List<F64> = List.filled(cell_count, 0.0),
  // The water's velocity in cells a tick, toward the last column and toward the last row.
  pub readonly along: List<F64> = List.filled(cell_count, 0.0),
  pub readonly across: List<F64> = List.filled(cell_count, 0.0),
}
  claim @along.size == cell_count and @across.size == cell_count

pub fn Current.new() -> Current {
  corners = corners_across * (rows + 1)
  Current { share: List.filled_by(corners, corner => F64(corner / corners_across) / F64(rows)) }
}

pub fn Current.speed(self, cell: Cell) -> F64 {
  (@along[cell] * @along[cell] + @across[cell] * @across[cell]).sqrt()
}

// Starts a wake at each obstacle, which is from 0 to 1, and trails it down the stream.
pub fn Current.trail_wakes(edit self, obstacle: fn(Cell) -> F64) {
  for column in 1..columns {
    for row in 1..rows - 1 {
      cell = row * columns + column
      @wake[cell] = max(obstacle(cell), wake_fade * @wake_arriving(cell))
    }
  }
}

// A wake follows the slant of the water, and spreads a little to both sides.
fn Current.wake_arriving(self, cell: Cell) -> F64 {
  above = @wake[cell - 1 - columns]
  level = @wake[cell - 1]
  below = @wake[cell - 1 + columns]
  slant = (@across[cell] / max(@along[cell], 0.15)).clamp(-1.0, 1.0)
  side = if slant > 0.0 { above } else { below }
  0.9 * (level + (side - level) * slant.abs()) + 0.05 * (above + below)
}

// Brings the flow closer to the one that suits this ground. The ground changes slowly, so one call
// for each tick keeps up with it.
pub fn Current.follow(edit self, bed: [Grains], level: Int, discharge: F64) {
  for cell in 0..cell_count {
    // Dry ground lets a trickle through, so a dammed creek forces its way past and cuts a gap.
    depth = max(F64(level - bed[cell]), 0.5)
    @drag[cell] = (1.0 + wake_drag * @wake[cell] * @wake[cell]) * (depth + 8.0) / (depth * depth)
  }

  @share_out()
  @share_out()
  @measure(bed, level, discharge)
}

// Moves each corner's share toward the average of its neighbors', weighted by the drag between.
fn Current.share_out(edit self) {
  edit share = @share
  for row in 1..rows {
    first = row * corners_across
    for column in 1..columns {
      cell = row * columns + column
      corner = first + column
      up = @drag[cell - columns - 1] + @drag[cell - columns]
      down = @drag[cell - 1] + @drag[cell]
      left = @drag[cell - columns - 1] + @drag[cell - 1]
      right = @drag[cell - columns] + @drag[cell]
      weighted = up * share[corner - corners_across]
        + down * share[corner + corners_across]
        + left * share[corner - 1]
        + right * share[corner + 1]
      share[corner] += overshoot * (weighted / (up + down + left + right) - share[corner])
    }

    // The water enters and leaves straight.
    share[first] = share[first + 1]
    share[first + columns] = share[first + columns - 1]
  }
}

// The water that crosses a cell is the difference between the shares on its two sides.
fn Current.measure(edit self, bed: [Grains], level: Int, discharge: F64) {
  for row in 0..rows {
    for column in 0..columns {
      cell = row * columns + column
      top = row * corners_across + column
      bottom = top + corners_across
      scale = discharge / 2.0 / F64(max(level - bed[cell], least_depth))
      @along[cell] = scale * (@share[bottom] + @share[bottom + 1] - @share[top] - @share[top + 1])
      @across[cell] = scale * (@share[top] + @share[bottom] - @share[top + 1] - @share[bottom + 1])
    }
  }
}

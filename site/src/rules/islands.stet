// Finds the ground for the lodge: the largest connected dry patch that touches neither bank.
import ./grid { Cell, cell_count, columns, rows, waterline }
import ./silt { Grains }

// Whether a cell is in the first row or the last. A bank is all the dry ground that's joined to
// one.
pub fn is_back_of_bank(cell: Int) -> Bool {
  claim if 0 <= cell < cell_count {
    result == (cell / columns == 0 or cell / columns == rows - 1)
  }

  cell < columns or cell >= cell_count - columns
}

// Whether any two dry cells that share a side have been given the same mark.
spec fn is_marking(bed: [Grains], marks: [Cell]) -> Bool {
  bed.size == cell_count
    and marks.size == cell_count
    and every cell in 0..cell_count { agrees_at(bed, marks, cell) }
}

spec fn agrees_at(bed: [Grains], marks: [Cell], cell: Int) -> Bool {
  require bed.size == cell_count and marks.size == cell_count and 0 <= cell < cell_count

  if bed[cell] >= waterline {
    (if cell % columns > 0 and bed[cell - 1] >= waterline { marks[cell - 1] == marks[cell] })
      and (if cell >= columns and bed[cell - columns] >= waterline {
        marks[cell - columns] == marks[cell]
      })
  }
}

// There's a dry walk between two cells exactly when no such marking can tell them apart.
spec fn are_connected(bed: [Grains], a: Int, b: Int) -> Bool {
  0 <= a < cell_count and 0 <= b < cell_count and every marks: List<Cell> {
    if is_marking(bed, marks) { marks[a] == marks[b] }
  }
}

pub spec fn patch_around(bed: [Grains], cell: Int) -> [Int] {
  range_list(0, cell_count).filter(other => are_connected(bed, cell, other))
}

pub spec fn is_on_island(bed: [Grains], cell: Int) -> Bool {
  0 <= cell < bed.size
    and bed[cell] >= waterline
    and not patch_around(bed, cell).any(is_back_of_bank)
}

// Gives both cells the lower of their marks, and returns whether that changed either.
fn join(edit marks: List<Cell>, a: Cell, b: Cell) -> Bool {
  if marks[a] == marks[b] { return false }
  lower = min(marks[a], marks[b])
  marks[a] = lower
  marks[b] = lower
  true
}

// Marks each cell with the first cell of its patch.
fn mark_patches(bed: [Grains]) -> List<Cell> {
  require bed.size == cell_count
  claim is_marking(bed, result)
  claim every cell in 0..cell_count { result[cell] <= cell }
  claim every cell in 0..cell_count { are_connected(bed, cell, result[cell]) }
  claim every cell in 0..cell_count { (bed[result[cell]] >= waterline) == (bed[cell] >= waterline) }

  var marks: List<Cell> = List.filled_by(cell_count, cell => cell)
  loop {
    decreases marks.sum()

    spec before = marks.sum()
    var has_changed = false
    for cell in 0..cell_count {
      invariant if has_changed { marks.sum() < before } else { marks.sum() == before }

      if bed[cell] < waterline { continue }
      if cell % columns > 0 and bed[cell - 1] >= waterline {
        if join(edit marks, cell, cell - 1) { has_changed = true }
      }

      if cell >= columns and bed[cell - columns] >= waterline {
        if join(edit marks, cell, cell - columns) { has_changed = true }
      }
    }

    if not has_changed { return marks }
  }
}

fn cells_marked(marks: [Cell], mark: Cell) -> List<Cell> {
  require marks.size == cell_count
  claim result == range_list(0, cell_count).filter(cell => marks[cell] == mark)

  var cells = List<Cell>()
  for cell in 0..cell_count {
    if marks[cell] == mark { cells.push(cell) }
  }

  cells
}

// Returns the island's cells, or no cells if there's no island.
pub fn largest_island(bed: [Grains]) -> List<Cell> {
  require bed.size == cell_count
  claim result.is_empty() or any cell in 0..cell_count {
    is_on_island(bed, cell) and result == patch_around(bed, cell)
  }

  claim every cell in 0..cell_count {
    if is_on_island(bed, cell) { patch_around(bed, cell).size <= result.size }
  }

  // The muskrat is never sent to build under water, or on the back of a bank.
  claim every cell in result {
    bed[cell] >= waterline and columns <= cell < cell_count - columns
  }

  // Of two equal islands, it's the one that reaches nearer the far bank, and then farther upstream.
  claim every cell in 0..cell_count {
    if is_on_island(bed, cell) and patch_around(bed, cell).size == result.size {
      any chosen in result { chosen <= cell }
    }
  }

  claim terminates
  claim never panics

  marks = mark_patches(bed)
  var largest = List<Cell>()
  for first in 0..cell_count {
    invariant every cell in 0..cell_count {
      if marks[cell] < first and is_on_island(bed, cell) {
        patch_around(bed, cell).size <= largest.size
      }
    }

    if bed[first] < waterline or marks[first] != first { continue }
    patch = cells_marked(marks, first)
    prove every cell in 0..cell_count {
      if marks[cell] == first { patch_around(bed, cell) == patch }
    }

    if patch.size > largest.size and not patch.any(is_back_of_bank) { largest = patch }
  }

  largest
}

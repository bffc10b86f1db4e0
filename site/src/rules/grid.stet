// The creek is a grid of cells, each a foot square, numbered row by row. Water enters at the first
// column and leaves from the last. The first and last rows are the backs of the two banks.

pub const columns = 80
pub const rows = 44
pub const cell_count = columns * rows

// Heights are counted in grains above the bedrock. The water stands this high every morning.
pub const waterline = 120

pub type Cell = Int where 0 <= it < cell_count

pub fn cell_at(column: Int, row: Int) -> Cell { row * columns + column }
pub fn column_of(cell: Cell) -> Int { cell % columns }
pub fn row_of(cell: Cell) -> Int { cell / columns }

// The rules about where silt washes in and out lean on `column_of`.
pub proof fn places_read_back(column: Int, row: Int) {
  require 0 <= column < 80 and 0 <= row < 44
  claim column_of(cell_at(column, row)) == column and row_of(cell_at(column, row)) == row
}

// Whether two cells share a side. The end of one row isn't beside the start of the next.
pub spec fn are_beside(a: Int, b: Int) -> Bool {
  (a % columns - b % columns).abs() + (a / columns - b / columns).abs() == 1
}

// Returns the cell at this place, or the closest one if the place is off the grid.
pub fn nearest_cell(column: Int, row: Int) -> Cell {
  cell_at(column.clamp(0, columns - 1), row.clamp(0, rows - 1))
}

expect (column_of(cell_at(7, 3)), row_of(cell_at(7, 3))) == (7, 3)
expect nearest_cell(-1, 2) == cell_at(0, 2) and nearest_cell(80, 44) == cell_at(79, 43)

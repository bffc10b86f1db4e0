// Decides whether an island will hold the lodge, and where.
import ./grid { Cell, column_of, row_of }

pub type Outcome = built(site: Cell) | short(by: Int)

pub fn outcome_for(island: [Cell], needed: Int) -> Outcome {
  require needed > 0
  claim match result {
    :built(site) => island.size >= needed and island.has(site)
    :short(missing) => missing > 0 and island.size + missing == needed
  }

  if island.size < needed { return :short(needed - island.size) }
  :built(heart_of(island) else panic("an island that's large enough has a cell"))
}

// Returns the cell that has the most of the island close around it.
pub fn heart_of(island: [Cell]) -> Cell? {
  island.max_by(cell => island.sum(other => closeness(cell, other)))
}

fn closeness(a: Cell, b: Cell) -> Int {
  (right, down) = (column_of(a) - column_of(b), row_of(a) - row_of(b))
  max(0, 64 - right * right - down * down)
}

expect outcome_for([], 3) == :short(3)
expect outcome_for([101, 102], 3) == :short(1)
expect outcome_for([101, 102, 103], 3) == :built(102)

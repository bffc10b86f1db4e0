// Decides whether an island will hold the lodge, and where.
import ./grid { Cell, column_of, row_of }

pub type Outcome = built(site: Cell) | short(by: Int)

pub type Margin = spare(Int) | short(by: Int)

// The meter and the verdict both ask this, so they agree on whether an island is large enough.
pub fn margin_of(area: Int, needed: Int) -> Margin {
  claim match result {
    :spare(extra) => extra >= 0 and needed + extra == area
    :short(missing) => missing > 0 and area + missing == needed
  }

  if area < needed { :short(needed - area) } else { :spare(area - needed) }
}

pub fn outcome_for(island: [Cell], needed: Int) -> Outcome {
  require needed > 0
  claim match result {
    :built(site) => island.size >= needed and island.has(site)
    :short(missing) => missing > 0 and island.size + missing == needed
  }

  if margin_of(island.size, needed) is :short(missing) { return :short(missing) }
  :built(heart_of(island) else panic("an island that's large enough has a cell"))
}

// Returns the cell that has the most of the island close around it.
pub fn heart_of(island: [Cell]) -> Cell? {
  island.max_by(cell => island.sum(other => closeness(cell, other)))
}

fn closeness(a: Cell, b: Cell) -> Int {
  (right, down) = (column_of(a) - column_of(b), row_of(a) - row_of(b))
  max(0, 64 - right * right - down * down)
}

expect outcome_for([], 3) == :short(3)
expect outcome_for([101, 102], 3) == :short(1)
expect outcome_for([101, 102, 103], 3) == :built(102)

// Every grain of silt in the creek. Other files can only move grains through the methods here, so
// however the water behaves, it can't make a grain or lose one.
import ./grid { Cell, are_beside, cell_count, column_of, columns }

pub type Grains = Int where it >= 0

// The steepest that sand can stand, in grains from one cell to the next.
pub const sand_slope = 17

// A count for each cell, which only proofs keep.
spec data Tally { grains: List<Int> }

spec fn Tally.plus(self, cell: Cell, grains: Int) -> Tally {
  require @grains.size == cell_count

  Tally { grains: @grains.with_item_at(cell, @grains[cell] + grains) }
}

pub type Silt {
  // The grains that lie in each cell, which is also the height of its ground.
  pub readonly bed: List<Grains>,
  // The grains that the water is carrying over each cell.
  pub readonly afloat: List<Grains>,
  pub readonly at_start: Int,
  pub readonly thrown: Int = 0,
  pub readonly washed_in: Int = 0,
  pub readonly washed_out: Int = 0,
  // What has slid into each cell, less what has slid out of it.
  slid: ProofOnly<Tally> = proof_only(Tally { grains: range_list(0, cell_count).map(_ => 0) }),
}
  claim @bed.size == cell_count and @afloat.size == cell_count and @slid.grains.size == cell_count
  claim every method except [slide] { @slid == old @slid }
  // All that enters remains, or has left downstream.
  claim @at_start + @thrown + @washed_in == @bed.sum() + @afloat.sum() + @washed_out
  // The books can't be balanced by rewriting the past.
  claim every method {
    @at_start == old @at_start and @washed_in >= old @washed_in and @washed_out >= old @washed_out
  }
  claim every method { nothing_floats_upstream(old self, self) }
  // There's one way in at the top, and one way out at the bottom.
  claim every method except [wash_in] { @washed_in == old @washed_in }
  claim every method except [wash_out] { @washed_out == old @washed_out }
  // Any other move, such as lifting or dropping, leaves each grain in its own cell.
  claim every method except [heap, wash_in, wash_out, carry, slide] {
    every cell in 0..cell_count {
      @bed[cell] + @afloat[cell] == (old @bed)[cell] + (old @afloat)[cell]
    }
  }

pub fn Silt.new(take bed: List<Grains>) -> Silt {
  require bed.size == cell_count

  Silt { at_start: bed.sum(), bed, afloat: List.filled(cell_count, 0) }
}

// The height of a cell's ground, leaving out all that has slid in or out.
pub spec fn Silt.bed_but_for_slides(self, cell: Cell) -> Int { @bed[cell] - @slid.grains[cell] }

// All that lies or floats in this column and those below it, or has washed out. Slides are left
// out.
spec fn Silt.grains_from(self, column: Int) -> Int {
  @washed_out + sum_from(@bed, column) + sum_from(@afloat, column) - sum_from(@slid.grains, column)
}

spec fn sum_from(grains: [Int], column: Int) -> Int {
  range_list(0, grains.size).sum(cell => if cell % columns >= column { grains[cell] } else { 0 })
}

// Wherever a line is drawn across the creek, there's no less silt below it than there was.
pub spec fn nothing_floats_upstream(before: Silt, after: Silt) -> Bool {
  every column in 0..columns { after.grains_from(column) >= before.grains_from(column) }
}

// Adds thrown mud to the ground.
pub fn Silt.heap(edit self, cell: Cell, grains: Grains) {
  claim @afloat == old @afloat

  @bed[cell] += grains
  @thrown += grains
}

pub fn Silt.wash_in(edit self, cell: Cell, grains: Grains) {
  proved require column_of(cell) == 0
  claim @grains_from(1) == old @grains_from(1)
  claim @afloat == (old @afloat).with_item_at(cell, old @afloat[cell] + grains)

  @afloat[cell] += grains
  @washed_in += grains
}

// This and the methods below move the grains that are wanted, or as many of them as there are.
pub fn Silt.wash_out(edit self, cell: Cell, wanted: Grains) {
  proved require column_of(cell) == columns - 1
  claim @grains_from(columns - 1) == old @grains_from(columns - 1)
  claim @afloat == (old @afloat).with_item_at(cell, max(0, old @afloat[cell] - wanted))

  grains = min(wanted, @afloat[cell])
  @afloat[cell] -= grains
  @washed_out += grains
}

pub fn Silt.lift(edit self, cell: Cell, wanted: Grains) {
  grains = min(wanted, @bed[cell])
  @bed[cell] -= grains
  @afloat[cell] += grains
}

pub fn Silt.settle(edit self, cell: Cell, wanted: Grains) {
  grains = min(wanted, @afloat[cell])
  @afloat[cell] -= grains
  @bed[cell] += grains
}

pub fn Silt.carry(edit self, from: Cell, to: Cell, wanted: Grains) {
  // Floating silt only goes to the next cell, and never upstream.
  proved require are_beside(from, to) and to % columns >= from % columns
  claim every cell in 0..cell_count {
    cell == from or cell == to or @afloat[cell] == (old @afloat)[cell]
  }

  claim @afloat[to] == old @afloat[to] + min(wanted, old @afloat[from])

  grains = min(wanted, @afloat[from])
  @afloat[from] -= grains
  @afloat[to] += grains
}

pub fn Silt.slide(edit self, from: Cell, to: Cell, wanted: Grains) {
  // Only steep ground slides. It goes to the next cell, and never leaves that the higher one.
  proved require are_beside(from, to) and @bed[from] - @bed[to] > sand_slope
  proved require @bed[from] - wanted >= @bed[to] + wanted
  claim @bed == (old @bed)
    .with_item_at(from, old @bed[from] - wanted)
    .with_item_at(to, old @bed[to] + wanted)
  claim @afloat == old @afloat

  grains = min(wanted, @bed[from])
  @bed[from] -= grains
  @bed[to] += grains
  @slid = proof_only(@slid.plus(from, -grains).plus(to, grains))
}

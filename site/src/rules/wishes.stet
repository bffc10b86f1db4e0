// The muskrat's wishes: places that the island has to reach, and places that it has to leave wet.
import ./grid { Cell, cell_at, column_of, row_of }
import ./stretches { Stretch }

// A rope runs this many columns and rows from its stake.
pub const rope_distance = 5

// The stakes are in order from upstream.
pub table Wish   | title: Str           | stretch: Stretch | stakes: List<Cell>                | buoy: Cell? {
  long_tail      | "The Long Tail"      | :pool            | [cell_at(66, 17)]                 | none
  stem_to_stern  | "Stem to Stern"      | :pool            | [cell_at(8, 23), cell_at(68, 19)] | none
  against_stream | "Against the Stream" | :bend            | [cell_at(8, 26)]                  | none
  front_door     | "The Front Door"     | :bend            | [cell_at(64, 17)]                 | cell_at(44, 20)
  below_neck     | "Below the Neck"     | :narrows         | [cell_at(72, 25)]                 | cell_at(40, 22)
  in_neck        | "In the Neck"        | :narrows         | [cell_at(40, 18)]                 | none
}

// Free play, which is no wish, is offered on every stretch.
pub fn is_offered(wish: Wish?, stretch: Stretch) -> Bool { (wish?.stretch else stretch) == stretch }

// This and the claim below write 80 for the columns and 5 for a rope on purpose. They share nothing
// with the code, so a slip in its constants, or in `column_of`, fails the proof.
pub spec fn is_near_a_stake(wish: Wish?, cell: Int, distance: Int) -> Bool {
  wish is some(chosen) and any stake in chosen.stakes {
    (cell % 80 - stake % 80).abs() <= distance and (cell / 80 - stake / 80).abs() <= distance
  }
}

pub fn is_roped_off(wish: Wish?, cell: Cell) -> Bool {
  claim result == is_near_a_stake(wish, cell, 5)

  chosen = wish else return false
  chosen.stakes.any(stake => {
    (right, down) = (column_of(cell) - column_of(stake), row_of(cell) - row_of(stake))
    max(right.abs(), down.abs()) <= rope_distance
  })
}

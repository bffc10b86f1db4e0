// Plans of throws, and a way to play them with no page. Each is written "column: rows", in the
// order thrown.
import ./grid { Cell, cell_at }
import ./season { Season }
import ./stretches { Stretch }
import ./wishes { Wish }

pub table granting(wish: Wish) -> Str {
  :long_tail      => "17: 15 18 21 24 27; 30: 14 17 20 23 26; 43: 14 17 20 23 26; 56: 13 16 19 22 25"
  :stem_to_stern  => "16: 18 21 24 27; 27: 18 21 24 27; 38: 17 20 23 26; 49: 16 19 22 25; 60: 16 19 22 25"
  :against_stream => "19: 23 26 29 32; 31: 19 22 25 28; 43: 16 19 22 25; 55: 18 21 24 27; 67: 22 25 28 31"
  :front_door     => "19: 16 18 20 22; 32: 13 15 17 19; 45: 11 13 15 17; 58: 14 16 18 20; 71: 19 21 23 25"
  :below_neck     => "18: 24 26 28 30; 29: 24 26 28 30; 40: 24 26 28 30; 51: 24 26 28 30; 62: 22 24 26 28"
  :in_neck        => "9: 13 16 19 22 25; 16: 13 16 19 22 25; 23: 13 16 19 22 25; 30: 14 17 20 23 26"
}

pub const stern_one_grain_under =
  "16: 19 22 25 28; 26: 18 21 24 27; 36: 17 20 23 26; 46: 16 19 22 25; 56: 16 19 22 25"

pub const door_silted_up =
  "30: 14 17 20 23; 37: 13 16 19 22; 44: 12 15 18 21; 51: 12 15 18 21; 58: 13 16 19 22"

pub const door_joined_to_bank =
  "34: 10 12 14 16 18; 46: 9 11 13 15 17; 58: 12 14 16 18 20; 70: 17 19 21 23 25"

pub const below_neck_two_short =
  "60: 23 26 29; 51: 23 26 29; 42: 23 26 29; 33: 23 26 29; 24: 22 25 28; 15: 22 25 28; 6: 22 25"

pub const tail_cut_off =
  "72: 15 17 19 21; 59: 15 17 19 21; 46: 16 18 20 22; 33: 16 18 20 22; 20: 17 19 21 23"

// On Cattail Pool, the first of these gets a lodge and the second falls far short.
pub const in_pairs = "14: 20 24; 19: 20 24; 24: 20 24; 29: 20 24; 34: 20 24; 39: 20 24; 44: 20 24; 49: 20 24; 54: 20 24; 59: 20 24"

pub const one_heap = "30:" + " 22".repeat(20)

pub fn throws_of(plan: Str) -> List<Cell> {
  var throws = List<Cell>()
  for group in plan.split(';') {
    numbers = group.replace(":", "").words().list().filter_map(word => word.to_int())
    for row in numbers[1..] { throws.push(cell_at(numbers[0], row)) }
  }

  throws
}

// Throws, and runs the water until morning or the end of the flood. The throw may be refused.
pub fn play_day(edit season: Season, target: Cell) {
  season.throw(target)
  while season.phase is :flowing { season.flow() }
}

// Plays a whole plan, or its first days, and expects every throw to be taken.
pub fn played(stretch: Stretch, plan: Str, wish: Wish? = none, days: Int? = none) -> Season {
  var season = Season(stretch, wish: wish)
  throws = throws_of(plan)
  for target in throws[..(days else throws.size)] {
    expect season.can_throw(target)
    play_day(edit season, target)
  }

  season
}

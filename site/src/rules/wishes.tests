import ./grid { cell_count }
import ./plans { granting, played, throws_of }
import ./season { Season }

fn place_of(cell: Cell) -> Text { "({column_of(cell)}, {row_of(cell)})" }

test "the wishes are those that the muskrat made, in order" {
  rows = Wish.all.map(wish => {
    stakes = wish.stakes.map(place_of).join(", ")
    "{wish.stretch.title} | {wish.title} | {stakes} | {wish.buoy.map(place_of) else "none"}"
  })

  expect rows == [
    "Cattail Pool | The Long Tail | (66, 17) | none",
    "Cattail Pool | Stem to Stern | (8, 23), (68, 19) | none",
    "Heron Bend | Against the Stream | (8, 26) | none",
    "Heron Bend | The Front Door | (64, 17) | (44, 20)",
    "Mink Narrows | Below the Neck | (72, 25) | (40, 22)",
    "Mink Narrows | In the Neck | (40, 18) | none",
  ]
}

test "a throw inside the rope is refused and costs nothing, but free play takes it" {
  (column, row) = each((66, 17), (61, 12), (71, 22))
  var season = Season(:pool, wish: :long_tail)
  season.throw(cell_at(column, row))
  expect (season.phase, season.mudballs_left(), season.creek.silt.thrown) == (:aiming, 20, 0)
  expect Season(:pool).can_throw(cell_at(column, row))
}

test "a throw just outside the rope is taken, and drops nothing within three of the stake" {
  (column, row) = each((60, 17), (72, 22), (66, 23), (66, 11))
  var season = Season(:pool, wish: :long_tail)
  season.throw(cell_at(column, row))
  expect season.mudballs_left() == 19
  for right in -3..=3 {
    for down in -3..=3 {
      cell = cell_at(66 + right, 17 + down)
      expect season.creek.silt.bed[cell] == season.creek.first_bed[cell]
    }
  }
}

test "each stake ropes off eleven cells by eleven, and a buoy none" {
  wish = Wish.all[each(0..6)]
  var roped = 0
  for cell in 0..cell_count {
    if is_roped_off(wish, cell) { roped += 1 }
  }

  expect roped == 121 * wish.stakes.size
  if wish.buoy is some(buoy) { expect Season(wish.stretch, wish: wish).can_throw(buoy) }
}

test "a season can't take a wish whose rope it has thrown inside, whether or not that has landed" {
  (column, row, is_inside) = each(
    (66, 17, true),
    (61, 12, true),
    (71, 22, true),
    (60, 17, false),
    (72, 22, false),
    (66, 23, false),
    (66, 11, false),
  )
  plan = "20: 22; {column}: {row}; 30: 22"
  expect Season(:pool).can_change_wish(:long_tail, yet_to_land: throws_of(plan)) == not is_inside
  season = played(:pool, plan)
  expect season.can_change_wish(:long_tail) == not is_inside and season.can_change_wish(none)
}

test "either of two ropes stops a change of wish, as does another stretch, but a buoy doesn't" {
  for stake in Wish.stem_to_stern.stakes {
    expect not Season(:pool).can_change_wish(:stem_to_stern, yet_to_land: [stake])
  }

  expect not Season(:pool).can_change_wish(:front_door)
  expect Season(:bend).can_change_wish(:front_door, yet_to_land: [cell_at(44, 20)])
}

test "a season that changes its wish before every tick makes the same creek, and ends with its last" {
  set_time_limit(2m)
  choices: List<Wish?> = [none, :stem_to_stern, :long_tail]
  var season = Season(:pool), ticks = 0
  for target in throws_of(granting(:long_tail)) {
    season.throw(target)
    while season.phase is :flowing {
      season.change_wish(choices[ticks % 3])
      season.flow()
      ticks += 1
    }
  }

  steady = played(:pool, granting(:long_tail), wish: :long_tail)
  expect season.creek.silt.bed == steady.creek.silt.bed and season.snapshots == steady.snapshots
  expect season.creek.silt.afloat == steady.creek.silt.afloat
  expect season.wish == :long_tail and season.wish_outcome() is some(:granted)
  expect not choices.any(wish => season.can_change_wish(wish))
}

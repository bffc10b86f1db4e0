import ./grid { cell_at, column_of, row_of }

fn is_lump(cell: Cell) -> Bool { column_of(cell) is 20..=23 and row_of(cell) is 20..=23 }

// The channel is 50 deep and 44 wide, so with nothing in the way the water goes at 0.5.
fn settled(has_lump: Bool) -> (Current, List<Grains>) {
  bed: List<Grains> =
    List.filled_by(cell_count, cell => if has_lump and is_lump(cell) { 90 } else { 50 })
  var current = Current()
  for _ in 0..100 {
    current.trail_wakes(cell => if bed[cell] > 50 { 1.0 } else { 0.0 })
    current.follow(bed, 100, 1100.0)
  }

  (current, bed)
}

test "water runs evenly down an empty channel" {
  (current, _) = settled(false)
  expect current.along.all(speed => speed.is_near(0.5, 0.000001))
  expect current.across.all(speed => speed.abs() < 0.000001)
}

test "a lump parts the water, hurries it on both sides and slows it behind" {
  (current, _) = settled(true)
  expect current.across[cell_at(19, 19)] < 0.0 < current.across[cell_at(19, 24)]
  expect current.speed(cell_at(21, 18)) > 0.6 and current.speed(cell_at(21, 25)) > 0.6
  expect current.speed(cell_at(30, 21)) < 0.2 and current.speed(cell_at(12, 21)) > 0.4
}

test "the same amount of water passes every column" {
  (current, bed) = settled(true)
  for column in 0..columns {
    var passing = 0.0
    for row in 0..rows {
      passing += current.along[cell_at(column, row)] * F64(100 - bed[cell_at(column, row)])
    }

    expect passing.is_near(1100.0, 0.001)
  }
}

// The rule about fast and slow water leans on this.
test "the water's speed counts its motion across the creek as well as along it" {
  var current = Current()
  current.along.fill(3.0)
  current.across.fill(-4.0)
  for cell in 0..cell_count { expect current.speed(cell) == 5.0 }
}

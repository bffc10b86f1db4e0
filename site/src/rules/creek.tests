import ./grid { cell_count }
import ./weather { Weather, weather_on }

fn Creek.pass_day(edit self, weather: Weather) {
  for tick in 1..=weather.ticks { @tick(weather.water_at(tick)) }
}

fn Creek.rise_at(self, column: Int, row: Int) -> Int {
  @silt.bed[cell_at(column, row)] - @first_bed[cell_at(column, row)]
}

test "a mudball lands as a dome, and loses nothing over the edge" {
  var creek = Creek(:pool)
  creek.splat(cell_at(30, 22))
  expect [30, 31, 32, 33].map(column => creek.rise_at(column, 22)) == [90, 80, 50, 0]
  creek.splat(cell_at(79, 22))
  expect creek.silt.bed.sum() == creek.first_bed.sum() + 2500
}

test "by the first rain, a lump has a sandbar behind it and a hollow beside it" {
  var creek = Creek(:pool), untouched = Creek(:pool)
  for row in [20, 23] { creek.splat(cell_at(25, row)) }
  for day in 1..=4 {
    creek.pass_day(weather_on(day))
    untouched.pass_day(weather_on(day))
  }

  // No mud landed past column 27.
  behind = cell_at(30, 22)
  expect creek.silt.bed[behind] >= waterline and creek.is_sandy(behind)
  expect untouched.rise_at(30, 22) <= 0
  expect creek.rise_at(25, 16) < untouched.rise_at(25, 16) - 10
  expect creek.silt.washed_in > 0 and creek.silt.washed_out > 0
}

test "the creek breaks through a dam" {
  var creek = Creek(:narrows)
  for row in 12..32 { creek.splat(cell_at(38, row)) }
  for row in 0..rows { expect creek.silt.bed[cell_at(38, row)] >= waterline }
  creek.pass_day(:rain)
  expect List
    .filled_by(rows, row => creek.silt.bed[cell_at(38, row)])
    .any(ground => ground < waterline)
  expect creek.current.along.all(speed => speed.is_finite())
}

test "the flood never reaches the back of a bank" {
  bed = Stretch.all[each(0..3)].first_bed()
  crest = Weather.flood.water_at(Weather.flood.ticks / 2).level
  expect bed[..columns].all(ground => ground >= crest)
  expect bed[cell_count - columns..].all(ground => ground >= crest)
}

test "mud that's thrown where a bank was washed away doesn't turn into grass" {
  var creek = Creek(:narrows)
  grassy = List.filled_by(rows, row => cell_at(38, row)).filter(cell => creek.is_grassy(cell))
  creek.pass_day(:flood)
  lost = grassy.first_where(cell => not creek.is_grassy(cell)) else panic("the flood cuts the bank")
  creek.splat(lost)
  expect creek.silt.bed[lost] >= grass_line and not creek.is_grassy(lost)
}

test "a wall of mud across either end leaves the current finite and the banks' backs whole" {
  column = each(0, 1, 79)
  var creek = Creek(:bend)
  for row in 2..42 by 2 { creek.splat(cell_at(column, row)) }
  creek.pass_day(:flood)
  expect creek.current.along.all(speed => speed.is_finite())
  expect creek.turf[..columns] == creek.first_bed[..columns]
  expect creek.turf[cell_count - columns..] == creek.first_bed[cell_count - columns..]
}

// A level, sandy channel that's 30 deep. At a strength of 1, its water goes at 0.39 everywhere.
fn flume() -> Creek {
  bed: List<Grains> = List.filled(cell_count, waterline - 30)
  Creek {
    stretch: :pool,
    silt: Silt(bed),
    first_bed: bed,
    turf: bed,
    mud: List.filled(cell_count, 0),
    history: proof_only([]),
  }
}

fn Creek.afloat_in(self, column: Int) -> Int {
  List.filled_by(rows, row => @silt.afloat[cell_at(column, row)]).sum()
}

test "a cloud of silt keeps pace with steady water, and no grain gains two columns in a tick" {
  var creek = flume()
  creek.silt.wash_in(cell_at(0, 22), 100_000)
  for tick in 1..=10 {
    creek.tick(Water { muddiness: 0.0 })
    cloud = List.filled_by(columns, column => creek.afloat_in(column))
    expect cloud.sum() == 100_000 and cloud.find_last_where(grains => grains > 0) == tick
    middle = F64(List.filled_by(columns, column => column * cloud[column]).sum()) / 100_000.0

    // A grain that strays toward the near bank has another chance to move on in the same tick.
    expect middle.is_near(F64(tick) * 520.0 / (44.0 * 30.0) / (1.0 - straying), 0.01)
  }
}

test "in one tick, silt strays one row toward the far bank, and several toward the near one" {
  var creek = flume()
  creek.silt.wash_in(cell_at(0, 22), 100_000)
  creek.tick(Water { muddiness: 0.0 })
  by_row = creek.silt.afloat.chunks(columns).map(row => row.sum())
  expect by_row[20..29] == [0, 7500, 85_562, 6418, 480, 38, 2, 0, 0]
}

// Runs muddy water down the flume at this speed, and returns the least and most that a cell gained.
fn gains_at(speed: F64) -> (Int?, Int?) {
  var creek = flume()
  for row in 1..rows - 1 { creek.silt.wash_in(cell_at(0, row), 400) }
  creek.tick(Water { strength: speed * 44.0 * 30.0 / 520.0 })
  gains = creek.silt.bed.map(height => height - (waterline - 30))
  (gains.min(), gains.max())
}

// The claims would be just as true of water that did nothing.
test "slow water does drop silt, fast water does lift it, and steady water does neither" {
  expect gains_at(0.26) == (0, 2)
  expect gains_at(0.28) == (0, 0) and gains_at(0.52) == (0, 0)
  expect gains_at(0.54) == (-1, 0)
}

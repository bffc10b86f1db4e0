import ./rules/grid { cell_at }

fn after(throws: [(Int, Int)]) -> Season {
  var season = Season(:pool)
  for (column, row) in throws {
    season.throw(cell_at(column, row))
    while season.phase is :flowing { season.flow() }
  }

  season
}

test "a spot is described by what's there" {
  creek = after([(25, 20), (25, 23)]).creek
  expect describe_spot(creek, cell_at(25, 1)).starts_with("Grass")
  expect describe_spot(creek, cell_at(25, 22)).starts_with("Dry ground")
  expect describe_spot(creek, cell_at(25, 17)).starts_with("Fast water")
  expect describe_spot(creek, cell_at(31, 22)).starts_with("Slow water")
  depth = 120 - creek.silt.bed[cell_at(5, 22)]
  expect describe_spot(creek, cell_at(5, 22)).starts_with("Steady water, {depth} grains deep.")
}

test "the advice answers what has just happened" {
  expect advice_for(after([])).starts_with("Start far from both banks")
  expect advice_for(after([(25, 22)])).starts_with("The water slows")
  expect advice_for(after([(44, 7)])).starts_with("Ground that touches a bank")
  expect advice_for(after([(44, 22), (44, 22), (44, 22)])).starts_with("Rain today")
}

test "a jetty turns the channel into the island, and the advice notices the loss" {
  season = after([(44, 15), (44, 13), (44, 13), (44, 6), (44, 9), (44, 9)])
  expect advice_for(season).starts_with("The island has shrunk")
}

test "on day 1 the muskrat explains the wish, and then goes back to its tips" {
  wish = Wish.all[each(0..6)]
  var season = Season(wish.reach, wish: wish)
  advice = advice_for(season)
  expect advice.starts_with("I wish for") and advice.contains("stake") and advice.contains("rope")
  expect advice.contains("buoy") == (wish.buoy is not none)
  season.throw(cell_at(25, 22))
  while season.phase is :flowing { season.flow() }
  expect not advice_for(season).starts_with("I wish for")
}

import random
import ./grid { cell_at, cell_count }
import ./plans { one_heap, play_day, played, throws_of }

// Four arrowheads of five mudballs point upstream, with room between them for sand.
const arrowheads = "14: 22; 15: 19 25; 18: 17 27; 25: 22; 26: 19 25; 29: 17 27; 36: 22; 37: 19 25; 40: 17 27; 47: 22; 48: 19 25; 51: 17 27"

test "a throw starts a day, and no other is taken until the next morning" {
  var season = Season(:pool)
  season.throw(cell_at(20, 22))
  season.flow()
  play_day(edit season, cell_at(40, 22))
  expect season.throws == [cell_at(20, 22)]
  expect (season.day, season.phase, season.mudballs_left()) == (2, :aiming, 19)
}

test "a throw at the grass costs nothing, and the water waits" {
  var season = Season(:pool)
  season.throw(cell_at(20, 1))
  season.flow()
  expect (season.phase, season.mudballs_left(), season.creek.silt.washed_in) == (:aiming, 20, 0)
}

test "on the first morning, every cell takes a throw but those of the meadow" {
  season = Season(Stretch.all[each(0..3)])
  for cell in 0..cell_count {
    expect season.can_throw(cell) == (season.creek.silt.bed[cell] < 134)
  }
}

test "every stretch can be won" {
  set_time_limit(120s)
  var season = played(Stretch.all[each(0..3)], arrowheads)
  expect season.outcome() is some(:built(_))

  season.throw(cell_at(70, 22))
  expect season.phase is :over and season.creek.silt.thrown == 25_000

  // There's a snapshot to start with, four for a fair day, five for rain and 14 for the flood.
  expect season.snapshots.size == 1 + 16 * 4 + 4 * 5 + 14
  expect season.snapshots[0].bed == season.creek.first_bed
  expect season.snapshots[98].bed == season.creek.silt.bed
}

test "one tall heap isn't enough, and the flood wears it down" {
  set_time_limit(120s)
  season = played(:pool, one_heap)
  expect season.outcome() == :short(240 - season.island.size)
  expect season.snapshots[84].day == 20 and season.snapshots[84].island.size > season.island.size
}

test "the island is judged only after 420 ticks of flood, which rises 40 grains and falls again" {
  set_time_limit(120s)
  var season = played(:pool, arrowheads, days: 19)
  season.throw(throws_of(arrowheads)[19])
  for _ in 0..120 { season.flow() }

  var levels = List<Int>()
  for _ in 0..420 {
    expect season.day == 21 and season.outcome() is none and not season.can_throw(cell_at(5, 22))
    season.flow()
    levels.push(season.creek.water.level)
  }

  expect season.outcome() is not none
  expect (levels[0], levels[104], levels[209], levels[314], levels[419])
    == (120, 150, 160, 150, 120)
}

// No proof covers the water's speeds, or rules out a panic. A speed that isn't a number would be
// neither fast nor slow, and the creek would quietly stop changing.
test "wherever the mud is thrown, the season ends and the water keeps a sane speed" {
  set_time_limit(5m)
  seed = each(0..6)
  var rng = random.new(seed), season = Season(Stretch.all[seed % 3])

  // Half of these seasons scatter their mud, and half keep to a narrow band, as if to dam the
  // creek.
  spread = if seed < 3 { 80 } else { 4 }
  first = rng.below(81 - spread)
  while season.phase is :aiming {
    play_day(edit season, cell_at(first + rng.below(spread), rng.below(44)))
    for cell in 0..cell_count { expect season.creek.current.speed(cell) < 2.0 }
  }

  expect season.outcome() is not none
}

import ./grid { cell_at }
import ./plans {
  below_neck_two_short, door_joined_to_bank, door_silted_up, granting, play_day, played,
  stern_one_grain_under, tail_cut_off, throws_of,
}
import ./season { Season }

fn standings(markers: [Marker]) -> List<Standing> { markers.map(marker => marker.standing) }

fn reasons_of(season: Season) -> (Int?, List<Standing>) {
  some(:denied(reasons)) = season.wish_outcome() else panic("this wish isn't granted")
  (reasons.missing, standings(reasons.unmet))
}

test "ground that just reaches the morning's level is dry for a stake, and grounds a buoy" {
  stake = cell_at(64, 17)
  expect standings(markers_of(:front_door, List.filled(cell_count, 119), []))
    == [:under_water(1), :afloat]
  expect standings(markers_of(:front_door, List.filled(cell_count, 120), [stake + 1]))
    == [:off_island, :aground]
  expect standings(markers_of(:front_door, List.filled(cell_count, 120), [stake]))
    == [:on_island, :aground]
}

test "on day 1 the stake is under water, and free play has nothing to meet" {
  season = Season(:pool, wish: :long_tail)
  expect standings(season.markers()) == [:under_water(65)] and season.wish_outcome() is none
  expect Season(:pool).markers().is_empty()
}

fn fingerprint(season: Season) -> Int {
  var sum = 0
  for grains in season.creek.silt.bed + season.creek.silt.afloat {
    sum = (31 * sum + grains) % 1_000_000_007
  }

  sum
}

// The fingerprints were taken from the game as it was before it had wishes.
test "each wish can be granted, and its throws make the creek that they always did" {
  set_time_limit(2m)
  at = each(0..6)
  wish = Wish.all[at]
  season = played(wish.stretch, granting(wish), wish: wish)
  expect season.wish_outcome() is some(:granted)
  expect season.island.size == [472, 451, 423, 434, 362, 335][at]
  expect fingerprint(season)
    == [612390347, 384531331, 947479399, 845735911, 319988899, 792687528][at]

  free = played(wish.stretch, granting(wish))
  expect fingerprint(free) == fingerprint(season) and free.snapshots == season.snapshots
  expect free.wish_outcome() is none
}

// Returns how the markers stood on the morning of day 20, and the season at its end.
fn last_morning_and_end(wish: Wish, plan: Str) -> (List<Standing>, Season) {
  var season = played(wish.stretch, plan, wish: wish, days: 19)
  expect season.wish_outcome() is none
  morning = standings(season.markers())
  play_day(edit season, throws_of(plan)[19])
  expect season.phase is :over
  (morning, season)
}

test "the flood can bring the island to a stake" {
  set_time_limit(2m)
  (morning, season) = last_morning_and_end(:below_neck, granting(:below_neck))
  expect morning[0] == :under_water(29) and standings(season.markers()) == [:on_island, :afloat]
}

test "one stake of two isn't enough, though the other is only a grain under" {
  set_time_limit(2m)
  season = played(:pool, stern_one_grain_under, wish: :stem_to_stern)
  expect season.island.size == 440 and standings(season.markers()) == [:on_island, :under_water(1)]
  expect reasons_of(season) == (none, [:under_water(1)])
}

test "a buoy that's aground spoils the wish" {
  set_time_limit(2m)
  season = played(:bend, door_silted_up, wish: :front_door)
  expect season.island.size == 310 and standings(season.markers()) == [:on_island, :aground]
  expect reasons_of(season) == (none, [:aground])
}

test "with stake and buoy met, the wish still needs its lodge" {
  set_time_limit(2m)
  (morning, season) = last_morning_and_end(:below_neck, below_neck_two_short)
  expect morning == [:on_island, :afloat] and standings(season.markers()) == morning
  expect season.snapshots[80].island.size == 307 and season.island.size == 298
  expect reasons_of(season) == (2, [])
}

test "a stake that the flood leaves on a smaller island isn't met, and both reasons are given" {
  set_time_limit(2m)
  (morning, season) = last_morning_and_end(:long_tail, tail_cut_off)
  expect morning == [:on_island] and season.island.size == 154
  expect reasons_of(season) == (86, [:off_island])
}

test "a stake on a bank isn't met" {
  set_time_limit(2m)
  season = played(:bend, door_joined_to_bank, wish: :front_door)
  expect season.island.is_empty() and standings(season.markers()) == [:off_island, :afloat]
  expect reasons_of(season) == (280, [:off_island])
}

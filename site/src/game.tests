import json
import random
import test_tabs { BrowserTab, css, wait }
import ./helpers {
  catching_up, choose, chosen_stretch, chosen_wish, open_game, paint_at, return_to, store_season,
  text_of, throw, throw_each, wait_until_back,
}
import ./rules/grid { cell_at, column_of, row_of }
import ./rules/plans { granting, in_pairs, play_day, played, stern_one_grain_under, throws_of }
import ./rules/stretches { Stretch }

with test_tabs

test "a season that's under way outlasts a reload" {
  tab = open_game()
  choose(tab, css("#bend"))
  throw(tab, 30, 22)
  wait(4s)
  ledger = text_of(tab, "#ledger dd")
  tab.reload()
  wait(500ms)
  expect text_of(tab, "#left") == "19 mudballs left" and text_of(tab, "#day") == "Day 2"
  expect text_of(tab, "#ledger dd") == ledger and paint_at(tab, 30, 22) == :mud
}

// A tab, and the season that its player has made in it.
data Sitting { tab: BrowserTab, season: Season }

fn Sitting.lob(edit self, column: Int, row: Int) {
  wait(500ms)
  throw(@tab, column, row)
  play_day(edit @season, cell_at(column, row))
}

fn Sitting.start_on(edit self, stretch: Stretch) {
  if stretch != @season.creek.stretch {
    @tab.click(css("#{stretch.name}"))
  } else if not @season.throws.is_empty() {
    @tab.click("Start over")
  }

  if not @season.throws.is_empty() { @tab.click("Give it up") }
  @season = Season(stretch)
}

fn Sitting.wish_for(edit self, wish: Wish) {
  @tab.click(css("#{wish.name}"))
  @season.change_wish(wish)
}

// The ledger would differ if one mudball had landed a cell away.
fn Sitting.expect_shown(self) {
  wait_until_back(@tab)
  silt = @season.creek.silt
  expect chosen_stretch(@tab) == @season.creek.stretch.title
  expect chosen_wish(@tab) == (@season.wish?.title else "Free play")
  expect text_of(@tab, "#day") == "Day {@season.throws.size + 1}"
  expect @tab.texts(css("#ledger dd"))[4..7]
    == [silt.bed.sum(), silt.afloat.sum(), silt.washed_out].map(grains => grains.with_commas())
}

test "whatever was played, and whenever the player left, they come back to that season" {
  set_time_limit(5m)
  var rng = random.new(each(0..3))
  var sitting = Sitting { tab: open_game(), season: Season(:pool) }
  for _ in 0..8 {
    if rng.below(4) == 0 {
      sitting.start_on(Stretch.all[rng.below(3)])
    } else {
      sitting.lob(rng.below(80), 6 + rng.below(32))
    }

    // The mudball is still in the air, or the day is running, or it's the next morning.
    wait([0s, 1500ms, 4500ms][rng.below(3)])
    if rng.below(2) == 0 {
      sitting.tab.reload()
    } else {
      sitting.tab.close()
      sitting.tab = open_game()
    }

    sitting.expect_shown()
  }
}

test "a change of wish is saved with every throw, whenever it's made, and for every tab" {
  set_time_limit(5m)
  var sitting = Sitting { tab: open_game(), season: Season(:pool) }
  other = open_game()

  // The mudball is still in the air, or the day is running, or it's the next morning.
  for turn, pause in [0s, 1500ms, 4500ms] {
    sitting.lob(30, 16 + 3 * turn)
    wait(pause)
    sitting.wish_for(Wish.all[turn % 2])
    sitting.tab.reload()
    sitting.expect_shown()
  }

  other.reload()
  for tab in [other, open_game()] { Sitting { tab, season: sitting.season }.expect_shown() }
}

test "two tabs that take turns play one season, even if one is left with a mudball in the air" {
  set_time_limit(5m)
  tabs = [open_game(), open_game()]
  var sitting = Sitting { tab: tabs[0], season: Season(:pool) }
  sitting.start_on(:narrows)
  sitting.wish_for(:in_neck)
  for turn, column in [20, 25, 30] {
    sitting.lob(column, 22)
    sitting.tab.hide()
    sitting.tab = tabs[(turn + 1) % 2]
    return_to(sitting.tab)
    sitting.expect_shown()
  }
}

test "a player who leaves during the flood, or after it, gets the verdict, record and time-lapse" {
  set_time_limit(5m)
  expected = played(:pool, in_pairs)
  tab = open_game()
  throw_each(tab, in_pairs)
  expect text_of(tab, "#day") == "The flood"
  for _ in 0..2 {
    tab.reload()
    wait_until_back(tab)
    expect text_of(tab, "#verdict h2") == "The muskrat has a home!" and tab.is_visible("Pause")
    expect text_of(tab, "#pool small") == "Best: {expected.island.size} sq ft"
    tab.type("Time-lapse", "40")
    expect text_of(tab, "#moment") == "Day 10 {expected.snapshots[40].island.size} sq ft"
  }

  tab.click("On to Heron Bend")
  tab.reload()
  expect text_of(tab, "#left") == "20 mudballs left" and text_of(tab, "#area") == "0 of 280 sq ft"
}

test "a season comes back with its wish, and its ropes" {
  set_time_limit(5m)
  var sitting = Sitting { tab: open_game(), season: Season(:pool) }
  sitting.wish_for(:stem_to_stern)
  sitting.tab.reload()
  sitting.expect_shown()
  for target in throws_of(stern_one_grain_under)[..7] {
    sitting.lob(column_of(target), row_of(target))
    wait(4500ms)
  }

  standing = text_of(sitting.tab, "#standing li")
  sitting.tab.reload()
  sitting.expect_shown()
  expect text_of(sitting.tab, "#standing li") == standing and standing.starts_with("Upstream stake")
  throw(sitting.tab, 68, 19)
  expect text_of(sitting.tab, "#day") == "Day 8"
  expect text_of(sitting.tab, "#left") == "13 mudballs left"
}

test "a season that was saved before there were wishes opens as free play" {
  saved = played(:bend, "64: 17; 8: 26")
  store_season(open_game(), `{"reach":"bend","throws":[1424,2088]}`)
  Sitting { tab: open_game(), season: saved }.expect_shown()
}

test "a saved season that makes no sense gives way to a fresh one" {
  set_time_limit(2m)
  saved = each(
    "mud",
    `{"reach": "sea", "throws": [1790]}`,
    `{"reach": "pool", "throws": [3520]}`,
    `{"reach": "pool", "throws": [-1]}`,
    `{"reach": "pool", "throws": [0]}`,
    `{"reach": "pool", "wish": "moon", "throws": [1790]}`,
    `{"reach": "pool", "wish": "in_neck", "throws": [1790]}`,
    "\{\"reach\": \"pool\", \"throws\": [{List.filled(21, "1790").join(", ")}]}",
  )
  store_season(open_game(), saved)
  Sitting { tab: open_game(), season: Season(:pool) }.expect_shown()
}

test "while a season is being brought back, a throw is ignored and a reload loses nothing" {
  set_time_limit(2m)
  sitting = halfway_back()
  throw(sitting.tab, 60, 22)
  expect text_of(sitting.tab, "#left") == "4 mudballs left" and sitting.tab.is_visible(catching_up)
  sitting.tab.reload()
  sitting.expect_shown()
}

test "a season that's given up while it's being brought back leaves nothing in the next" {
  set_time_limit(2m)
  tab = halfway_back().tab
  tab.click(css("#bend"))
  expect text_of(tab, ".invitation") == catching_up
  tab.click("Give it up")
  Sitting { tab, season: Season(:bend) }.expect_shown()
}

test "a season that changes its wish while it's being brought back loses no throw" {
  set_time_limit(2m)
  var sitting = halfway_back()
  sitting.wish_for(:long_tail)
  expect sitting.tab.is_visible(catching_up)
  sitting.tab.reload()
  sitting.expect_shown()
}

test "a throw inside a wish's rope counts against it before it has been brought back" {
  set_time_limit(2m)
  sitting = halfway_back(first_column: 46)
  sitting.tab.click("The Long Tail")
  expect text_of(sitting.tab, ".invitation") == catching_up
  sitting.tab.click("Keep playing")
  sitting.expect_shown()
}

test "a season that has ended can't be judged by another wish while it's being brought back" {
  set_time_limit(2m)
  tab = open_game()
  saved = Diary { throws: throws_of(granting(:long_tail)) }
  store_season(tab, json.encode(saved))
  tab.reload()
  tab.click("The Long Tail")
  expect text_of(tab, ".invitation") == catching_up
  tab.click("Keep playing")
  wait_until_back(tab)
  expect text_of(tab, "#verdict h2") == "The muskrat has a home!" and tab.count(css(".star")) == 0
}

// Each step of a test runs a few frames, so a short season would be back before the next one.
fn halfway_back(first_column: Int = 20) -> Sitting {
  saved = played(:pool, List.filled_by(16, turn => "{first_column + turn}: 22").join("; "))
  tab = open_game()
  store_season(tab, json.encode(Diary { throws: saved.throws }))
  tab.reload()
  expect tab.is_visible(catching_up)
  Sitting { tab, season: saved }
}

test "the game goes on when the browser has no room to save it" {
  var sitting = Sitting { tab: open_game(), season: Season(:pool) }
  sitting.tab.set_storage_full(true)
  for column in [20, 30] {
    sitting.lob(column, 22)
    wait(4s)
    sitting.expect_shown()
  }
}

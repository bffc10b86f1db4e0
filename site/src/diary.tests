// How a season is saved and brought back. other_pages.tests has what happens between two pages.
import random
import test_tabs { css, wait }
import ./helpers {
  catching_up, choose, day_4, expect_morning, open_game, paint_at, save_unheard, store_season,
  stored_season, text_of, throw, throw_each, wait_until_back,
}
import ./rules/grid { column_of, row_of }
import ./rules/plans { in_pairs, played, stern_one_grain_under, throws_of }
import ./rules/season { Season }
import ./sitting { Sitting, halfway_back }

with test_tabs

test "a season that's under way outlasts a reload" {
  tab = open_game()
  choose(tab, css("#bend"))
  throw(tab, 30, 22)
  wait(4s)
  ledger = text_of(tab, "#ledger dd")
  tab.reload()
  wait(500ms)
  expect text_of(tab, "#left") == "19 mudballs left" and text_of(tab, "#day") == "Day 2"
  expect text_of(tab, "#ledger dd") == ledger and paint_at(tab, 30, 22) == :mud
}

test "whatever was played, and whenever the player left, they come back to that season" {
  set_time_limit(5m)
  var rng = random.new(each(0..3))
  var sitting = Sitting { tab: open_game(), season: Season(:pool) }
  for _ in 0..8 {
    if rng.below(4) == 0 {
      sitting.start_on(Stretch.all[rng.below(3)])
    } else {
      sitting.lob(rng.below(80), 6 + rng.below(32))
    }

    // The mudball is still in the air, or the day is running, or it's the next morning.
    wait([0s, 1500ms, 4500ms][rng.below(3)])
    if rng.below(2) == 0 {
      sitting.tab.reload()
    } else {
      sitting.tab.close()
      sitting.tab = open_game()
    }

    sitting.expect_shown()
  }
}

test "a player who leaves during the flood, or after it, gets the verdict, record and time-lapse" {
  set_time_limit(5m)
  expected = played(:pool, in_pairs)
  tab = open_game()
  throw_each(tab, in_pairs)
  expect text_of(tab, "#day") == "The flood"
  for _ in 0..2 {
    tab.reload()
    wait_until_back(tab)
    expect text_of(tab, "#verdict h2") == "The muskrat has a home!" and tab.is_visible("Pause")
    expect text_of(tab, "#pool small") == "Best: {expected.island.size} sq ft"
    tab.type("Time-lapse", "40")
    expect text_of(tab, "#moment") == "Day 10 {expected.snapshots[40].island.size} sq ft"
  }

  tab.click("On to Heron Bend")
  tab.reload()
  expect text_of(tab, "#left") == "20 mudballs left" and text_of(tab, "#area") == "0 of 280 sq ft"
}

test "a season comes back with its wish, and its ropes" {
  set_time_limit(5m)
  var sitting = Sitting { tab: open_game(), season: Season(:pool) }
  sitting.wish_for(:stem_to_stern)
  sitting.tab.reload()
  sitting.expect_shown()
  for target in throws_of(stern_one_grain_under)[..7] {
    sitting.lob(column_of(target), row_of(target))
    wait(4500ms)
  }

  standing = text_of(sitting.tab, "#standing li")
  sitting.tab.reload()
  sitting.expect_shown()
  expect text_of(sitting.tab, "#standing li") == standing and standing.starts_with("Upstream stake")
  throw(sitting.tab, 68, 19)
  expect text_of(sitting.tab, "#day") == "Day 8"
  expect text_of(sitting.tab, "#left") == "13 mudballs left"
}

test "while a season is being brought back, a throw is ignored and a reload loses nothing" {
  set_time_limit(2m)
  sitting = halfway_back()
  throw(sitting.tab, 60, 22)
  expect text_of(sitting.tab, "#left") == "4 mudballs left" and sitting.tab.is_visible(catching_up)
  sitting.tab.reload()
  sitting.expect_shown()
}

// Players' browsers hold this text, so it's spelled out here and not built from the code's names.
test "a season is saved under the key and in the words that it always has been" {
  tab = open_game()
  tab.click(css("#bend"))
  tab.click("The Front Door")
  throw_each(tab, "20: 22")
  expect stored_season(tab) == `{"reach":"bend","wish":"front_door","throws":[1780]}`
}

test "a season that was saved before there were wishes opens as free play" {
  saved = played(:bend, "64: 17; 8: 26")
  store_season(open_game(), `{"reach":"bend","throws":[1424,2088]}`)
  Sitting { tab: open_game(), season: saved }.expect_shown()
}

test "a saved season that makes no sense gives way to a fresh one" {
  set_time_limit(2m)
  saved = each(
    "mud",
    `{"reach": "sea", "throws": [1790]}`,
    `{"reach": "pool", "throws": [3520]}`,
    `{"reach": "pool", "throws": [-1]}`,
    `{"reach": "pool", "throws": [0]}`,
    `{"reach": "pool", "wish": "moon", "throws": [1790]}`,
    `{"reach": "pool", "wish": "in_neck", "throws": [1790]}`,
    "\{\"reach\": \"pool\", \"throws\": [{List.filled(21, "1790").join(", ")}]}",
  )
  store_season(open_game(), saved)
  Sitting { tab: open_game(), season: Season(:pool) }.expect_shown()
}

test "a saved throw that's refused when it's played again is dropped, and the rest are kept" {
  set_time_limit(2m)
  tab = open_game()
  save_unheard(tab, "17: 15 0 18")
  tab.reload()
  expect_morning(tab, "Day 3 | 18 mudballs left | 18 of 240 sq ft")
}

test "the game goes on when the browser has no room to save it" {
  var sitting = Sitting { tab: open_game(), season: Season(:pool) }
  sitting.tab.set_storage_full(true)
  for column in [20, 30] {
    sitting.lob(column, 22)
    wait(4s)
    sitting.expect_shown()
  }
}

test "a reload loses the throws that couldn't be saved, and no others" {
  set_time_limit(5m)
  tab = open_game()
  throw_each(tab, "17: 15 18")
  tab.set_storage_full(true)
  throw_each(tab, "17: 21")
  expect_morning(tab, day_4)
  tab.reload()
  expect_morning(tab, "Day 3 | 18 mudballs left | 18 of 240 sq ft")
}

test "a page saves its whole season once there's room, or after the saved one is lost" {
  set_time_limit(5m)
  tab = open_game()
  throw_each(tab, "17: 15")
  match each("full", "erased", "garbled") {
    "full" => tab.set_storage_full(true)
    "erased" => store_season(tab, none)
    else => store_season(tab, "mud")
  }

  throw_each(tab, "17: 18")
  tab.set_storage_full(false)
  throw_each(tab, "17: 21")
  tab.reload()
  expect_morning(tab, day_4)
}

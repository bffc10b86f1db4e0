// What choosing another wish does to a season, at each moment of it.
import json
import test_tabs { css, wait }
import ./diary { Diary }
import ./helpers { catching_up, open_game, store_season, text_of, wait_until_back }
import ./rules/plans { granting, throws_of }
import ./rules/season { Season }
import ./rules/wishes { Wish }
import ./sitting { Sitting, halfway_back }

with test_tabs

test "a change of wish is saved with every throw, whenever it's made, and for every tab" {
  set_time_limit(5m)
  var sitting = Sitting { tab: open_game(), season: Season(:pool) }
  other = open_game()

  // The mudball is still in the air, or the day is running, or it's the next morning.
  for turn, pause in [0s, 1500ms, 4500ms] {
    sitting.lob(30, 16 + 3 * turn)
    wait(pause)
    sitting.wish_for(Wish.all[turn % 2])
    sitting.tab.reload()
    sitting.expect_shown()
  }

  other.reload()
  for tab in [other, open_game()] { Sitting { tab, season: sitting.season }.expect_shown() }
}

test "a season that changes its wish while it's being brought back loses no throw" {
  set_time_limit(2m)
  var sitting = halfway_back()
  sitting.wish_for(:long_tail)
  expect sitting.tab.is_visible(catching_up)
  sitting.tab.reload()
  sitting.expect_shown()
}

test "a throw inside a wish's rope counts against it before it has been brought back" {
  set_time_limit(2m)
  sitting = halfway_back(first_column: 46)
  sitting.tab.click("The Long Tail")
  expect text_of(sitting.tab, ".invitation") == catching_up
  sitting.tab.click("Keep playing")
  sitting.expect_shown()
}

test "a season that has ended can't be judged by another wish while it's being brought back" {
  set_time_limit(2m)
  tab = open_game()
  saved = Diary { throws: throws_of(granting(:long_tail)) }
  store_season(tab, json.encode(saved))
  tab.reload()
  tab.click("The Long Tail")
  expect text_of(tab, ".invitation") == catching_up
  tab.click("Keep playing")
  wait_until_back(tab)
  expect text_of(tab, "#verdict h2") == "The muskrat has a home!" and tab.count(css(".star")) == 0
}

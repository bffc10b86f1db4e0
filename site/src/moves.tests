// When a season is given up for a new one. aiming.tests has the throws, and wish_changes.tests has
// the changes of wish.
import test_tabs { css, wait }
import ./helpers {
  catching_up, choose, chosen_wish, is_asking, open_game, paint_at, text_of, throw, throw_each,
}
import ./rules/season { Season }
import ./sitting { Sitting, halfway_back }

with test_tabs

test "a season that has begun is only given up after asking" {
  tab = open_game()
  throw(tab, 30, 22)
  wait(1s)
  tab.click(css("#bend"))
  tab.click("Keep playing")
  expect text_of(tab, "#left") == "19 mudballs left"
  tab.click(css("#bend"))
  tab.click("Give it up")
  expect text_of(tab, "#left") == "20 mudballs left" and text_of(tab, "#area") == "0 of 280 sq ft"
}

test "another stretch still asks first, and keeping on leaves the season as it was" {
  tab = open_game()
  choose(tab, "Stem to Stern")
  throw_each(tab, "30: 22")
  tab.hover(css("#bend"))
  before = tab.screen()
  tab.click(css("#bend"))
  expect is_asking(tab) and not tab.has_text(css("dialog"), "rope")
  tab.click("Keep playing")
  expect chosen_wish(tab) == "Stem to Stern" and text_of(tab, "#left") == "19 mudballs left"
  expect tab.screen() == before
}

test "a mudball that's in the air doesn't land in the next season" {
  tab = open_game()
  expect tab.is_disabled("Start over")
  throw(tab, 30, 22)
  tab.click("Start over")
  tab.click("Give it up")
  wait(2s)
  expect text_of(tab, "#left") == "20 mudballs left" and paint_at(tab, 30, 22) == :water
}

test "a season that's given up while it's being brought back leaves nothing in the next" {
  set_time_limit(2m)
  tab = halfway_back().tab
  tab.click(css("#bend"))
  expect text_of(tab, ".invitation") == catching_up
  tab.click("Give it up")
  Sitting { tab, season: Season(:bend) }.expect_shown()
}

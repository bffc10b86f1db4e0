// What choosing another wish does to a season, at each moment of it.
import json
import test_tabs { BrowserTab, becomes_true, css, wait }
import ./diary { Diary }
import ./helpers {
  calendar_of, catching_up, choose, chosen_wish, expect_verdict, has_stake, is_asking, marked,
  open_game, resume, store_season, text_of, throw, throw_each, wait_until_back,
}
import ./rules/plans { door_silted_up, granting, throws_of }
import ./rules/season { Season }
import ./rules/wishes { Wish }
import ./sitting { Sitting, halfway_back }

with test_tabs

test "running water runs on under another wish, whose ropes then hold, and starting over keeps it" {
  tab = open_game()
  choose(tab, "The Long Tail")
  throw(tab, 30, 22)
  wait(1s)
  tab.click("The Long Tail")
  tab.click("Stem to Stern")
  expect not is_asking(tab) and text_of(tab, "#day") == "Day 1"
  expect chosen_wish(tab) == "Stem to Stern" and text_of(tab, "#left") == "19 mudballs left"
  expect text_of(tab, "#goal") == "Reach both stakes with one island."
  expect text_of(tab, "#standing strong") == "Upstream stake: | Downstream stake:"
  wait(3s)
  throw(tab, 8, 23)
  expect text_of(tab, "#day") == "Day 2" and text_of(tab, "#left") == "19 mudballs left"

  tab.click("Start over")
  choose(tab, "Give it up")
  expect chosen_wish(tab) == "Stem to Stern" and text_of(tab, "#left") == "20 mudballs left"
  throw(tab, 30, 22)
  tab.click("Free play")
  wait(4s)
  throw(tab, 66, 17)
  expect chosen_wish(tab) == "Free play" and text_of(tab, "#left") == "18 mudballs left"
}

test "a mudball that's in the air when the wish changes still lands, and its day runs" {
  set_time_limit(2m)
  tab = open_game()
  choose(tab, "The Long Tail")
  throw_each(tab, "17: 15 18")
  throw(tab, 17, 21)
  tab.click("Free play")
  expect not is_asking(tab) and tab.texts(css("#ledger dd"))[2] == "2,500"
  wait(2s)
  expect text_of(tab, "#day") == "Day 4" and text_of(tab, "#left") == "17 mudballs left"
  expect text_of(tab, "#area") == "29 of 240 sq ft" and tab.count(css("#standing")) == 0
  expect not has_stake(tab, 66, 17)
}

test "a season that has thrown inside a wish's rope is only given up for it after asking" {
  set_time_limit(2m)
  tab = open_game()
  tab.click("The Long Tail")
  choose(tab, "Free play")
  throw(tab, 61, 17)

  // The mudball is still in the air, or the day is running, or it's the next morning.
  wait(each(0s, 1500ms, 4500ms))
  tab.click("The Long Tail")
  expect is_asking(tab) and tab.has_text(css("dialog"), "where that wish has a rope")
  tab.click("Keep playing")
  wait(4s)
  expect chosen_wish(tab) == "Free play" and text_of(tab, "#day") == "Day 2"

  // This wish's rope begins two columns farther down.
  tab.click("Stem to Stern")
  expect chosen_wish(tab) == "Stem to Stern" and text_of(tab, "#left") == "19 mudballs left"
  tab.click("The Long Tail")
  tab.click("Give it up")
  expect chosen_wish(tab) == "The Long Tail" and text_of(tab, "#left") == "20 mudballs left"
}

fn is_explaining(tab: BrowserTab) -> Bool { text_of(tab, "#advice").starts_with("I wish for") }

test "only a wish that's chosen in the morning is explained, and only until the next throw" {
  set_time_limit(2m)
  tab = open_game()
  throw_each(tab, "30: 22")
  tab.click("Stem to Stern")
  expect text_of(tab, "#advice").starts_with("I wish for one long island")
  tab.click("Free play")
  expect not is_explaining(tab)
  choose(tab, "The Long Tail")
  throw(tab, 66, 17)
  wait(3s)
  expect text_of(tab, "#advice").starts_with("I wish for an island that trails down")
  throw(tab, 30, 25)
  expect not is_explaining(tab)

  // The mudball is still in the air, or the day is running.
  wait(each(0s, 1s))
  tab.click("Stem to Stern")
  expect not is_explaining(tab) and text_of(tab, "#day") == "Day 2"
  wait(2s)
  expect not is_explaining(tab) and text_of(tab, "#day") == "Day 3"
}

test "free play carries on as a wish, which is granted, marked and played again" {
  set_time_limit(5m)
  tab = open_game()
  throw_each(tab, "17: 15 18 21 24 27; 30: 14 17")
  ledger = text_of(tab, "#ledger dd")
  expect not has_stake(tab, 66, 17)
  choose(tab, "The Long Tail")
  expect not is_asking(tab) and text_of(tab, "#ledger dd") == ledger
  expect calendar_of(tab) == "Day 8 | 13 mudballs left | 99 of 240 sq ft"
  expect text_of(tab, "#standing li") == "Stake: 65 grains under water" and is_explaining(tab)
  wait(250ms)
  expect has_stake(tab, 66, 17)

  throw_each(tab, "30: 20 23 26; 43: 14 17 20 23 26; 56: 13 16 19 22 25")
  expect_verdict(tab, "The wish is granted!", 472)
  expect marked(tab) == "The Long Tail"
  tab.click("Play again")
  expect chosen_wish(tab) == "The Long Tail" and text_of(tab, "#left") == "20 mudballs left"
}

test "a season that turns to free play during the flood gets free play's verdict" {
  set_time_limit(5m)
  tab = open_game()
  resume(tab, :front_door, door_silted_up, days: 19)
  throw_each(tab, "58: 22")
  tab.click("Free play")
  expect not is_asking(tab) and text_of(tab, "#day") == "The flood"
  expect_verdict(tab, "The muskrat has a home!", 310)
  expect text_of(tab, ".verdict button") == "Play again | On to Mink Narrows" and marked(tab) == ""
}

test "after the verdict, a wish starts a new season, and the old one doesn't earn its mark" {
  set_time_limit(5m)
  tab = open_game()
  throw_each(tab, granting(:long_tail))
  expect_verdict(tab, "The muskrat has a home!", 472)
  tab.click("The Long Tail")
  expect chosen_wish(tab) == "The Long Tail" and marked(tab) == ""
  expect calendar_of(tab) == "Day 1 | 20 mudballs left | 0 of 240 sq ft"
  expect text_of(tab, "#pool small") == "Best: 472 sq ft"
}

test "a season that has changed its wish twice comes back with the last" {
  set_time_limit(5m)
  tab = open_game()
  choose(tab, "The Long Tail")
  throw_each(tab, "16: 18 21 24 27; 27: 18 21 24 27; 38: 17 20")
  tab.click("Free play")
  tab.click("Stem to Stern")
  tab.reload()
  expect becomes_true(6s, () => text_of(tab, "#day") == "Day 11")
  expect chosen_wish(tab) == "Stem to Stern" and text_of(tab, "#area") == "219 of 240 sq ft"
  expect text_of(tab, "#standing li")
    == "Upstream stake: 9 grains under water | Downstream stake: 63 grains under water"

  throw_each(tab, "38: 23 26; 49: 16 19 22 25; 60: 16 19 22 25")
  expect_verdict(tab, "The wish is granted!", 451)
  expect marked(tab) == "Stem to Stern"
}

test "a change of wish is saved with every throw, whenever it's made, and for every tab" {
  set_time_limit(5m)
  var sitting = Sitting { tab: open_game(), season: Season(:pool) }
  other = open_game()

  // The mudball is still in the air, or the day is running, or it's the next morning.
  for turn, pause in [0s, 1500ms, 4500ms] {
    sitting.lob(30, 16 + 3 * turn)
    wait(pause)
    sitting.wish_for(Wish.all[turn % 2])
    sitting.tab.reload()
    sitting.expect_shown()
  }

  other.reload()
  for tab in [other, open_game()] { Sitting { tab, season: sitting.season }.expect_shown() }
}

test "a season that changes its wish while it's being brought back loses no throw" {
  set_time_limit(2m)
  var sitting = halfway_back()
  sitting.wish_for(:long_tail)
  expect sitting.tab.is_visible(catching_up)
  sitting.tab.reload()
  sitting.expect_shown()
}

test "a throw inside a wish's rope counts against it before it has been brought back" {
  set_time_limit(2m)
  sitting = halfway_back(first_column: 46)
  sitting.tab.click("The Long Tail")
  expect text_of(sitting.tab, ".invitation") == catching_up
  sitting.tab.click("Keep playing")
  sitting.expect_shown()
}

test "a season that has ended can't be judged by another wish while it's being brought back" {
  set_time_limit(2m)
  tab = open_game()
  saved = Diary { throws: throws_of(granting(:long_tail)) }
  store_season(tab, json.encode(saved))
  tab.reload()
  tab.click("The Long Tail")
  expect text_of(tab, ".invitation") == catching_up
  tab.click("Keep playing")
  wait_until_back(tab)
  expect text_of(tab, "#verdict h2") == "The muskrat has a home!" and tab.count(css(".star")) == 0
}

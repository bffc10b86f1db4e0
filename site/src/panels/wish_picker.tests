import test_tabs { BrowserTab, becomes_true, css, wait }
import ../helpers {
  calendar_of, choose, chosen_wish, expect_verdict, has_stake, is_asking, marked, open_game, resume,
  text_of, throw, throw_each,
}
import ../rules/plans { door_silted_up, granting, stern_one_grain_under, tail_cut_off }

with test_tabs

test "each stretch starts in free play, and offers its own two wishes" {
  tab = open_game()
  expect text_of(tab, ".wishes button") == "Free play | The Long Tail | Stem to Stern"
  expect chosen_wish(tab) == "Free play"
  tab.click("Stem to Stern")
  expect chosen_wish(tab) == "Stem to Stern"
  expect text_of(tab, "#goal") == "Reach both stakes with one island."
  expect text_of(tab, "#advice").starts_with("I wish for one long island")
  tab.click(css("#pool"))
  expect chosen_wish(tab) == "Stem to Stern"

  tab.click(css("#bend"))
  expect text_of(tab, ".wishes button") == "Free play | Against the Stream | The Front Door"
  expect chosen_wish(tab) == "Free play"
  tab.press_in("The Front Door", "enter")
  expect text_of(tab, "#goal") == "Reach the stake, and keep the buoy afloat."
  tab.click(css("#narrows"))
  expect text_of(tab, ".wishes button") == "Free play | Below the Neck | In the Neck"
  expect chosen_wish(tab) == "Free play"
}

test "running water runs on under another wish, whose ropes then hold, and starting over keeps it" {
  tab = open_game()
  choose(tab, "The Long Tail")
  throw(tab, 30, 22)
  wait(1s)
  tab.click("The Long Tail")
  tab.click("Stem to Stern")
  expect not is_asking(tab) and text_of(tab, "#day") == "Day 1"
  expect chosen_wish(tab) == "Stem to Stern" and text_of(tab, "#left") == "19 mudballs left"
  expect text_of(tab, "#goal") == "Reach both stakes with one island."
  expect text_of(tab, "#standing strong") == "Upstream stake: | Downstream stake:"
  wait(3s)
  throw(tab, 8, 23)
  expect text_of(tab, "#day") == "Day 2" and text_of(tab, "#left") == "19 mudballs left"

  tab.click("Start over")
  choose(tab, "Give it up")
  expect chosen_wish(tab) == "Stem to Stern" and text_of(tab, "#left") == "20 mudballs left"
  throw(tab, 30, 22)
  tab.click("Free play")
  wait(4s)
  throw(tab, 66, 17)
  expect chosen_wish(tab) == "Free play" and text_of(tab, "#left") == "18 mudballs left"
}

test "a mudball that's in the air when the wish changes still lands, and its day runs" {
  set_time_limit(2m)
  tab = open_game()
  choose(tab, "The Long Tail")
  throw_each(tab, "17: 15 18")
  throw(tab, 17, 21)
  tab.click("Free play")
  expect not is_asking(tab) and tab.texts(css("#ledger dd"))[2] == "2,500"
  wait(2s)
  expect text_of(tab, "#day") == "Day 4" and text_of(tab, "#left") == "17 mudballs left"
  expect text_of(tab, "#area") == "29 of 240 sq ft" and tab.count(css("#standing")) == 0
  expect not has_stake(tab, 66, 17)
}

test "a season that has thrown inside a wish's rope is only given up for it after asking" {
  set_time_limit(2m)
  tab = open_game()
  tab.click("The Long Tail")
  choose(tab, "Free play")
  throw(tab, 61, 17)

  // The mudball is still in the air, or the day is running, or it's the next morning.
  wait(each(0s, 1500ms, 4500ms))
  tab.click("The Long Tail")
  expect is_asking(tab) and tab.has_text(css("dialog"), "where that wish has a rope")
  tab.click("Keep playing")
  wait(4s)
  expect chosen_wish(tab) == "Free play" and text_of(tab, "#day") == "Day 2"

  // This wish's rope begins two columns farther down.
  tab.click("Stem to Stern")
  expect chosen_wish(tab) == "Stem to Stern" and text_of(tab, "#left") == "19 mudballs left"
  tab.click("The Long Tail")
  tab.click("Give it up")
  expect chosen_wish(tab) == "The Long Tail" and text_of(tab, "#left") == "20 mudballs left"
}

fn is_explaining(tab: BrowserTab) -> Bool { text_of(tab, "#advice").starts_with("I wish for") }

test "only a wish that's chosen in the morning is explained, and only until the next throw" {
  set_time_limit(2m)
  tab = open_game()
  throw_each(tab, "30: 22")
  tab.click("Stem to Stern")
  expect text_of(tab, "#advice").starts_with("I wish for one long island")
  tab.click("Free play")
  expect not is_explaining(tab)
  choose(tab, "The Long Tail")
  throw(tab, 66, 17)
  wait(3s)
  expect text_of(tab, "#advice").starts_with("I wish for an island that trails down")
  throw(tab, 30, 25)
  expect not is_explaining(tab)

  // The mudball is still in the air, or the day is running.
  wait(each(0s, 1s))
  tab.click("Stem to Stern")
  expect not is_explaining(tab) and text_of(tab, "#day") == "Day 2"
  wait(2s)
  expect not is_explaining(tab) and text_of(tab, "#day") == "Day 3"
}

test "only a granted wish is marked, and the mark outlasts a later failure and a reload" {
  set_time_limit(5m)
  tab = open_game()
  tab.store(:local, "mudballs.records", `{"best_areas": {"pool": 250, "bend": 279}}`)
  resume(tab, :stem_to_stern, stern_one_grain_under)
  expect marked(tab) == ""
  resume(tab, :long_tail, granting(:long_tail))
  expect marked(tab) == "The Long Tail"
  resume(tab, :long_tail, tail_cut_off)
  expect tab.count(css("#reasons")) == 1 and marked(tab) == "The Long Tail"
  tab.click("Free play")
  tab.reload()
  expect marked(tab) == "The Long Tail"
  expect text_of(tab, ".stretches small")
    == "Best: 472 sq ft | Best: 279 sq ft | Pinched and fierce"
}

test "two tabs that each grant a wish keep both marks" {
  set_time_limit(5m)
  (first, second) = (open_game(), open_game())
  resume(first, :long_tail, granting(:long_tail))
  resume(second, :stem_to_stern, granting(:stem_to_stern))
  for tab in [first, second] { expect marked(tab) == "The Long Tail | Stem to Stern" }
}

test "free play carries on as a wish, which is granted, marked and played again" {
  set_time_limit(5m)
  tab = open_game()
  throw_each(tab, "17: 15 18 21 24 27; 30: 14 17")
  ledger = text_of(tab, "#ledger dd")
  expect not has_stake(tab, 66, 17)
  choose(tab, "The Long Tail")
  expect not is_asking(tab) and text_of(tab, "#ledger dd") == ledger
  expect calendar_of(tab) == "Day 8 | 13 mudballs left | 99 of 240 sq ft"
  expect text_of(tab, "#standing li") == "Stake: 65 grains under water" and is_explaining(tab)
  wait(250ms)
  expect has_stake(tab, 66, 17)

  throw_each(tab, "30: 20 23 26; 43: 14 17 20 23 26; 56: 13 16 19 22 25")
  expect_verdict(tab, "The wish is granted!", 472)
  expect marked(tab) == "The Long Tail"
  tab.click("Play again")
  expect chosen_wish(tab) == "The Long Tail" and text_of(tab, "#left") == "20 mudballs left"
}

test "a wish that's taken on the last morning is the only one that's judged, or in the time-lapse" {
  set_time_limit(10m)
  tab = open_game()
  resume(tab, :stem_to_stern, granting(:long_tail), days: 19)
  expect calendar_of(tab) == "Day 20 | 1 mudball left | 475 of 240 sq ft"
  expect text_of(tab, "#standing li")
    == "Upstream stake: 25 grains under water | Downstream stake: 4 grains under water"
  wait(250ms)
  expect has_stake(tab, 8, 23) and has_stake(tab, 68, 19)
  choose(tab, "The Long Tail")
  expect text_of(tab, "#standing li") == "Stake: on the island"

  throw_each(tab, "56: 25")
  expect_verdict(tab, "The wish is granted!", 472)
  expect marked(tab) == "The Long Tail"
  for frame in 0..=98 {
    tab.type("Time-lapse", "{frame}")
    wait(250ms)
    expect has_stake(tab, 66, 17) and not has_stake(tab, 8, 23) and not has_stake(tab, 68, 19)
  }
}

test "a season that has changed its wish twice comes back with the last" {
  set_time_limit(5m)
  tab = open_game()
  choose(tab, "The Long Tail")
  throw_each(tab, "16: 18 21 24 27; 27: 18 21 24 27; 38: 17 20")
  tab.click("Free play")
  tab.click("Stem to Stern")
  tab.reload()
  expect becomes_true(6s, () => text_of(tab, "#day") == "Day 11")
  expect chosen_wish(tab) == "Stem to Stern" and text_of(tab, "#area") == "219 of 240 sq ft"
  expect text_of(tab, "#standing li")
    == "Upstream stake: 9 grains under water | Downstream stake: 63 grains under water"

  throw_each(tab, "38: 23 26; 49: 16 19 22 25; 60: 16 19 22 25")
  expect_verdict(tab, "The wish is granted!", 451)
  expect marked(tab) == "Stem to Stern"
}

test "a season that turns to free play during the flood gets free play's verdict" {
  set_time_limit(5m)
  tab = open_game()
  resume(tab, :front_door, door_silted_up, days: 19)
  throw_each(tab, "58: 22")
  tab.click("Free play")
  expect not is_asking(tab) and text_of(tab, "#day") == "The flood"
  expect_verdict(tab, "The muskrat has a home!", 310)
  expect text_of(tab, ".verdict button") == "Play again | On to Mink Narrows" and marked(tab) == ""
}

test "after the verdict, a wish starts a new season, and the old one doesn't earn its mark" {
  set_time_limit(5m)
  tab = open_game()
  throw_each(tab, granting(:long_tail))
  expect_verdict(tab, "The muskrat has a home!", 472)
  tab.click("The Long Tail")
  expect chosen_wish(tab) == "The Long Tail" and marked(tab) == ""
  expect calendar_of(tab) == "Day 1 | 20 mudballs left | 0 of 240 sq ft"
  expect text_of(tab, "#pool small") == "Best: 472 sq ft"
}

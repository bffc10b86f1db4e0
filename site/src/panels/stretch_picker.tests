import test_tabs { css, wait }
import ../helpers { chosen_stretch, open_game, paint_at, text_of, throw }

with test_tabs

test "another stretch has its own banks and its own goal" {
  tab = open_game()
  expect paint_at(tab, 38, 10) == :water
  tab.click(css("#narrows"))
  wait(500ms)
  expect paint_at(tab, 38, 10) == :grass and text_of(tab, "#area") == "0 of 300 sq ft"
  expect chosen_stretch(tab) == "Mink Narrows"
}

test "a season that has begun is only given up after asking" {
  tab = open_game()
  throw(tab, 30, 22)
  wait(1s)
  tab.click(css("#bend"))
  tab.click("Keep playing")
  expect text_of(tab, "#left") == "19 mudballs left"
  tab.click(css("#bend"))
  tab.click("Give it up")
  expect text_of(tab, "#left") == "20 mudballs left" and text_of(tab, "#area") == "0 of 280 sq ft"
}

test "a mudball that's in the air doesn't land in the next season" {
  tab = open_game()
  expect tab.is_disabled("Start over")
  throw(tab, 30, 22)
  tab.click("Start over")
  tab.click("Give it up")
  wait(2s)
  expect text_of(tab, "#left") == "20 mudballs left" and paint_at(tab, 30, 22) == :water
}

test "a stretch shows its best island, with a lodge if that was large enough" {
  tab = open_game()
  tab.store(:local, "mudballs.records", `{"best_areas": {"pool": 240, "bend": 279}}`)
  tab.reload()
  expect text_of(tab, ".stretches small")
    == "Best: 240 sq ft | Best: 279 sq ft | Pinched and fierce"
  expect tab.count(css("#pool svg")) == 1 and tab.count(css("#bend svg")) == 0
}

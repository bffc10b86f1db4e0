import test_tabs { css, wait }
import ../helpers { chosen_stretch, open_game, paint_at, text_of }

with test_tabs

test "another stretch has its own banks and its own goal" {
  tab = open_game()
  expect paint_at(tab, 38, 10) == :water
  tab.click(css("#narrows"))
  wait(500ms)
  expect paint_at(tab, 38, 10) == :grass and text_of(tab, "#area") == "0 of 300 sq ft"
  expect chosen_stretch(tab) == "Mink Narrows"
}

test "a stretch shows its best island, with a lodge if that was large enough" {
  tab = open_game()
  tab.store(:local, "mudballs.records", `{"best_areas": {"pool": 240, "bend": 279}}`)
  tab.reload()
  expect text_of(tab, ".stretches small")
    == "Best: 240 sq ft | Best: 279 sq ft | Pinched and fierce"
  expect tab.count(css("#pool svg")) == 1 and tab.count(css("#bend svg")) == 0
}

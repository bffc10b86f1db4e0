import test_tabs { css }
import ./helpers { marked, open_game, resume, text_of }
import ./rules/plans { granting, stern_one_grain_under, tail_cut_off }

with test_tabs

test "only a granted wish is marked, and the mark outlasts a later failure and a reload" {
  set_time_limit(5m)
  tab = open_game()
  tab.store(:local, "mudballs.records", `{"best_areas": {"pool": 250, "bend": 279}}`)
  resume(tab, :stem_to_stern, stern_one_grain_under)
  expect marked(tab) == ""
  resume(tab, :long_tail, granting(:long_tail))
  expect marked(tab) == "The Long Tail"
  resume(tab, :long_tail, tail_cut_off)
  expect tab.count(css("#reasons")) == 1 and marked(tab) == "The Long Tail"
  tab.click("Free play")
  tab.reload()
  expect marked(tab) == "The Long Tail"
  expect text_of(tab, ".stretches small")
    == "Best: 472 sq ft | Best: 279 sq ft | Pinched and fierce"
}

test "two tabs that each grant a wish keep both marks" {
  set_time_limit(5m)
  (first, second) = (open_game(), open_game())
  resume(first, :long_tail, granting(:long_tail))
  resume(second, :stem_to_stern, granting(:stem_to_stern))
  for tab in [first, second] { expect marked(tab) == "The Long Tail | Stem to Stern" }
}

test "a stretch shows its best island, with a lodge if that was large enough" {
  tab = open_game()
  tab.store(:local, "mudballs.records", `{"best_areas": {"pool": 240, "bend": 279}}`)
  tab.reload()
  expect text_of(tab, ".stretches small")
    == "Best: 240 sq ft | Best: 279 sq ft | Pinched and fierce"
  expect tab.count(css("#pool svg")) == 1 and tab.count(css("#bend svg")) == 0
}

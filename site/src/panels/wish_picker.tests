import test_tabs { BrowserTab, css, wait }
import ../helpers { open_game, resume, text_of, throw }
import ../rules/plans { granting, stern_one_grain_under, tail_cut_off }

with test_tabs

fn chosen(tab: BrowserTab) -> Text { text_of(tab, ".wishes [aria-pressed=true]") }

test "each stretch starts in free play, and offers its own two wishes" {
  tab = open_game()
  expect text_of(tab, ".wishes button") == "Free play | The Long Tail | Stem to Stern"
  expect chosen(tab) == "Free play"
  tab.click("Stem to Stern")
  expect chosen(tab) == "Stem to Stern"
  expect text_of(tab, "#goal") == "Reach both stakes with one island."
  expect text_of(tab, "#advice").starts_with("I wish for one long island")
  tab.click(css("#pool"))
  expect chosen(tab) == "Stem to Stern"

  tab.click(css("#bend"))
  expect text_of(tab, ".wishes button") == "Free play | Against the Stream | The Front Door"
  expect chosen(tab) == "Free play"
  tab.press_in("The Front Door", "enter")
  expect text_of(tab, "#goal") == "Reach the stake, and keep the buoy afloat."
  tab.click(css("#narrows"))
  expect text_of(tab, ".wishes button") == "Free play | Below the Neck | In the Neck"
  expect chosen(tab) == "Free play"
}

test "a season is only given up for another wish after asking, and starting over keeps the wish" {
  tab = open_game()
  tab.click("The Long Tail")
  throw(tab, 30, 22)
  wait(1s)
  tab.click("The Long Tail")
  tab.click("Stem to Stern")
  tab.click("Keep playing")
  expect chosen(tab) == "The Long Tail" and text_of(tab, "#left") == "19 mudballs left"

  tab.click("Start over")
  tab.click("Give it up")
  expect chosen(tab) == "The Long Tail" and text_of(tab, "#left") == "20 mudballs left"
  throw(tab, 30, 22)
  tab.click("Free play")
  tab.click("Give it up")
  expect chosen(tab) == "Free play" and text_of(tab, "#left") == "20 mudballs left"
  throw(tab, 66, 17)
  expect text_of(tab, "#left") == "19 mudballs left"
}

fn marked(tab: BrowserTab) -> Text { text_of(tab, ".wishes button:has([aria-label=Granted])") }

test "only a granted wish is marked, and the mark outlasts a later failure and a reload" {
  set_time_limit(5m)
  tab = open_game()
  tab.store(:local, "mudballs.records", `{"best_areas": {"pool": 250, "bend": 279}}`)
  resume(tab, :stem_to_stern, stern_one_grain_under)
  expect marked(tab) == ""
  resume(tab, :long_tail, granting(:long_tail))
  expect marked(tab) == "The Long Tail"
  resume(tab, :long_tail, tail_cut_off)
  expect tab.count(css("#reasons")) == 1 and marked(tab) == "The Long Tail"
  tab.click("Free play")
  tab.reload()
  expect marked(tab) == "The Long Tail"
  expect text_of(tab, ".reaches small") == "Best: 472 sq ft | Best: 279 sq ft | Pinched and fierce"
}

test "two tabs that each grant a wish keep both marks" {
  set_time_limit(5m)
  (first, second) = (open_game(), open_game())
  resume(first, :long_tail, granting(:long_tail), days: 19)
  resume(second, :stem_to_stern, granting(:stem_to_stern), days: 19)
  for tab in [first, second] { tab.click("Fast-forward") }
  throw(first, 56, 25)
  throw(second, 60, 25)
  wait(6s)
  for tab in [first, second] { expect marked(tab) == "The Long Tail | Stem to Stern" }
}

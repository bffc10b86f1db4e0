import test_tabs { BrowserTab, wait }
import ../helpers { calendar_of, choose, is_asking, open_game, text_of, throw }

with test_tabs

const switches: List<Text> = ["Fast-forward", "Show the current"]

fn switched_on(tab: BrowserTab) -> List<Text> {
  switches.filter(button => tab.attribute(button, "aria-pressed") == "true")
}

test "the switches outlast a season but not a reload, and Escape keeps the season" {
  set_time_limit(2m)
  tab = open_game()
  for button in switches { choose(tab, button) }
  throw(tab, 30, 22)
  wait(2s)
  tab.click("Start over")
  expect is_asking(tab)
  tab.press("escape")
  expect not is_asking(tab)
  expect calendar_of(tab) == "Day 2 | 19 mudballs left | 6 of 240 sq ft"

  tab.click("Start over")
  tab.click("Give it up")
  expect text_of(tab, "#day") == "Day 1" and switched_on(tab) == switches
  tab.reload()
  expect switched_on(tab).is_empty()
}

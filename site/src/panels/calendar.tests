import test_tabs { css, wait }
import ../helpers { open_game, text_of, throw }

test "the calendar counts off the days and the mudballs, and forecasts the rain" with test_tabs {
  tab = open_game()
  expect text_of(tab, "#day") == "Day 1" and tab.count(css(".ball:not(.thrown)")) == 20
  expect tab.count(css(".rain")) == 4
  for day in [4, 9, 13, 17] { expect tab.count(css("li:nth-child({day}) .rain")) == 1 }
  throw(tab, 30, 22)
  wait(4s)
  expect text_of(tab, "#day") == "Day 2" and tab.count(css(".ball:not(.thrown)")) == 19
  expect tab.attribute(css(".today"), "data-tip") == "Day 2: fair"
}

import test_tabs { css, wait }
import ./helpers { open_game, paint_at, text_of, throw }

with test_tabs

test "a season that's under way outlasts a reload" {
  tab = open_game()
  tab.click(css("#bend"))
  throw(tab, 30, 22)
  wait(4s)
  ledger = text_of(tab, "#ledger dd")
  tab.reload()
  wait(500ms)
  expect text_of(tab, "#left") == "19 mudballs left" and text_of(tab, "#day") == "Day 2"
  expect text_of(tab, "#ledger dd") == ledger and paint_at(tab, 30, 22) == :mud
}

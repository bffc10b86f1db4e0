import test_tabs { css, wait }
import ../helpers { chosen_stretch, open_game, paint_at, text_of }

with test_tabs

test "another stretch has its own banks and its own goal" {
  tab = open_game()
  expect paint_at(tab, 38, 10) == :water
  tab.click(css("#narrows"))
  wait(500ms)
  expect paint_at(tab, 38, 10) == :grass and text_of(tab, "#area") == "0 of 300 sq ft"
  expect chosen_stretch(tab) == "Mink Narrows"
}

import test_tabs { css, open_tab, wait }

test "the creek is drawn between grassy banks" with test_tabs {
  tab = open_tab("/")
  wait(100ms)
  height = tab.bounding_box(css("#ground")).height
  bank = tab.color_at(css("#ground"), 300.0, 5.0)
  water = tab.color_at(css("#ground"), 300.0, height / 2.0)
  expect bank.g > bank.r > bank.b and water.b > water.r + 40
}

import test_tabs { BrowserTab, css, wait }
import ./helpers { aim, color_of, open_game, paint_of, pixel_of, text_of, throw }

with test_tabs

// Looks across the shore below a lump for the outline's white, or the orange of its dashes.
fn is_outlined(tab: BrowserTab, column: Int, row: Int) -> Bool {
  (x, y) = pixel_of(tab, column, row)
  for down in 0..50 {
    color = tab.color_at(css("#ground"), x, y + F64(down))
    if color.b > 245 or color.r > color.b + 140 { return true }
  }

  false
}

test "only the largest island is outlined" {
  set_time_limit(2m)
  tab = open_game()
  tab.click("Fast-forward")
  for (column, row) in [(15, 17), (55, 25), (55, 25)] {
    throw(tab, column, row)
    wait(2500ms)
  }

  expect is_outlined(tab, 55, 25) and not is_outlined(tab, 15, 17)
}

test "the current's colors agree with the words under the sight" {
  tab = open_game()
  throw(tab, 25, 22)
  wait(4s)
  plain = color_of(tab, 5, 22)
  tab.click("Show the current")
  wait(500ms)

  aim(tab, 30, 22)
  behind = color_of(tab, 30, 22)
  expect text_of(tab, "#spot").starts_with("Slow water") and behind.r > 160 and behind.g > 180
  aim(tab, 25, 18)
  beside = color_of(tab, 25, 18)
  expect text_of(tab, "#spot").starts_with("Fast water") and beside.r > beside.g
  aim(tab, 5, 22)
  expect text_of(tab, "#spot").starts_with("Steady water") and color_of(tab, 5, 22) == plain
}

test "the muskrat runs along the bank to follow the sight" {
  tab = open_game()
  expect paint_of(color_of(tab, 16, 40, canvas: "#surface")) == :mud
  aim(tab, 60, 22)
  wait(2s)
  expect color_of(tab, 16, 40, canvas: "#surface").a == 0
  expect paint_of(color_of(tab, 40, 40, canvas: "#surface")) == :mud
}

test "the fourth day's rain darkens the sky and muddies the water" {
  set_time_limit(2m)
  tab = open_game()
  clear = color_of(tab, 3, 22)
  for _ in 1..=3 {
    throw(tab, 50, 22)
    wait(2s)
    expect color_of(tab, 70, 2, canvas: "#surface").a == 0
    wait(2s)
  }

  throw(tab, 50, 22)
  wait(2500ms)
  expect color_of(tab, 70, 2, canvas: "#surface").a > 20 and color_of(tab, 3, 22).r > clear.r
}

import test_tabs { BrowserTab, TestColor, css, wait }
import ./helpers { aim, choose, color_of, open_game, paint_of, pixel_of, resume, text_of, throw }
import ./rules/grid { Cell, cell_at, column_of, row_of }
import ./rules/plans { door_silted_up, granting, played, tail_cut_off }
import ./rules/wishes { Wish }

with test_tabs

// Looks across the shore below a lump for the outline's white, or the orange of its dashes.
fn is_outlined(tab: BrowserTab, column: Int, row: Int) -> Bool {
  (x, y) = pixel_of(tab, column, row)
  for down in 0..50 {
    color = tab.color_at(css("#ground"), x, y + F64(down))
    if color.b > 245 or color.r > color.b + 140 { return true }
  }

  false
}

test "only the largest island is outlined" {
  set_time_limit(2m)
  tab = open_game()
  choose(tab, "Fast-forward")
  for (column, row) in [(15, 17), (55, 25), (55, 25)] {
    throw(tab, column, row)
    wait(2500ms)
  }

  expect is_outlined(tab, 55, 25) and not is_outlined(tab, 15, 17)
}

test "the current's colors agree with the words under the sight" {
  tab = open_game()
  throw(tab, 25, 22)
  wait(4s)
  plain = color_of(tab, 5, 22)
  tab.click("Show the current")
  wait(500ms)

  aim(tab, 30, 22)
  behind = color_of(tab, 30, 22)
  expect text_of(tab, "#spot").starts_with("Slow water") and behind.r > 160 and behind.g > 180
  aim(tab, 25, 18)
  beside = color_of(tab, 25, 18)
  expect text_of(tab, "#spot").starts_with("Fast water") and beside.r > beside.g
  aim(tab, 5, 22)
  expect text_of(tab, "#spot").starts_with("Steady water") and color_of(tab, 5, 22) == plain
}

test "the muskrat runs along the bank to follow the sight" {
  tab = open_game()
  expect paint_of(color_of(tab, 16, 40, canvas: "#surface")) == :mud
  aim(tab, 60, 22)
  wait(2s)
  expect color_of(tab, 16, 40, canvas: "#surface").a == 0
  expect paint_of(color_of(tab, 40, 40, canvas: "#surface")) == :mud
}

test "the fourth day's rain darkens the sky and muddies the water" {
  set_time_limit(2m)
  tab = open_game()
  clear = color_of(tab, 3, 22)
  for _ in 1..=3 {
    throw(tab, 50, 22)
    wait(2s)
    expect color_of(tab, 70, 2, canvas: "#surface").a == 0
    wait(2s)
  }

  throw(tab, 50, 22)
  wait(2500ms)
  expect color_of(tab, 70, 2, canvas: "#surface").a > 20 and color_of(tab, 3, 22).r > clear.r
}

// The color this many cells to the right of a cell's middle and above it, on the screen.
fn color_near(tab: BrowserTab, cell: Cell, right: F64, up: F64) -> TestColor {
  box = tab.bounding_box(css("#surface"))
  scale = max(box.width, box.height) / 80.0
  (x, y) = pixel_of(tab, column_of(cell), row_of(cell))
  tab.color_at(css("#surface"), x + right * scale, y - up * scale)
}

// A buoy rocks, so its pennant's white tick can pass over any one point of the green cloth.
fn has_pennant(tab: BrowserTab, cell: Cell) -> Bool {
  [(0.7, 4.1), (1.9, 3.6), (2.3, 3.6)].any(
    ((right, up)) => is_green(color_near(tab, cell, right, up))
  )
}

fn is_green(color: TestColor) -> Bool { color.a == 255 and color.g > max(color.r, color.b) + 50 }

fn is_wood(color: TestColor) -> Bool { color.a == 255 and color.r > color.g > color.b }
fn is_red(color: TestColor) -> Bool { color.a == 255 and color.r > color.g + 100 }

test "a stake stands in its rope and a buoy has none, on a phone too, and free play has neither" {
  set_time_limit(2m)
  (stake, buoy) = (cell_at(64, 17), cell_at(44, 20))
  tab = open_game()
  if each(false, true) { tab.resize(390, 800) }
  tab.click(css("#bend"))
  for is_wish in [true, false] {
    tab.click(if is_wish { "The Front Door" } else { "Free play" })
    wait(500ms)
    expect is_wood(color_near(tab, stake, 0.1, 1.0)) == is_wish and not has_pennant(tab, stake)
    expect is_red(color_near(tab, buoy, 0.0, 0.2)) == is_wish and has_pennant(tab, buoy) == is_wish
    for (right, up) in [(-5.5, -5.5), (-5.5, 5.5), (5.5, -5.5), (5.5, 5.5)] {
      expect is_wood(color_near(tab, stake, right, up)) == is_wish
      expect not is_wood(color_near(tab, buoy, right, up))
    }
  }
}

// Frame 91 is the flood's crest, when both are under its water.
test "the time-lapse shows the stake and buoy as they stood, judged at the morning's level" {
  set_time_limit(5m)
  (stake, buoy) = (cell_at(64, 17), cell_at(44, 20))
  snapshots = played(:bend, door_silted_up, wish: :front_door).snapshots
  expect snapshots[91].island.has(stake) and snapshots[91].bed[stake] < snapshots[91].level
  expect 120 <= snapshots[91].bed[buoy] < snapshots[91].level

  tab = open_game()
  resume(tab, :front_door, door_silted_up)
  for frame in [0, 20, 50, 70, 84, 91, 98] {
    tab.type("Time-lapse", "{frame}")
    wait(500ms)
    is_afloat = snapshots[frame].bed[buoy] < 120
    expect has_pennant(tab, stake) == snapshots[frame].island.has(stake)
    expect has_pennant(tab, buoy) == is_afloat

    // When it's aground, its tip lies to the right.
    expect is_red(color_near(tab, buoy, 1.7, 0.38)) == not is_afloat
  }
}

test "a stake loses its pennant when the flood cuts it off from the island" {
  set_time_limit(5m)
  tab = open_game()
  resume(tab, :long_tail, tail_cut_off, days: 19)
  wait(500ms)
  expect has_pennant(tab, cell_at(66, 17))
  throw(tab, 20, 23)
  wait(13s)
  tab.type("Time-lapse", "98")
  wait(500ms)
  expect not has_pennant(tab, cell_at(66, 17))
}

// Looks over the far bank, where nothing else is painted on this canvas.
fn has_petals(tab: BrowserTab) -> Bool {
  for column in 0..80 {
    for row in 0..3 {
      if color_of(tab, column, row, canvas: "#surface").a == 255 { return true }
    }
  }

  false
}

test "petals fall when a wish is granted, and not for a lodge alone or in the next season" {
  set_time_limit(5m)
  tab = open_game()
  for plan in [door_silted_up, granting(:front_door)] {
    resume(tab, :front_door, plan)
    tab.type("Time-lapse", "98")
    wait(500ms)
    expect has_petals(tab) == (plan != door_silted_up)
  }

  tab.click("Play again")
  wait(500ms)
  expect not has_petals(tab)
}

test "on a small phone, the legend hides no stake" {
  set_time_limit(2m)
  tab = open_game()
  tab.resize(320, 568)
  tab.click("Show the current")
  for wish in Wish.all {
    tab.click(css("#{wish.stretch.name}"))
    tab.click(wish.title)
    (creek, legend) = (tab.bounding_box(css("#surface")), tab.bounding_box(css(".legend")))
    for stake in wish.stakes {
      y = creek.y + pixel_of(tab, column_of(stake), row_of(stake)).1
      expect y < legend.y or y > legend.y + legend.height
    }
  }
}

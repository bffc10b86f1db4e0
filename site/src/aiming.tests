import test_tabs { BrowserTab, css, wait }
import ./helpers {
  aim, calendar_of, choose, open_game, paint_at, pixel_of, tab_to_the_creek, text_of, throw,
}
import ./rules/plans { played }

with test_tabs

test "a mudball lands where it's aimed" {
  tab = open_game()
  expect paint_at(tab, 30, 18) == :water and paint_at(tab, 30, 40) == :grass
  throw(tab, 30, 18)
  wait(1500ms)
  expect paint_at(tab, 30, 18) == :mud and paint_at(tab, 30, 25) == :water
  expect text_of(tab, "#left") == "19 mudballs left"
}

test "a throw is taken at the very top of the creek, and at the very bottom" {
  column = each(0, 79)
  tab = open_game()
  throw(tab, column, 22)
  wait(1500ms)
  expect paint_at(tab, column, 22) == :mud and text_of(tab, "#left") == "19 mudballs left"
}

test "clicks are ignored while a mudball flies and while the day runs" {
  tab = open_game()
  throw(tab, 30, 18)
  throw(tab, 50, 25)
  wait(1500ms)
  throw(tab, 50, 25)
  wait(3s)
  expect text_of(tab, "#left") == "19 mudballs left" and paint_at(tab, 50, 25) == :water
  throw(tab, 50, 25)
  expect text_of(tab, "#left") == "18 mudballs left"
}

test "nothing is spent on the grass, a right click, a drag off the creek or an interrupted touch" {
  tab = open_game()
  throw(tab, 30, 1)
  aim(tab, 30, 22)
  tab.right_click(css("#surface"))
  tab.pointer_down()
  aim(tab, 30, -2)
  tab.pointer_up()
  tab.finger_down(css("#surface"), 300.0, 250.0)
  tab.cancel_touch()
  wait(1s)
  expect text_of(tab, "#left") == "20 mudballs left"
}

test "the keys aim and throw, and a held key throws once" {
  tab = open_game()
  tab.press_in(css("#surface"), "enter")
  expect text_of(tab, "#left") == "20 mudballs left"
  for key in ["shift+right", "shift+right", "left", "shift+up", "down"] { tab.press(key) }
  tab.key_down("enter")
  wait(1500ms)
  expect paint_at(tab, 29, 18) == :mud
  wait(3s)
  tab.key_repeat("enter")
  expect text_of(tab, "#left") == "19 mudballs left"
}

// The ledger would differ if the mudball had landed a cell away.
fn expect_first_throw_at(tab: BrowserTab, column: Int, row: Int, area: Int) {
  silt = played(:pool, "{column}: {row}").creek.silt
  wait(4s)
  expect calendar_of(tab) == "Day 2 | 19 mudballs left | {area} of 240 sq ft"
  expect tab.texts(css("#ledger dd"))[4] == silt.bed.sum().with_commas()
  expect paint_at(tab, column, row) == :mud
}

test "Space throws as Enter does, and neither does with Ctrl" {
  tab = open_game()
  tab_to_the_creek(tab)
  for key in ["space", "ctrl+enter", "ctrl+space"] { tab.press(key) }
  expect text_of(tab, "#left") == "20 mudballs left"
  tab.press("space")
  expect_first_throw_at(tab, 20, 22, 4)
}

test "on a phone the arrows move the sight as the creek is shown, running downward" {
  tab = open_game()
  tab.resize(390, 800)
  wait(500ms)
  tab_to_the_creek(tab)
  for key in ["enter", "shift+down", "shift+down", "left", "enter"] { tab.press(key) }
  expect_first_throw_at(tab, 30, 21, 6)
}

test "on a phone the creek runs downward, and a finger slides to aim" {
  tab = open_game()
  tab.resize(390, 800)
  box = tab.bounding_box(css("#surface"))
  expect box.height > box.width and not tab.overflows_horizontally(css("html"))
  (x, y) = pixel_of(tab, 20, 18)
  tab.finger_down(css("#surface"), x + 40.0, y + 60.0)
  tab.finger_move(css("#surface"), x, y)
  tab.finger_up()
  wait(1500ms)
  expect paint_at(tab, 20, 18) == :mud
}

const roped_off = "Roped off. Only the creek may build this near a stake."

test "aiming inside a rope says why not, and a throw there costs nothing" {
  tab = open_game()
  choose(tab, "The Long Tail")
  for (column, row) in [(60, 17), (72, 22), (66, 23)] {
    aim(tab, column, row)
    expect text_of(tab, "#spot").contains(" deep. ") and tab.count(css(".rope-warning")) == 0
  }

  for (column, row) in [(66, 17), (61, 12), (71, 22)] {
    aim(tab, column, row)
    expect text_of(tab, "#spot") == roped_off and text_of(tab, ".rope-warning") == roped_off
    throw(tab, column, row)
    expect text_of(tab, "#left") == "20 mudballs left"
  }

  throw(tab, 60, 17)
  expect text_of(tab, "#left") == "19 mudballs left" and tab.count(css(".rope-warning")) == 0
}

test "the keys are stopped by a rope too" {
  tab = open_game()
  tab.click("Stem to Stern")
  tab.focus(css("#surface"))
  for key in ["shift+left", "left", "left", "enter"] { tab.press(key) }
  expect text_of(tab, ".rope-warning") == roped_off and text_of(tab, "#left") == "20 mudballs left"
  for key in ["right", "enter"] { tab.press(key) }
  expect text_of(tab, "#left") == "19 mudballs left"
}

test "a finger inside a rope is told why not on the creek itself, and has time to read it" {
  tab = open_game()
  tab.resize(390, 800)
  choose(tab, "The Long Tail")
  (x, y) = pixel_of(tab, 66, 17)
  tab.finger_down(css("#surface"), x, y)
  expect tab.bounding_box(css(".rope-warning")).overlaps(tab.bounding_box(css("#surface")))
  tab.finger_up()
  wait(2s)
  expect text_of(tab, ".rope-warning") == roped_off and text_of(tab, "#left") == "20 mudballs left"
  wait(1s)
  expect tab.count(css(".rope-warning")) == 0
}

test "a rope's warning doesn't linger into free play" {
  tab = open_game()
  choose(tab, "The Long Tail")
  throw(tab, 66, 17)
  expect tab.count(css(".rope-warning")) == 1
  tab.click("Free play")
  expect tab.count(css(".rope-warning")) == 0
}

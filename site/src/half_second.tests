import random
import test_tabs { BrowserTab, becomes_true, css, wait }
import ./helpers {
  aim, calendar_of, choose, open_game, pixel_of, resume, return_to, save_unheard, tab_to_the_creek,
  text_of, throw,
}
import ./rules/plans { granting }

with test_tabs

// Clicks a button that lies over the creek, and clicks again without moving.
fn double_click(tab: BrowserTab, button: Str, gap: Duration) {
  expect tab.bounding_box(button).overlaps(tab.bounding_box(css("#surface")))
  tab.click(button)
  wait(gap)
  tab.pointer_down()
  tab.pointer_up()
  wait(1s)
}

test "a double click on either answer throws nothing, and a click a second later counts" {
  set_time_limit(2m)
  gap = each(80ms, 200ms)
  tab = open_game()
  choose(tab, "Stem to Stern")
  throw(tab, 30, 22)
  wait(4s)
  tab.click(css("#bend"))
  double_click(tab, "Keep playing", gap)
  expect text_of(tab, "#day, #left") == "Day 2 | 19 mudballs left"
  tab.click(css("#bend"))
  double_click(tab, "Give it up", gap)
  expect calendar_of(tab) == "Day 1 | 20 mudballs left | 0 of 280 sq ft"
  throw(tab, 30, 22)
  expect text_of(tab, "#left") == "19 mudballs left"
}

fn press_on_water(tab: BrowserTab, by_finger: Bool, edit rng: random.Rng, held_for: Duration = 0s) {
  (x, y) = pixel_of(tab, 16 + rng.below(18), 20 + rng.below(5))
  if by_finger {
    tab.finger_down(css("#surface"), x, y)
  } else {
    tab.point_at(css("#surface"), x, y)
    tab.pointer_down()
  }

  wait(held_for)
  if by_finger { tab.finger_up() } else { tab.pointer_up() }
}

// The second press is put on the water, wherever the button was, so that no layout can hide a slip.
test "the second half of a double click or tap throws nothing, whichever button had the first" {
  set_time_limit(10m)
  by_finger = each(false, true)
  var rng = random.new(if by_finger { 1 } else { 0 })
  tab = open_game()
  resume(tab, :long_tail, granting(:long_tail))
  rounds: List<List<Text>> = [
    [if by_finger { "Next wish: Stem to Stern" } else { "Play again" }],
    ["Fast-forward"],
    ["Show the current"],
    ["Sound"],
    ["Free play"],
    ["Start over", "Keep playing"],
    ["Start over", "Give it up"],
    [css("#narrows"), "Give it up"],
    ["In the Neck"],
  ]

  for buttons in rounds {
    for button in buttons {
      wait(1s)
      if by_finger { tab.tap(button) } else { tab.click(button) }
    }

    left = text_of(tab, "#left")
    wait(Duration.from_ms(rng.below(400)))
    press_on_water(tab, by_finger, edit rng, held_for: 1s * rng.below(2))
    expect text_of(tab, "#left") == left
    wait(600ms)
    press_on_water(tab, by_finger, edit rng)
    expect text_of(tab, "#left") != left
    expect becomes_true(5s, () => tab.count(css("#surface.ready")) == 1)
  }
}

test "a key throws within half a second of a click on a button" {
  tab = open_game()
  tab_to_the_creek(tab)
  tab.press("enter")
  tab.click("Show the current")
  wait(100ms)
  tab.press_in(css("#surface"), "enter")
  expect text_of(tab, "#left") == "19 mudballs left"
}

test "a throw that was aimed at the old picture costs nothing, even if the new one is there first" {
  set_time_limit(2m)
  tab = open_game()
  tab.set_frame_rate(20)
  aim(tab, 30, 22)
  save_unheard(tab, "17: 15")
  match each("key", "held press", "click that brings the window forward") {
    "key" => tab.press_in(css("#surface"), "enter")
    "held press" => {
      tab.pointer_down()
      return_to(tab)
      wait(1s)
      tab.pointer_up()
    }
    else => {
      return_to(tab)
      expect becomes_true(300ms, () => tab.count(css("#surface.ready")) == 1)
      throw(tab, 30, 22)
    }
  }

  wait(1s)
  expect text_of(tab, "#day, #left") == "Day 2 | 19 mudballs left"
  throw(tab, 30, 22)
  expect text_of(tab, "#left") == "18 mudballs left"
}

import random
import test_tabs { css, wait }
import ./helpers { expect_verdict, open_game, tab_to_the_creek, text_of, throw }

with test_tabs

test "the first screen says what to do, until it has been done" {
  tab = open_game()
  expect text_of(tab, ".invitation") == "Click or tap the water to lob a mudball"
  expect text_of(tab, "#advice").starts_with("Start far from both banks")
  throw(tab, 20, 22)
  expect tab.count(css(".invitation")) == 0
}

test "README.md's season by keys ends as it says" {
  set_time_limit(5m)
  tab = open_game()
  tab.click("Fast-forward")
  tab_to_the_creek(tab)
  tab.press("enter")
  for _ in 0..5 {
    for arrow in ["shift+down", "shift+right", "shift+up", "shift+right"] {
      tab.press("enter")
      wait(2s)
      tab.press(arrow)
    }
  }

  expect_verdict(tab, "The muskrat has a home!", 419)
}

test "until the first throw, an arrow on the creek points downstream, clear of the other words" {
  tab = open_game()
  for (width, height) in [(1280, 800), (667, 375), (390, 800), (320, 568)] {
    tab.resize(width, height)
    sign = tab.bounding_box(css(".flow-sign"))
    expect text_of(tab, ".flow-sign") == "The creek flows this way"
    expect sign.overlaps(tab.bounding_box(css("#surface")))
    expect not sign.overlaps(tab.bounding_box(css(".invitation")))

    // The arrow lies along the creek, which runs down a phone that's held upright.
    arrow = tab.bounding_box(css(".flow-sign path"))
    expect (arrow.height > arrow.width) == (height > width)
  }

  tab.resize(1280, 800)
  throw(tab, 20, 22)
  expect tab.count(css(".flow-sign")) == 0
}

test "the page fits narrow windows" {
  tab = open_game()
  for width in [320, 700, 920] {
    tab.resize(width, 700)
    expect not tab.overflows_horizontally(css("html"))
  }
}

test "pressing things at random breaks nothing" {
  set_time_limit(5m)
  open_game().run_random_steps(40)
}

test "on a phone that's held sideways, the whole creek fits on the screen" {
  tab = open_game()
  tab.resize(844, 390)
  expect tab.bounding_box(css("#surface")).height < 390.0
}

// A finger on the creek aims and throws, so it has to scroll by some other part of the page.
test "in a window of any shape, the creek keeps its own and leaves room to scroll by" {
  set_time_limit(5m)
  var rng = random.new(1)
  tab = open_game()
  for _ in 0..30 {
    (width, height) = (320 + rng.below(900), 280 + rng.below(600))
    tab.resize(width, height)
    creek = tab.bounding_box(css("#surface"))
    expect creek.height <= F64(height - 60) and not tab.overflows_horizontally(css("html"))
    (length, breadth) = (max(creek.width, creek.height), min(creek.width, creek.height))
    expect length >= 200.0 and (length / breadth).is_near(80.0 / 44.0, 0.01)
  }
}

import test_tabs { css, wait }
import ../helpers { choose, open_game, resume, text_of, throw }
import ../rules/grid { cell_at }
import ../rules/plans { below_neck_two_short, granting, played, tail_cut_off }

with test_tabs

test "a wish's stakes are listed from day 1, and free play has no list" {
  tab = open_game()
  expect tab.count(css("#standing")) == 0
  tab.click("The Long Tail")
  expect text_of(tab, "#standing li") == "Stake: 65 grains under water"
  tab.click("Free play")
  expect tab.count(css("#standing")) == 0
}

test "two stakes are named upstream and downstream, and the list follows the ground each morning" {
  tab = open_game()
  choose(tab, "Stem to Stern")
  for days in 0..=1 {
    if days == 1 { throw(tab, 14, 23) }
    wait(4s)
    bed = played(:pool, "14: 23", wish: :stem_to_stern, days: days).creek.silt.bed
    expect tab.texts(css("#standing li")) == [
      "Upstream stake: {120 - bed[cell_at(8, 23)]} grains under water",
      "Downstream stake: {120 - bed[cell_at(68, 19)]} grains under water",
    ]
  }
}

test "on the morning of day 20, the list says what's met and ticks it" {
  set_time_limit(5m)
  tab = open_game()
  resume(tab, :below_neck, granting(:below_neck), days: 19)
  expect text_of(tab, "#standing li:first-child") == "Stake: 29 grains under water"
  expect tab.count(css("#standing .met:first-child")) == 0
  resume(tab, :below_neck, below_neck_two_short, days: 19)
  expect text_of(tab, "#day") == "Day 20" and text_of(tab, "#area") == "307 of 300 sq ft"
  expect text_of(tab, "#standing .met") == "Stake: on the island | Buoy: afloat"
  resume(tab, :long_tail, tail_cut_off, days: 19)
  expect text_of(tab, "#standing li") == "Stake: on the island"
}

test "on a phone, the standing and the whole creek fit on the screen together" {
  tab = open_game()
  tab.click("Stem to Stern")
  for (width, height) in [(390, 800), (320, 568), (360, 640), (844, 390), (667, 375), (568, 320)] {
    tab.resize(width, height)
    (list, creek) = (tab.bounding_box(css("#standing")), tab.bounding_box(css("#surface")))
    expect list.y + list.height <= creek.y and creek.y + creek.height - list.y <= F64(height)
    expect not tab.overflows_horizontally(css("html"))
  }
}

test "in a window of any width, the standing keeps to the creek's side of the page" {
  tab = open_game()
  tab.click("Stem to Stern")
  for width in 320..=1280 by 60 {
    tab.resize(width, 700)
    list = tab.bounding_box(css("#standing"))
    for item in tab.bounding_boxes(css("#standing span")) {
      expect item.x + item.width <= list.x + list.width
    }
  }
}

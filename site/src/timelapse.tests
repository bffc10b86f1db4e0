import test_tabs { BrowserTab, becomes_true, css, wait }
import ./helpers {
  calendar_of, choose, expect_verdict, has_stake, marked, open_game, paint_at, resume, text_of,
  throw_each,
}
import ./rules/grid { cell_at }
import ./rules/plans { granting, in_pairs, one_heap, played }
import ./rules/season { Snapshot }

with test_tabs

test "the flood is followed by a time-lapse, which can be paused and wound" {
  set_time_limit(5m)
  tab = open_game()
  throw_each(tab, one_heap)
  expect text_of(tab, "#day") == "The flood" and tab.count(css("#moment")) == 0

  expect becomes_true(5s, () => tab.is_visible("Pause"))
  wait(1s)
  tab.click("Pause")
  paused_at = tab.value("Time-lapse")
  wait(1s)
  expect tab.value("Time-lapse") == paused_at and paused_at != "0"

  tab.type("Time-lapse", "0")
  wait(500ms)
  expect text_of(tab, "#moment") == "The start 0 sq ft" and paint_at(tab, 30, 22) == :water
  tab.type("Time-lapse", "84")
  wait(500ms)
  expect text_of(tab, "#moment").starts_with("Day 20 ")
  expect paint_at(tab, 30, 22) == :mud and paint_at(tab, 38, 22) == :sand

  tab.click("Play")
  wait(2s)
  expect text_of(tab, "#moment") == "The flood {text_of(tab, "#area strong")} sq ft"
  tab.click("Play")
  wait(200ms)
  expect text_of(tab, "#moment").starts_with("Day 1 ")
}

// Looks at cells all over the creek. Those on a shore are passed over, since its line is blurred.
fn expect_picture_of(tab: BrowserTab, snapshot: Snapshot) {
  for column in 6..79 by 12 {
    for row in 2..43 by 2 {
      cell = cell_at(column, row)
      around = [-81, -80, -79, -1, 0, 1, 79, 80, 81].map(step => snapshot.bed[cell + step])
      if around.all(ground => ground < snapshot.level) {
        expect paint_at(tab, column, row) == :water
      } else if around.all(ground => ground >= snapshot.level) {
        expect paint_at(tab, column, row) != :water
      }
    }
  }
}

test "a second season's time-lapse is its own, and plays each frame in order" {
  set_time_limit(10m)
  snapshots = played(:pool, in_pairs).snapshots
  var days: List<Text> = ["The start"]
  for day in 1..=20 {
    days.grow_by(if day is 4 | 9 | 13 | 17 { 5 } else { 4 }, "Day {day}")
  }

  days.grow_by(14, "The flood")

  tab = open_game()
  throw_each(tab, one_heap)
  wait(4s)
  choose(tab, "Play again")
  throw_each(tab, in_pairs)
  while tab.count(css("#moment")) == 0 { wait(50ms) }
  for frame, day in days {
    expect tab.value("Time-lapse") == "{frame}"
    expect text_of(tab, "#moment") == "{day} {snapshots[frame].island.size} sq ft"
    wait(90ms)
  }

  wait(1s)
  expect tab.value("Time-lapse") == "98" and tab.is_visible("Play")
  expect_picture_of(tab, snapshots[98])

  // Frame 91 is the flood's crest.
  for frame in [0, 40, 84, 91] {
    tab.type("Time-lapse", "{frame}")
    wait(500ms)
    expect_picture_of(tab, snapshots[frame])
  }
}

test "a wish that's taken on the last morning is the only one that's judged, or in the time-lapse" {
  set_time_limit(10m)
  tab = open_game()
  resume(tab, :stem_to_stern, granting(:long_tail), days: 19)
  expect calendar_of(tab) == "Day 20 | 1 mudball left | 475 of 240 sq ft"
  expect text_of(tab, "#standing li")
    == "Upstream stake: 25 grains under water | Downstream stake: 4 grains under water"
  wait(250ms)
  expect has_stake(tab, 8, 23) and has_stake(tab, 68, 19)
  choose(tab, "The Long Tail")
  expect text_of(tab, "#standing li") == "Stake: on the island"

  throw_each(tab, "56: 25")
  expect_verdict(tab, "The wish is granted!", 472)
  expect marked(tab) == "The Long Tail"
  for frame in 0..=98 {
    tab.type("Time-lapse", "{frame}")
    wait(250ms)
    expect has_stake(tab, 66, 17) and not has_stake(tab, 8, 23) and not has_stake(tab, 68, 19)
  }
}

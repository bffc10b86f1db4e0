import test_tabs { BrowserTab, becomes_true, css, wait }
import ./helpers { choose, open_game, paint_at, text_of, throw_each }
import ./rules/grid { cell_at }
import ./rules/plans { in_pairs, one_heap, played }
import ./rules/season { Snapshot }

test "the flood is followed by a time-lapse, which can be paused and wound" with test_tabs {
  set_time_limit(5m)
  tab = open_game()
  throw_each(tab, one_heap)
  expect text_of(tab, "#day") == "The flood" and tab.count(css("#moment")) == 0

  expect becomes_true(5s, () => tab.is_visible("Pause"))
  wait(1s)
  tab.click("Pause")
  paused_at = tab.value("Time-lapse")
  wait(1s)
  expect tab.value("Time-lapse") == paused_at and paused_at != "0"

  tab.type("Time-lapse", "0")
  wait(500ms)
  expect text_of(tab, "#moment") == "The start 0 sq ft" and paint_at(tab, 30, 22) == :water
  tab.type("Time-lapse", "84")
  wait(500ms)
  expect text_of(tab, "#moment").starts_with("Day 20 ")
  expect paint_at(tab, 30, 22) == :mud and paint_at(tab, 38, 22) == :sand

  tab.click("Play")
  wait(2s)
  expect text_of(tab, "#moment") == "The flood {text_of(tab, "#area strong")} sq ft"
  tab.click("Play")
  wait(200ms)
  expect text_of(tab, "#moment").starts_with("Day 1 ")
}

// Looks at cells all over the creek. Those on a shore are passed over, since its line is blurred.
fn expect_picture_of(tab: BrowserTab, snapshot: Snapshot) {
  for column in 6..79 by 12 {
    for row in 2..43 by 2 {
      cell = cell_at(column, row)
      around = [-81, -80, -79, -1, 0, 1, 79, 80, 81].map(step => snapshot.bed[cell + step])
      if around.all(ground => ground < snapshot.level) {
        expect paint_at(tab, column, row) == :water
      } else if around.all(ground => ground >= snapshot.level) {
        expect paint_at(tab, column, row) != :water
      }
    }
  }
}

test "a second season's time-lapse is its own, and plays each frame in order" with test_tabs {
  set_time_limit(10m)
  snapshots = played(:pool, in_pairs).snapshots
  var days: List<Text> = ["The start"]
  for day in 1..=20 {
    days.grow_by(if day is 4 | 9 | 13 | 17 { 5 } else { 4 }, "Day {day}")
  }

  days.grow_by(14, "The flood")

  tab = open_game()
  throw_each(tab, one_heap)
  wait(4s)
  choose(tab, "Play again")
  throw_each(tab, in_pairs)
  while tab.count(css("#moment")) == 0 { wait(50ms) }
  for frame, day in days {
    expect tab.value("Time-lapse") == "{frame}"
    expect text_of(tab, "#moment") == "{day} {snapshots[frame].island.size} sq ft"
    wait(90ms)
  }

  wait(1s)
  expect tab.value("Time-lapse") == "98" and tab.is_visible("Play")
  expect_picture_of(tab, snapshots[98])

  // Frame 91 is the flood's crest.
  for frame in [0, 40, 84, 91] {
    tab.type("Time-lapse", "{frame}")
    wait(500ms)
    expect_picture_of(tab, snapshots[frame])
  }
}

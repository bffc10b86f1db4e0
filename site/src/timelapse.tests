import test_tabs { becomes_true, css, wait }
import ./helpers { open_game, paint_at, play_to_flood, text_of }

test "the flood is followed by a time-lapse, which can be paused and wound" with test_tabs {
  set_time_limit(5m)
  tab = open_game()
  play_to_flood(tab, _ => (30, 22))
  expect text_of(tab, "#day") == "The flood" and tab.count(css("#moment")) == 0

  expect becomes_true(5s, () => tab.is_visible("Pause"))
  wait(1s)
  tab.click("Pause")
  paused_at = tab.value("Time-lapse")
  wait(1s)
  expect tab.value("Time-lapse") == paused_at and paused_at != "0"

  tab.type("Time-lapse", "0")
  wait(500ms)
  expect text_of(tab, "#moment") == "The start 0 sq ft" and paint_at(tab, 30, 22) == :water
  tab.type("Time-lapse", "84")
  wait(500ms)
  expect text_of(tab, "#moment").starts_with("Day 20 ")
  expect paint_at(tab, 30, 22) == :mud and paint_at(tab, 38, 22) == :sand

  tab.click("Play")
  wait(2s)
  expect text_of(tab, "#moment") == "The flood {text_of(tab, "#area strong")} sq ft"
  tab.click("Play")
  wait(200ms)
  expect text_of(tab, "#moment").starts_with("Day 1 ")
}

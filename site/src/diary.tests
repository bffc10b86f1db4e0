import test_tabs { BrowserTab, becomes_true, css, wait }
import ./helpers { open_game, text_of, throw_each }

with test_tabs

const day_8 = "Day 8 | 13 mudballs left | 99 of 240 sq ft"
const day_4 = "Day 4 | 17 mudballs left | 29 of 240 sq ft"

fn is_asking(tab: BrowserTab) -> Bool { tab.is_visible("Give up this season?") }

// Leaves a second for the player to see it, too.
fn expect_morning(tab: BrowserTab, calendar: Str) {
  expect becomes_true(6s, () => not tab.is_visible("Bringing back your season…"))
  wait(1s)
  expect text_of(tab, "#day, #left, #area") == calendar
}

fn play_in_another_tab(plan: Str) {
  other = open_game()
  wait(1s)
  throw_each(other, plan)
  other.close()
}

test "going back to an earlier visit shows the newer season, and plays on from it" {
  set_time_limit(5m)
  tab = open_game()
  throw_each(tab, "17: 15 18")
  tab.visit("/?from=another-site")
  wait(1s)
  throw_each(tab, "17: 21 24 27; 30: 14 17")
  tab.back()
  expect_morning(tab, day_8)
  tab.reload()
  expect_morning(tab, day_8)
  throw_each(tab, "30: 20")
  tab.close()
  expect_morning(open_game(), "Day 9 | 12 mudballs left | 121 of 240 sq ft")
}

test "a wish that's chosen in an untouched tab carries on the season that was played in another" {
  set_time_limit(5m)
  first = open_game()
  play_in_another_tab("17: 15 18 21 24 27; 30: 14 17")
  first.click("The Long Tail")
  expect not is_asking(first)
  for tab in [first, open_game()] {
    expect_morning(tab, day_8)
    expect text_of(tab, "#standing li") == "Stake: 65 grains under water"
  }
}

test "an untouched tab asks before it gives up the season that was played in another" {
  set_time_limit(5m)
  first = open_game()
  play_in_another_tab("17: 15 18 21 24 27; 30: 14 17")
  first.click(css("#bend"))
  expect is_asking(first)
  first.click("Keep playing")
  expect_morning(open_game(), day_8)
}

test "a question about a season that has since moved on is withdrawn" {
  set_time_limit(5m)
  first = open_game()
  throw_each(first, "17: 15 18")
  first.click("Start over")
  first.hide()
  play_in_another_tab("17: 21")
  first.show()
  expect not is_asking(first)
  expect_morning(first, day_4)
}

test "a page that can't save keeps its own season when the player returns to it" {
  set_time_limit(5m)
  tab = open_game()
  throw_each(tab, "17: 15 18")
  tab.set_storage_full(true)
  throw_each(tab, "17: 21")
  expect tab.has_text(css("body"), "couldn't be saved")
  tab.hide()
  wait(1s)
  tab.show()
  expect_morning(tab, day_4)
}

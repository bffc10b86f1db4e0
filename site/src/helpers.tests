// What the page tests share. rules/plans.tests has the plans of throws.
import json
import test_tabs { BrowserTab, TestColor, becomes_true, css, open_tab, wait }
import ./diary { Diary }
import ./rules/grid { column_of, row_of }
import ./rules/plans { throws_of }
import ./rules/wishes { Wish }

// Players' browsers hold this key, so it's spelled out here and not taken from the code.
const season_key = "mudballs.latest_season"

pub const catching_up = "Bringing back your season…"

// Frames are costly to paint without a GPU, so these tests take few.
pub fn open_game() -> BrowserTab {
  tab = open_tab("/")
  tab.set_frame_rate(4)
  wait(500ms)
  tab
}

// The player looks at another tab, and comes back.
pub fn return_to(tab: BrowserTab) {
  tab.hide()
  tab.show()
}

// Clicks a button, and waits until a press on the creek can't be the rest of a double click.
pub fn choose(tab: BrowserTab, button: Str) {
  tab.click(button)
  wait(500ms)
}

// Where the middle of a cell is on the creek, which runs down a phone that's held upright.
pub fn pixel_of(tab: BrowserTab, column: Int, row: Int) -> (F64, F64) {
  box = tab.bounding_box(css("#surface"))
  (along, across) = (F64(column) + 0.5, F64(row) + 0.5)
  if box.height > box.width {
    (across * box.width / 44.0, along * box.height / 80.0)
  } else {
    (along * box.width / 80.0, across * box.height / 44.0)
  }
}

pub fn aim(tab: BrowserTab, column: Int, row: Int) {
  (x, y) = pixel_of(tab, column, row)
  tab.point_at(css("#surface"), x, y)
}

pub fn throw(tab: BrowserTab, column: Int, row: Int) {
  aim(tab, column, row)
  tab.pointer_down()
  tab.pointer_up()
}

pub fn color_of(tab: BrowserTab, column: Int, row: Int, canvas: Str = "#ground") -> TestColor {
  (x, y) = pixel_of(tab, column, row)
  tab.color_at(css(canvas), x, y)
}

pub type Paint = water | grass | sand | mud

pub fn paint_at(tab: BrowserTab, column: Int, row: Int) -> Paint {
  paint_of(color_of(tab, column, row))
}

pub fn paint_of(color: TestColor) -> Paint {
  if color.r > color.g {
    return if color.r > 190 { :sand } else { :mud }
  }

  // A bush has as little red in it as water does, but is far greener.
  if color.b + 20 > color.r and color.b + 40 > color.g { :water } else { :grass }
}

// A stake's post rises over the cell above its own.
pub fn has_stake(tab: BrowserTab, column: Int, row: Int) -> Bool {
  color = color_of(tab, column, row - 1, canvas: "#surface")
  color.a == 255 and color.r > color.g > color.b
}

pub fn text_of(tab: BrowserTab, selector: Str) -> Text { tab.texts(css(selector)).join(" | ") }

pub fn calendar_of(tab: BrowserTab) -> Text { text_of(tab, "#day, #left, #area") }
pub fn chosen_wish(tab: BrowserTab) -> Text { text_of(tab, ".wishes [aria-pressed=true]") }

pub fn chosen_stretch(tab: BrowserTab) -> Text {
  text_of(tab, ".stretches [aria-pressed=true] strong")
}

pub fn is_asking(tab: BrowserTab) -> Bool { tab.is_visible("Give up this season?") }

// Returns on the morning after the last throw, or as the flood begins.
pub fn throw_each(tab: BrowserTab, plan: Str) {
  if tab.attribute("Fast-forward", "aria-pressed") == "false" { choose(tab, "Fast-forward") }
  for target in throws_of(plan) {
    throw(tab, column_of(target), row_of(target))
    wait(2s)
  }
}

pub fn stored_season(tab: BrowserTab) -> Text? { tab.stored(:local, season_key) }

// Saves as another page would. One that's frozen, or in the back/forward cache, doesn't hear of it.
pub fn store_season(tab: BrowserTab, saved: Str?, is_heard: Bool = true) {
  tab.store(:local, season_key, saved, is_heard: is_heard)
}

pub fn wait_until_back(tab: BrowserTab) {
  expect becomes_true(6s, () => not tab.is_visible(catching_up))
}

// Opens a season as if it had been saved after this many days, which is quicker than playing it.
pub fn resume(tab: BrowserTab, wish: Wish, plan: Str, days: Int = 20) {
  saved = Diary { stretch: wish.stretch, wish, throws: throws_of(plan)[..days] }
  store_season(tab, json.encode(saved))
  tab.reload()
  wait_until_back(tab)
}

// Waits for the season to be brought back, and leaves a second for the player to see it.
pub fn expect_morning(tab: BrowserTab, calendar: Str) {
  wait_until_back(tab)
  wait(1s)
  expect calendar_of(tab) == calendar
}

pub fn save_unheard(tab: BrowserTab, plan: Str) {
  store_season(tab, json.encode(Diary { throws: throws_of(plan) }), is_heard: false)
}

// The calendar after the first three throws that grant The Long Tail, and after the first seven.
pub const day_4 = "Day 4 | 17 mudballs left | 29 of 240 sq ft"
pub const day_8 = "Day 8 | 13 mudballs left | 99 of 240 sq ft"

pub fn expect_verdict(tab: BrowserTab, headline: Str, area: Int) {
  expect becomes_true(5s, () => tab.count(css("#verdict")) == 1)
  expect text_of(tab, "#verdict h2") == headline and text_of(tab, "#area strong") == "{area}"
}

pub fn marked(tab: BrowserTab) -> Text { text_of(tab, ".wishes button:has([aria-label=Granted])") }

pub fn tab_to_the_creek(tab: BrowserTab) {
  for _ in 0..10 {
    if not tab.is_focused(css("#surface")) { tab.press("tab") }
  }

  expect tab.is_focused(css("#surface"))
}

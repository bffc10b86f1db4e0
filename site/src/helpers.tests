import json
import test_tabs { BrowserTab, TestColor, becomes_true, css, open_tab, wait }
import ./diary { Diary }
import ./rules/grid { column_of, row_of }
import ./rules/plans { throws_of }
import ./rules/wishes { Wish }

// Frames are costly to paint without a GPU, so these tests take few.
pub fn open_game() -> BrowserTab {
  tab = open_tab("/")
  tab.set_frame_rate(4)
  wait(500ms)
  tab
}

// The player looks at another tab, and comes back.
pub fn return_to(tab: BrowserTab) {
  tab.hide()
  tab.show()
}

// Clicks a button, and waits until a press on the creek can't be the rest of a double click.
pub fn choose(tab: BrowserTab, button: Str) {
  tab.click(button)
  wait(500ms)
}

// Where the middle of a cell is on a creek that runs from left to right.
pub fn pixel_of(tab: BrowserTab, column: Int, row: Int) -> (F64, F64) {
  box = tab.bounding_box(css("#surface"))
  ((F64(column) + 0.5) * box.width / 80.0, (F64(row) + 0.5) * box.height / 44.0)
}

pub fn aim(tab: BrowserTab, column: Int, row: Int) {
  (x, y) = pixel_of(tab, column, row)
  tab.point_at(css("#surface"), x, y)
}

pub fn throw(tab: BrowserTab, column: Int, row: Int) {
  aim(tab, column, row)
  tab.pointer_down()
  tab.pointer_up()
}

pub fn color_of(tab: BrowserTab, column: Int, row: Int, canvas: Str = "#ground") -> TestColor {
  (x, y) = pixel_of(tab, column, row)
  tab.color_at(css(canvas), x, y)
}

pub type Paint = water | grass | sand | mud

pub fn paint_at(tab: BrowserTab, column: Int, row: Int) -> Paint {
  paint_of(color_of(tab, column, row))
}

pub fn paint_of(color: TestColor) -> Paint {
  if color.r > color.g {
    return if color.r > 190 { :sand } else { :mud }
  }

  // A bush has as little red in it as water does, but is far greener.
  if color.b + 20 > color.r and color.b + 40 > color.g { :water } else { :grass }
}

// A stake's post rises over the cell above its own.
pub fn has_stake(tab: BrowserTab, column: Int, row: Int) -> Bool {
  color = color_of(tab, column, row - 1, canvas: "#surface")
  color.a == 255 and color.r > color.g > color.b
}

pub fn text_of(tab: BrowserTab, selector: Str) -> Text { tab.texts(css(selector)).join(" | ") }

// Returns on the morning after the last throw, or as the flood begins.
pub fn throw_each(tab: BrowserTab, plan: Str) {
  if tab.attribute("Fast-forward", "aria-pressed") == "false" { choose(tab, "Fast-forward") }
  for target in throws_of(plan) {
    throw(tab, column_of(target), row_of(target))
    wait(2s)
  }
}

// Opens a season as if it had been saved after this many days, which is quicker than playing it.
pub fn resume(tab: BrowserTab, wish: Wish, plan: Str, days: Int = 20) {
  saved = Diary { stretch: wish.stretch, wish, throws: throws_of(plan)[..days] }
  tab.store(:local, "mudballs.latest_season", json.encode(saved))
  tab.reload()
  expect becomes_true(6s, () => not tab.is_visible("Bringing back your season…"))
}

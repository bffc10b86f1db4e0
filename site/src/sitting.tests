// Plays a season in a tab and by the rules at once, so that a test can compare the two.
import json
import test_tabs { BrowserTab, css, wait }
import ./diary { Diary }
import ./helpers {
  catching_up, chosen_stretch, chosen_wish, open_game, store_season, text_of, throw,
  wait_until_back,
}
import ./rules/grid { cell_at }
import ./rules/plans { play_day, played }
import ./rules/season { Season }
import ./rules/stretches { Stretch }
import ./rules/wishes { Wish }

// A tab, and the season that its player has made in it.
pub data Sitting { tab: BrowserTab, season: Season }

pub fn Sitting.lob(edit self, column: Int, row: Int) {
  wait(500ms)
  throw(@tab, column, row)
  play_day(edit @season, cell_at(column, row))
}

pub fn Sitting.start_on(edit self, stretch: Stretch) {
  if stretch != @season.creek.stretch {
    @tab.click(css("#{stretch.name}"))
  } else if not @season.throws.is_empty() {
    @tab.click("Start over")
  }

  if not @season.throws.is_empty() { @tab.click("Give it up") }
  @season = Season(stretch)
}

pub fn Sitting.wish_for(edit self, wish: Wish) {
  @tab.click(css("#{wish.name}"))
  @season.change_wish(wish)
}

// The ledger would differ if one mudball had landed a cell away.
pub fn Sitting.expect_shown(self) {
  wait_until_back(@tab)
  silt = @season.creek.silt
  expect chosen_stretch(@tab) == @season.creek.stretch.title
  expect chosen_wish(@tab) == (@season.wish?.title else "Free play")
  expect text_of(@tab, "#day") == "Day {@season.throws.size + 1}"
  expect @tab.texts(css("#ledger dd"))[4..7]
    == [silt.bed.sum(), silt.afloat.sum(), silt.washed_out].map(grains => grains.with_commas())
}

// Opens a saved season of sixteen throws, and returns while it's still being brought back.
// Each step of a test runs a few frames, so a short season would be back before the next one.
pub fn halfway_back(first_column: Int = 20) -> Sitting {
  saved = played(:pool, List.filled_by(16, turn => "{first_column + turn}: 22").join("; "))
  tab = open_game()
  store_season(tab, json.encode(Diary { throws: saved.throws }))
  tab.reload()
  expect tab.is_visible(catching_up)
  Sitting { tab, season: saved }
}

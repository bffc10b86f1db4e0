import random
import test_tabs { BrowserTab, css, wait }
import ./helpers { by_the_rules, in_pairs, open_game, paint_at, play_to_flood, text_of, throw }
import ./rules/grid { cell_at }

with test_tabs

test "a season that's under way outlasts a reload" {
  tab = open_game()
  tab.click(css("#bend"))
  throw(tab, 30, 22)
  wait(4s)
  ledger = text_of(tab, "#ledger dd")
  tab.reload()
  wait(500ms)
  expect text_of(tab, "#left") == "19 mudballs left" and text_of(tab, "#day") == "Day 2"
  expect text_of(tab, "#ledger dd") == ledger and paint_at(tab, 30, 22) == :mud
}

// A tab, and the season that its player has made in it.
data Sitting { tab: BrowserTab, season: Season }

fn Sitting.lob(edit self, column: Int, row: Int) {
  throw(@tab, column, row)
  @season.throw(cell_at(column, row))
  while @season.phase is :flowing { @season.flow() }
}

fn Sitting.start_on(edit self, reach: Reach) {
  if reach != @season.creek.reach {
    @tab.click(css("#{reach.name}"))
  } else if not @season.throws.is_empty() {
    @tab.click("Start over")
  }

  if not @season.throws.is_empty() { @tab.click("Give it up") }
  @season = Season(reach)
}

// The ledger would differ if one mudball had landed a cell away.
fn Sitting.expect_shown(self) {
  silt = @season.creek.silt
  expect text_of(@tab, ".reaches [aria-pressed=true] strong") == @season.creek.reach.title
  expect text_of(@tab, "#day") == "Day {@season.throws.size + 1}"
  expect @tab.texts(css("#ledger dd"))[4..7]
    == [silt.bed.sum(), silt.afloat.sum(), silt.washed_out].map(grains => grains.with_commas())
}

test "whatever was played, and whenever the player left, they come back to that season" {
  set_time_limit(5m)
  var rng = random.new(each(0..3))
  var sitting = Sitting { tab: open_game(), season: Season(:pool) }
  for _ in 0..8 {
    if rng.below(4) == 0 {
      sitting.start_on(Reach.all[rng.below(3)])
    } else {
      sitting.lob(rng.below(80), 6 + rng.below(32))
    }

    // The mudball is still in the air, or the day is running, or it's the next morning.
    wait([0s, 1500ms, 4500ms][rng.below(3)])
    if rng.below(2) == 0 {
      sitting.tab.reload()
    } else {
      sitting.tab.close()
      sitting.tab = open_game()
    }

    sitting.expect_shown()
  }
}

test "two tabs that play at once each keep their own season, and a new one gets the latest" {
  set_time_limit(5m)
  var sittings = List.filled_by(2, _ => Sitting { tab: open_game(), season: Season(:pool) })
  sittings[1].start_on(:narrows)
  for column in [20, 30] {
    for edit sitting in sittings { sitting.lob(column, 22) }
    wait(4s)
    for sitting in sittings {
      sitting.tab.reload()
      sitting.expect_shown()
    }
  }

  // Once a tab has taken a season up, it keeps it even before its first throw.
  sittings[1].tab.close()
  sittings[1].tab = open_game()
  sittings[0].lob(40, 22)
  sittings[1].tab.reload()
  sittings[1].expect_shown()
}

test "a player who leaves during the flood, or after it, gets the verdict, record and time-lapse" {
  set_time_limit(5m)
  expected = by_the_rules(in_pairs)
  tab = open_game()
  play_to_flood(tab, in_pairs)
  expect text_of(tab, "#day") == "The flood"
  for _ in 0..2 {
    tab.reload()
    expect text_of(tab, "#verdict h2") == "The muskrat has a home!" and tab.is_visible("Pause")
    expect text_of(tab, "#pool small") == "Best: {expected.island.size} sq ft"
    tab.type("Time-lapse", "40")
    expect text_of(tab, "#moment") == "Day 10 {expected.snapshots[40].island.size} sq ft"
  }

  tab.click("On to Heron Bend")
  tab.reload()
  expect text_of(tab, "#left") == "20 mudballs left" and text_of(tab, "#area") == "0 of 280 sq ft"
}

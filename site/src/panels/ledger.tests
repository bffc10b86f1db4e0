import test_tabs { BrowserTab, css, wait }
import ../helpers { open_game, text_of, throw }
import ../rules/plans { played }

fn figures(tab: BrowserTab) -> List<Int> {
  tab.texts(css("#ledger dd")).filter_map(text => text.replace(",", "").to_int())
}

test "the ledger balances at noon, and by morning shows what the rules worked out" with test_tabs {
  tab = open_game()
  throw(tab, 30, 22)
  wait(2s)
  expect figures(tab)[3] == figures(tab)[7] > figures(tab)[0] + 1250
  wait(2s)

  season = played(:pool, "30: 22")
  silt = season.creek.silt
  total = silt.at_start + silt.washed_in + 1250
  expect figures(tab)[..4] == [season.creek.first_bed.sum(), silt.washed_in, 1250, total]
  expect figures(tab)[4..] == [silt.bed.sum(), silt.afloat.sum(), silt.washed_out, total]
  expect text_of(tab, "#ledger dl:first-of-type dt")
    == "There at the start | Washed in | Thrown | Entered"
  expect text_of(tab, "#ledger dl:last-of-type dt")
    == "In the bed and banks | Afloat | Gone downstream | Accounted for"

  area = season.island.size
  expect area > 0 and text_of(tab, "#area") == "{area} of 240 sq ft"
  expect text_of(tab, "#margin") == "{240 - area} short of a lodge"
  tab.resize(390, 800)
  expect text_of(tab, ".calendar .area") == "{area} of 240 sq ft"
}

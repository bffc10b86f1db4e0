// How the browser's pages play one season, and what a page does when it has fallen behind.
import json
import random
import test_tabs { BrowserTab, becomes_true, css, wait }
import ./diary { Diary }
import ./helpers {
  calendar_of, catching_up, chosen_stretch, chosen_wish, day_4, day_8, expect_morning,
  expect_verdict, is_asking, marked, open_game, resume, return_to, save_unheard, store_season,
  stored_season, text_of, throw, throw_each, wait_until_back,
}
import ./rules/grid { cell_at }
import ./rules/plans { granting }
import ./rules/season { Season }
import ./rules/stretches { Stretch }
import ./rules/wishes { Wish }
import ./sitting { Sitting }

with test_tabs

fn play_in_another_tab(plan: Str) {
  other = open_game()
  wait(1s)
  throw_each(other, plan)
  other.close()
}

test "going back to an earlier visit shows the newer season, and plays on from it" {
  set_time_limit(5m)
  tab = open_game()
  throw_each(tab, "17: 15 18")
  tab.visit("/?from=another-site")
  wait(1s)
  throw_each(tab, "17: 21 24 27; 30: 14 17")
  tab.back()
  expect_morning(tab, day_8)
  tab.reload()
  expect_morning(tab, day_8)
  throw_each(tab, "30: 20")
  tab.close()
  expect_morning(open_game(), "Day 9 | 12 mudballs left | 121 of 240 sq ft")
}

test "two tabs that take turns play one season, even if one is left with a mudball in the air" {
  set_time_limit(5m)
  tabs = [open_game(), open_game()]
  var sitting = Sitting { tab: tabs[0], season: Season(:pool) }
  sitting.start_on(:narrows)
  sitting.wish_for(:in_neck)
  for turn, column in [20, 25, 30] {
    sitting.lob(column, 22)
    sitting.tab.hide()
    sitting.tab = tabs[(turn + 1) % 2]
    return_to(sitting.tab)
    sitting.expect_shown()
  }
}

test "a wish that's chosen in an untouched tab carries on the season that was played in another" {
  set_time_limit(5m)
  first = open_game()
  play_in_another_tab("17: 15 18 21 24 27; 30: 14 17")
  first.click("The Long Tail")
  expect not is_asking(first)
  for tab in [first, open_game()] {
    expect_morning(tab, day_8)
    expect text_of(tab, "#standing li") == "Stake: 65 grains under water"
  }
}

test "an untouched tab asks before it gives up the season that was played in another" {
  set_time_limit(5m)
  first = open_game()
  play_in_another_tab("17: 15 18 21 24 27; 30: 14 17")
  first.click(css("#bend"))
  expect is_asking(first)
  first.click("Keep playing")
  expect_morning(open_game(), day_8)
}

test "a question about a season that has since moved on is withdrawn" {
  set_time_limit(5m)
  first = open_game()
  throw_each(first, "17: 15 18")
  first.click("Start over")
  first.hide()
  play_in_another_tab("17: 21")
  first.show()
  expect not is_asking(first)
  expect_morning(first, day_4)
}

test "a yes to a question about an older season gives up nothing" {
  set_time_limit(2m)
  tab = open_game()
  throw_each(tab, "17: 15")
  tab.click("Start over")
  save_unheard(tab, "17: 15 18 21")
  tab.click("Give it up")
  expect_morning(tab, day_4)
}

test "a button on an old page acts on the kept season, even if that's on another stretch" {
  set_time_limit(2m)
  (button, chosen) = each(
    ("Start over", "Heron Bend | The Front Door"),
    ("The Long Tail", "Cattail Pool | The Long Tail"),
    (css("#pool"), "Cattail Pool | Free play"),
  )

  tab = open_game()
  throw(tab, 30, 22)
  saved = Diary { stretch: :bend, wish: :front_door, throws: [cell_at(20, 22)] }
  store_season(tab, json.encode(saved), is_heard: false)
  tab.click(button)
  expect is_asking(tab) and not tab.has_text(css("dialog"), "rope")
  tab.click("Give it up")
  expect text_of(tab, ".stretches [aria-pressed=true] strong, .wishes [aria-pressed=true]")
    == chosen
  expect text_of(tab, "#left") == "20 mudballs left"
}

test "a flood that ends in a page that has fallen behind marks nothing" {
  set_time_limit(5m)
  tab = open_game()
  resume(tab, :long_tail, granting(:long_tail), days: 19)
  throw_each(tab, "56: 25")
  store_season(tab, `{"reach": "bend"}`)
  expect_verdict(tab, "The wish is granted!", 472)
  expect marked(tab) == "" and text_of(tab, "#pool small") == "Wide and gentle"
  tab.click("Pause")
  expect calendar_of(tab) == "Day 1 | 20 mudballs left | 0 of 280 sq ft"
}

test "a page with the same throws and wish isn't behind, though another has judged its season" {
  set_time_limit(5m)
  tab = open_game()
  resume(tab, :long_tail, granting(:long_tail), days: 19)
  throw_each(tab, "56: 25")
  tab.hide()
  other = open_game()
  wait_until_back(other)
  expect_verdict(other, "The wish is granted!", 472)
  tab.show()
  expect text_of(tab, "#day") == "The flood" and not tab.is_visible(catching_up)
}

test "a page that can't save keeps its own season when the player returns to it" {
  set_time_limit(5m)
  tab = open_game()
  throw_each(tab, "17: 15 18")
  tab.set_storage_full(true)
  throw_each(tab, "17: 21")
  expect tab.has_text(css("body"), "couldn't be saved")
  return_to(tab)
  expect_morning(tab, day_4)
}

test "a page that couldn't save drops neither its own throws nor another page's" {
  set_time_limit(5m)
  tab = open_game()
  tab.set_storage_full(true)
  throw_each(tab, "17: 15 18")
  tab.set_storage_full(false)
  play_in_another_tab("30: 22")
  saved = stored_season(tab)
  return_to(tab)
  throw_each(tab, "17: 21")
  expect_morning(tab, day_4)
  expect saved is not none and stored_season(tab) == saved
}

// A page, and the season that was kept when the player last used it.
data Visit { tab: BrowserTab, seen: Diary = Diary {} }

// The page has to ask if there's a throw to lose, and the player may say either.
fn answer(tab: BrowserTab, edit kept: Diary, fresh: Diary, edit rng: random.Rng) {
  expect is_asking(tab) == not kept.throws.is_empty()
  is_sure = not is_asking(tab) or rng.below(3) == 0
  if is_asking(tab) {
    tab.click(if is_sure { "Give it up" } else { "Keep playing" })
  }

  if is_sure { kept = fresh }
}

// Does one thing that the page offers, and changes `kept` as if the browser had no other page.
fn Visit.act(self, edit kept: Diary, edit rng: random.Rng) {
  match rng.below(8) {
    0 => @tab.reload()
    1 => {
      stretch = Stretch.all[rng.below(3)]
      @tab.click(css("#{stretch.name}"))
      if stretch != kept.stretch { answer(@tab, edit kept, Diary { stretch }, edit rng) }
    }
    2 if not @seen.throws.is_empty() => {
      @tab.click("Start over")
      answer(@tab, edit kept, Diary { stretch: kept.stretch, wish: kept.wish }, edit rng)
    }
    3 | 4 => {
      wish = Wish.all.filter(wish => wish.stretch == @seen.stretch)[rng.below(2)]
      @tab.click(wish.title)
      fresh = Diary { stretch: wish.stretch, wish }
      if wish.stretch == kept.stretch {
        kept = Diary { ..fresh, throws: kept.throws }
      } else {
        answer(@tab, edit kept, fresh, edit rng)
      }
    }
    else => {
      // This is water on every stretch, and outside every rope.
      column = 16 + rng.below(18)
      wait(1s)
      expect becomes_true(5s, () => @tab.count(css("#surface.ready")) == 1)
      throw(@tab, column, 22)
      if @seen == kept {
        kept = Diary { ..kept, throws: kept.throws + [cell_at(column, 22)] }
      }
    }
  }
}

test "whatever is done in whichever page, they play one season, and lose no throw unasked" {
  set_time_limit(10m)
  var rng = random.new(each(0..3)), kept = Diary {}
  var visits = List.filled_by(2, _ => Visit { tab: open_game() })
  for visit in visits { visit.tab.click("Fast-forward") }
  for _ in 0..16 {
    edit visit = visits[rng.below(2)]

    // Otherwise it's a window that has been in sight all along.
    if rng.below(3) == 0 {
      return_to(visit.tab)
      visit.seen = kept
    }

    visit.act(edit kept, edit rng)
    visit.seen = kept
    tab = visit.tab
    saved = stored_season(tab) else json.encode(Diary {})
    expect json.decode<Diary>(saved) == kept and not is_asking(tab)
    expect text_of(tab, "#left") == "{20 - kept.throws.size} mudballs left"
    expect chosen_stretch(tab) == kept.stretch.title
    expect chosen_wish(tab) == (kept.wish?.title else "Free play")
  }
}

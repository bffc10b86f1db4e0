import test_tabs { becomes_true, css }
import ./helpers { choose, open_game, text_of, throw, throw_each }
import ./rules/grid { cell_at }
import ./rules/plans { door_silted_up, granting, play_day, played }

const jetty = "44: 15 13 13 6 9 9"

test "a spot is described by what's there" {
  creek = played(:pool, "25: 20 23").creek
  expect describe_spot(creek, cell_at(25, 1)).starts_with("Grass")
  expect describe_spot(creek, cell_at(25, 22)).starts_with("Dry ground")
  expect describe_spot(creek, cell_at(25, 17)).starts_with("Fast water")
  expect describe_spot(creek, cell_at(31, 22)).starts_with("Slow water")
  depth = 120 - creek.silt.bed[cell_at(5, 22)]
  expect describe_spot(creek, cell_at(5, 22)).starts_with("Steady water, {depth} grains deep.")
}

test "the advice answers what has just happened" {
  expect advice_for(Season(:pool)).starts_with("Start far from both banks")
  expect advice_for(played(:pool, "25: 22")).starts_with("The water slows")
  expect advice_for(played(:pool, "44: 7")).starts_with("Ground that touches a bank")
  expect advice_for(played(:pool, "44: 22 22 22")).starts_with("Rain today")
}

test "a jetty turns the channel into the island, and the advice notices the loss" {
  season = played(:pool, jetty)
  expect advice_for(season).starts_with("The island has shrunk")
}

test "on day 1 the muskrat explains the wish, and then goes back to its tips" {
  wish = Wish.all[each(0..6)]
  var season = Season(wish.stretch, wish: wish)
  advice = advice_for(season)
  expect advice.starts_with("I wish for") and advice.contains("stake") and advice.contains("rope")
  expect advice.contains("buoy") == (wish.buoy is not none)
  play_day(edit season, cell_at(25, 22))
  expect not advice_for(season).starts_with("I wish for")
}

test "every wish forbids a throw inside its ropes, and says nothing of where the mud lands" {
  wish = Wish.all[each(0..6)]
  advice = advice_for(Season(wish.stretch, wish: wish))
  ropes = if wish.stakes.size == 1 { "rope" } else { "ropes" }
  expect advice.contains("No mudball may be thrown inside the {ropes},")
  expect not advice.contains("mud ") and not advice.contains(" land")
}

test "a new wish is explained ahead of any other advice, and free play needs no explaining" {
  var season = played(:pool, jetty, days: each(1..=6))
  usual = advice_for(season)
  expect advice_for(season, is_wish_new: true) == usual
  season.change_wish(:long_tail)
  expect advice_for(season, is_wish_new: true).starts_with("I wish for an island that trails down")
  expect advice_for(season) == usual
}

expect runs_off_the_picture([cell_at(0, 22)]) and runs_off_the_picture([cell_at(79, 22)])
expect not runs_off_the_picture([cell_at(1, 22), cell_at(78, 22)])

test "only an island that's all in the picture is said to have water on every side" {
  set_time_limit(2m)
  expect advice_for(played(:bend, door_silted_up)).contains("water on every side")
  expect advice_for(played(:pool, granting(:stem_to_stern)))
    == "Dry feet at last, on an island that runs right out of sight. Thank you!"
}

test "the muskrat says when a mudball has gone under" with test_tabs {
  set_time_limit(2m)
  tab = open_game()
  throw_each(tab, "17: 15 18 21 24")
  expect text_of(tab, "#day, #area") == "Day 5 | 56 of 240 sq ft"
  expect text_of(tab, "#advice")
    == "That one went under. Throw another on top, or try slower, shallower water."
}

test "the muskrat warns of the flood, and the last stretch leads on to no other" with test_tabs {
  set_time_limit(5m)
  tab = open_game()
  tab.click(css("#narrows"))
  throw_each(tab, "9: 13 16 19 22 25; 16: 13 16 19 22 25; 23: 13 16 19 22 25; 30: 14 17 20 23")
  expect text_of(tab, "#day, #area") == "Day 20 | 367 of 300 sq ft"
  expect text_of(tab, "#advice") == "This is the last mudball, and then comes the flood."
  throw_each(tab, "30: 26")
  expect text_of(tab, "#day") == "The flood"
  expect text_of(tab, "#advice") == "Here comes the flood! Only what's dry after it will count."
  expect becomes_true(5s, () => tab.count(css("#verdict")) == 1)
  expect text_of(tab, "#verdict h2, #area") == "The muskrat has a home! | 335 of 300 sq ft"
  expect text_of(tab, ".verdict button") == "Play again"
}

test "the muskrat gives the rope's rule as it's kept: it's the throw that may not be inside"
    with test_tabs {
  tab = open_game()
  choose(tab, "The Long Tail")
  expect tab.has_text(css("#advice"), "No mudball may be thrown inside the rope")
  expect not tab.has_text(css("#advice"), "may land")
  throw(tab, 61, 17)
  expect text_of(tab, "#left") == "20 mudballs left"
  throw(tab, 60, 17)
  expect text_of(tab, "#left") == "19 mudballs left"
}

import test_tabs { wait }
import ./helpers { choose, open_game, text_of, throw }

test "fast-forward shortens the day" with test_tabs {
  tab = open_game()
  choose(tab, "Fast-forward")
  throw(tab, 30, 22)
  wait(2s)
  expect text_of(tab, "#day") == "Day 2"
}

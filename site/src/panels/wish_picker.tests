import test_tabs { css }
import ../helpers { chosen_wish, open_game, text_of }

with test_tabs

test "each stretch starts in free play, and offers its own two wishes" {
  tab = open_game()
  expect text_of(tab, ".wishes button") == "Free play | The Long Tail | Stem to Stern"
  expect chosen_wish(tab) == "Free play"
  tab.click("Stem to Stern")
  expect chosen_wish(tab) == "Stem to Stern"
  expect text_of(tab, "#goal") == "Reach both stakes with one island."
  expect text_of(tab, "#advice").starts_with("I wish for one long island")
  tab.click(css("#pool"))
  expect chosen_wish(tab) == "Stem to Stern"

  tab.click(css("#bend"))
  expect text_of(tab, ".wishes button") == "Free play | Against the Stream | The Front Door"
  expect chosen_wish(tab) == "Free play"
  tab.press_in("The Front Door", "enter")
  expect text_of(tab, "#goal") == "Reach the stake, and keep the buoy afloat."
  tab.click(css("#narrows"))
  expect text_of(tab, ".wishes button") == "Free play | Below the Neck | In the Neck"
  expect chosen_wish(tab) == "Free play"
}

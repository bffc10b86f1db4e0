# Reviews

## 2027-01-08, at 03e622e

Throws are written "column: rows", and each case starts in a fresh browser.

### Bugs, worst first

**1. Choosing a wish in an older tab loses the saved season, with no question.**

- Input: open the page in two tabs. In the second, throw 17: 15 18 21 24 27; 30: 14 17, which gives
  day 8 and 99 sq ft, and close it. In the first, which has had no throw, click The Long Tail. Open a
  new tab.
- Right: the day 8 season can still be had, or the player was asked. README.md says that a season
  under way is never given up unless the player is asked first, that the browser keeps it until they
  start another, and that choosing a wish costs nothing. Without that click, the new tab is on day 8.
- Seen: nothing is asked. The new tab is on day 1 with twenty mudballs, and the seven throws are gone
  from the browser's storage. Clicking Heron Bend in the first tab loses the season too.
- It also happens within one season. Make the first two throws in one tab, open a second, make the
  other five there, and close it. Change the wish in the first, and a new tab is back on day 3.

**2. A double click on "Keep playing" throws a mudball.**

- Input: in a window of 1280 by 800, choose Stem to Stern and throw at (30, 22). Next morning choose
  Heron Bend, and double-click "Keep playing", with 80 or 200 ms between the clicks.
- Right: day 2, with 19 mudballs left, as after a single click. The ticket's case 7 says that "Keep
  playing" leaves the season as it was, and the player never aimed at the creek.
- Seen: a mudball is thrown at (56, 22), which was under the button, and 18 are left. It's saved, and
  can't be taken back. A mudball is also thrown at 1920 by 1080, and by a double tap at 390 by 800.
- Two other buttons start the new season with 19 mudballs in the same way: "Give it up" at both desktop
  sizes, and "Next wish: Against the Stream" at 390 by 800.

### For the owner to decide

README.md names each of these, and each could cost a player something.

- **A throw inside a wish's rope rules that wish out,** though the ticket lets any season carry on. In
  free play, throw at (61, 17) and choose The Long Tail: the only way to it is to give the season up.
  Free play draws no ropes, so nothing warns of this before the throw. It's README.md's open question.
- **A reload after the twentieth throw ends the chance to change the wish,** even with that mudball
  still in the air. Make the throws of the ticket's case 1 in free play, reload at once, and choose The
  Long Tail. The page shows an early day with no verdict, and asks "Give up this season?" without
  saying why. The season ends as free play, and earns no star.
- **A second tab judges the season ahead of the first.** Make the last throw of case 3 under Stem to
  Stern, and open a new tab, which grants and marks the wish. The first tab, still on day 20, can then
  turn to free play and get that verdict too. The mark stays.
- **A saved throw that's refused when it's played again is dropped without a word.** A season that I
  saved by hand with one of its three throws on grass came back on day 3, with 18 mudballs. A player
  would meet this only after a change to the water, the ground or the stakes.

### Also tried, with nothing wrong

- The built page in Chromium, in real time, by mouse and touch, at five window sizes: the ticket's cases
  2 to 5 and 7, with their earlier days loaded as saved seasons; nine changes of wish in one flood; a
  change while a season is being brought back; mudballs in the air on and just outside a rope's edge;
  Enter repeating as the question opens; and pausing the time-lapse.
- Twenty mudballs on one cell, and dams across the inlet, the outlet and the narrows. Nothing panicked,
  and the ledger balanced. A whole season comes back in under four seconds.
- The proved rules, in 18 seasons of random throws and changes of wish on all three stretches. The silt
  balanced at every tick, and each season ended with the same silt as its twin in free play. The
  island's area matched a separate flood fill on every morning and in every frame.

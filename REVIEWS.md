# Reviews

## 2027-01-08, at 03e622e

Throws are written "column: rows", and each case starts in a fresh browser.

### Bugs, worst first

**1. Choosing a wish in an older tab loses the saved season, with no question.**

- Input: open the page in two tabs. In the second, throw 17: 15 18 21 24 27; 30: 14 17, which gives
  day 8 and 99 sq ft, and close it. In the first, which has had no throw, click The Long Tail. Open a
  new tab.
- Right: the day 8 season can still be had, or the player was asked. README.md says that a season
  under way is never given up unless the player is asked first, that the browser keeps it until they
  start another, and that choosing a wish costs nothing. Without that click, the new tab is on day 8.
- Seen: nothing is asked. The new tab is on day 1 with twenty mudballs, and the seven throws are gone
  from the browser's storage. Clicking Heron Bend in the first tab loses the season too.
- It also happens within one season. Make the first two throws in one tab, open a second, make the
  other five there, and close it. Change the wish in the first, and a new tab is back on day 3.

**2. A double click on "Keep playing" throws a mudball.**

- Input: in a window of 1280 by 800, choose Stem to Stern and throw at (30, 22). Next morning choose
  Heron Bend, and double-click "Keep playing", with 80 or 200 ms between the clicks.
- Right: day 2, with 19 mudballs left, as after a single click. The ticket's case 7 says that "Keep
  playing" leaves the season as it was, and the player never aimed at the creek.
- Seen: a mudball is thrown at (56, 22), which was under the button, and 18 are left. It's saved, and
  can't be taken back. A mudball is also thrown at 1920 by 1080, and by a double tap at 390 by 800.
- Two other buttons start the new season with 19 mudballs in the same way: "Give it up" at both desktop
  sizes, and "Next wish: Against the Stream" at 390 by 800.

### For the owner to decide

README.md names each of these, and each could cost a player something.

- **A throw inside a wish's rope rules that wish out,** though the ticket lets any season carry on. In
  free play, throw at (61, 17) and choose The Long Tail: the only way to it is to give the season up.
  Free play draws no ropes, so nothing warns of this before the throw. It's README.md's open question.
- **A reload after the twentieth throw ends the chance to change the wish,** even with that mudball
  still in the air. Make the throws of the ticket's case 1 in free play, reload at once, and choose The
  Long Tail. The page shows an early day with no verdict, and asks "Give up this season?" without
  saying why. The season ends as free play, and earns no star.
- **A second tab judges the season ahead of the first.** Make the last throw of case 3 under Stem to
  Stern, and open a new tab, which grants and marks the wish. The first tab, still on day 20, can then
  turn to free play and get that verdict too. The mark stays.
- **A saved throw that's refused when it's played again is dropped without a word.** A season that I
  saved by hand with one of its three throws on grass came back on day 3, with 18 mudballs. A player
  would meet this only after a change to the water, the ground or the stakes.

### Also tried, with nothing wrong

- The built page in Chromium, in real time, by mouse and touch, at five window sizes: the ticket's cases
  2 to 5 and 7, with their earlier days loaded as saved seasons; nine changes of wish in one flood; a
  change while a season is being brought back; mudballs in the air on and just outside a rope's edge;
  Enter repeating as the question opens; and pausing the time-lapse.
- Twenty mudballs on one cell, and dams across the inlet, the outlet and the narrows. Nothing panicked,
  and the ledger balanced. A whole season comes back in under four seconds.
- The proved rules, in 18 seasons of random throws and changes of wish on all three stretches. The silt
  balanced at every tick, and each season ended with the same silt as its twin in free play. The
  island's area matched a separate flood fill on every morning and in every frame.

## 2027-01-08, a second review, at e14d56d

The code is as it was for the first review, so bugs 1 and 2 stand, and the numbers go on from there.
All of this was seen in the built page in Chromium, with phones and fingers emulated.

### Bugs, worst first

**3. The Back button brings up an old season, and the next throw loses the newer one.**

- Input: in one tab, throw 17: 15 18. Go to another site, follow a link from it to the game, and throw
  17: 21 24 27; 30: 14 17, which gives day 8 and 99 sq ft. Press Back twice, to the first visit. Throw
  at (30, 20), close the tab, and open the game again.
- Right: Back shows day 8, and the game opens again on day 9. README.md says that the browser keeps
  the season until the player starts another, and that one is never given up without asking.
- Seen: Back shows day 3, with 18 mudballs and 18 sq ft, and a reload there still shows day 3. The game
  opens again on day 4, and five throws are gone. Nothing was asked. Choosing The Long Tail in place of
  the throw loses them too. Unlike bug 1, this needs no second tab.

**4. A second finger doesn't call the throw off unless it lands on the creek too.**

- Input: on a phone of 390 by 800, put a finger on the water at (30, 22). Put a second on the page 20
  pixels to the right of the creek, and lift both.
- Right: twenty mudballs are left. README.md says "A second finger calls the throw off."
- Seen: a mudball is thrown at (30, 22), and 19 are left. It's saved, and can't be taken back. A pinch
  with one finger beside the creek or above it throws too, whichever finger lands first, and doesn't
  zoom. With both fingers on the creek, nothing is thrown.

**5. The banks and the island vanish when the browser resets its graphics.**

- Input: with the canvas accelerated, open a season of 17: 15 18 21 24 27; 30: 14 17. On the morning of
  day 8, have Chromium restart its GPU process, as it does after a driver's reset. I used DevTools'
  `Browser.crashGpuProcess`, with `--use-angle=swiftshader --ignore-gpu-blocklist`.
- Right: the ground is drawn again, as the muskrat and the streaks are. The player aims by it.
- Seen: the browser restores both canvases, but ten seconds later the creek is plain water from edge to
  edge, beside a meter that says 99 sq ft. "Show the current" brings the ground back. Nothing is lost.

**6. On a phone, winning pushes the Mink Narrows button off the screen.**

- Input: have a lodge on all three stretches (I saved a best of 400 sq ft for each), and open the page
  at 360 by 740.
- Right: the three buttons fit, as they do at that size before any lodge is built.
- Seen: the page is 405 pixels wide and scrolls sideways. The third button is cut off at "Mink Narro",
  and its house is out of sight. The page is too wide at 375 and 390 as well, and fits at 412. At 320
  it's too wide even with no lodge.

**7. The notice that a save failed has a blank button.**

- Input: fill the site's local storage, and throw at (30, 22).
- Right: "Your changes couldn't be saved on this device." has a button that reads "Dismiss".
- Seen: the label can't be seen. It's rgb(252, 250, 246) on rgb(255, 251, 240), and in dark mode
  rgb(21, 19, 17) on rgb(33, 42, 39).

### For the owner to decide

- **A browser that's killed loses the latest throws, without a word.** I made the seven throws of bug 5
  and killed Chromium two seconds after day 8 began. It came back on day 3. Stet's guide to storage
  says that up to a minute of saves can go this way, and README.md doesn't. A normal quit lost nothing.
- **Two windows whose floods end at the same instant can lose a star or a best island.** The Long Tail
  and In the Neck were granted 11 ms apart, and only The Long Tail's star and best were kept. At 44 ms
  a star was lost, and at 171 ms or more nothing was. A player is unlikely to meet this.

### Also tried, with nothing wrong

- About 1,700 random clicks, keys, changes of wish, resizes and reloads, which played 12 seasons to the
  verdict. Nothing panicked, the ledger always balanced, each of 45 reloads gave the same figures, and
  the script's heap stayed under 9 MB.
- The order of Tab, Escape and a double Enter on the question, and a double click on each kind of
  button that opens it, at five sizes. Turning a phone while the water runs. The time-lapse by keys.
- Playing with storage blocked, and earning a star after coming Back to a page that had missed another.
- The verdicts of five of the six wishes, at sizes from 320 by 568 to 1280 by 800.
- The rules alone, in 36 seasons aimed at the creek's two ends, its shores, its lower half and in rows.
  Each ran to its end, with the silt balanced.

# Mudballs in the Creek

A muskrat needs an island for its lodge, and has twenty mudballs. You lob one into the creek each
morning, and watch a day of water reshape it. Fast water carves, slow water drops its silt, and a
well-placed lump gathers a sandbar. After the last throw comes a flood, then a time-lapse of the
season, and then the lodge, if enough dry ground is left for one.

## Start it

The game is a web page, written in Stet and drawn on a 2D canvas. Stet's pages are experimental, and
this one has only been tried in Chromium. With Stet and Node 22.15 or later, run this and open the
address that it prints:

    stet run --watch

## Play a season

Click the water to throw, or slide a finger to aim and let go. To play by keys, Tab to the creek, aim
with the arrows (Shift goes faster) and press Enter or Space.

Until the first throw, an arrow shows which way the creek flows. "Show the current" tints the water
that lifts silt red, and the water that drops it yellow. Each morning, the island that counts has a
dashed orange outline. If it ends too small, a violet oval shows what a lodge needs.

Here is a season that wins, in free play on Cattail Pool, where a first visit begins:

1. Tab to the creek, and press Enter to bring up the sight.
2. Press Enter, Shift+Down, Enter, Shift+Right, Enter, Shift+Up, Enter and Shift+Right. Each Enter
   throws, so wait for the next morning after it.
3. Do step 2 four more times. After the flood, the page says "The muskrat has a home!", and the island
   is 419 sq ft.

## What is proved, and what is only tested

In the rules below, **what's in bold is proved,** for any throws and any changes of wish. The other
rules are only tested. The proofs cover how a season is worked out. They don't cover the page that
takes your clicks, saves the season and shows it, except where a rule says so.

Nothing is proved about how fast the water runs. Tests show that the same amount passes every column
of a deep channel, that fast water does lift silt and slow water does drop it, and that floating silt
keeps pace with the water, at no more than a column a tick. They show that a lump gathers a bar, that
the flood wears islands down, that every stretch can be won and that every wish can be granted.

Other tests play the page by pointer, finger and keys, in windows of many shapes and in two tabs at
once, and read back its words, figures and pixels. One checks that the picture comes back when the
browser resets its graphics. None listens to the sound.

Outside the search for the island, it isn't proved that nothing panics. An index or a sum that the
compiler can't show to be safe is checked at run time, and tests play seasons of random throws.

## The rules

### The creek

The creek is 80 cells by 44, and a cell is a square foot. It swells each day and falls by morning, and
ground is dry if it reaches the morning's level. The water is a game's model, with wakes but no eddies.
It has no luck in it, so the same throws make the same island.

- **The water runs for 120 ticks on a fair day, 150 in rain and 420 in the flood. It rains on days 4,
  9, 13 and 17.**
- **No grain is made or lost. Silt is in whole grains, and no cell has fewer than none. What was there,
  was thrown and has washed in always equals what lies in the bed, is afloat and has washed out. Silt
  washes in only at the top of the creek, and out only at the bottom.**
- **In each tick, slides apart, a cell loses ground only if its water is fast, and gains only if it's
  slow.** The trickle through dry ground counts as water, which is how a dam is breached.
- **Only steep ground slides, whatever the water's speed, and only down to the cell beside it. No tick
  changes the first row or the last,** which are the backs of the banks.
- **Silt never floats upstream, and each move takes it only to the next cell.** It may move several
  times in a tick, so a grain that strays toward the near bank can cross several rows.

### Throws

- **There are twenty mudballs, one a day. Each adds exactly 1,250 grains, within two cells of its
  target.**
- **In the morning, a throw is refused exactly when it's at grass or inside a rope, and a refused throw
  changes nothing. Open water is never grass, and grass that's washed away doesn't come back.** The
  meadow is grass, but dry sand and mud take a throw.
- A second finger anywhere on the page calls the throw off, whichever lands or lifts first.
- The creek ignores a mouse or a finger that lands within half a second of a click on any button,
  however long it's held. So a double click or double tap throws nothing, unless it's slower than that.
  The keys aren't held back by a click.

### The lodge

A lodge needs 240 square feet on Cattail Pool, 280 on Heron Bend and 300 on Mink Narrows. Cells are
connected by their sides, and not by their corners. A bank is all the dry ground that's joined to a
long edge of the picture. An island may meet a bank at a corner, or run off either end, and a pond in
it doesn't count.

- **The island is judged only after all twenty mudballs are thrown, every day has run in its own
  weather, and the flood has risen 40 grains and fallen back.**
- **The lodge goes on the largest connected dry patch that then touches neither bank, and the search
  for that always finishes. Of two equal islands, it's the one that reaches nearer the far bank, or
  else does so farther upstream.**
- **It's built exactly when that patch is large enough. Otherwise the shortfall is exactly what's
  missing. The meter's margin and the oval are worked out right from the areas that they're given, the
  oval to a thousandth of a square foot.**
- **The time-lapse's frames are the first ground, and then the ground after every 30th tick, in order,
  each with its own day and largest island. The last is the ground that's judged.**

### Wishes

Each stretch offers free play, which is the default, and two wishes, in which the current has to bring
the island to a marked spot. All are open from the start. Places are (column, row), from 0 at the
upstream end and the far bank.

| Stretch | Wish | Stakes | Buoy |
|-|-|-|-|
| Cattail Pool | The Long Tail | (66, 17) | |
| Cattail Pool | Stem to Stern | (8, 23), (68, 19) | |
| Heron Bend | Against the Stream | (8, 26) | |
| Heron Bend | The Front Door | (64, 17) | (44, 20) |
| Mink Narrows | Below the Neck | (72, 25) | (40, 22) |
| Mink Narrows | In the Neck | (40, 18) | |

- **A stake's rope takes in all that's within five columns and five rows of it, and a buoy has none.**
  Aiming inside says why not. A throw just outside spreads mud inside the rope, but **no mudball drops
  a grain within three columns and three rows of a stake, even if it was thrown before the wish was
  chosen.**
- **A wish never changes the creek. Free play takes any throw that a wish does, and the same throws
  make the same creek, grain for grain.**
- A stake is met when its cell is part of the island that counts, and a buoy when its cell is under
  water at the morning's level. **Each morning and at the end, the standing of each matches the ground,
  to the grain.**
- Each flies a pennant while it's met, and a list above the creek says how it stands. While the water
  runs, the list keeps pace with the island's area. The time-lapse draws them as they stood in each
  frame, judged at the morning's level, and the list stays as the season ended.
- **A wish is granted exactly when, after the whole flood, the lodge is built and every stake and buoy
  is met. Otherwise the reasons are any shortfall, and each stake or buoy that isn't met.** The verdict
  gives them all.

### Changing the wish

- **Until the flood ends, a season can change to free play or to any wish of its stretch, unless a
  mudball has landed inside that wish's ropes. The change alters nothing else, so throws that both
  wishes allow go on to make the same creek.**
- It asks nothing and costs nothing, however often it's done. The picture, the goal and the standing
  change at once. If it's morning, the muskrat explains the new wish until the next throw or a reload.
- A mudball that's still in the air, or still being brought back, counts against a rope too. A season
  that's being brought back with all twenty thrown is past its flood. When a season can't carry on, as
  after its verdict, choosing another wish or free play starts a new one.
- A season is judged by the wish that it has when the flood ends. Only that wish can be granted and
  marked, and the time-lapse draws it from the first frame.

### Starting a new season

- Choosing another stretch starts free play. "Start over" and "Play again" keep the season's last wish.
  A granted wish leads on to the table's next, and only free play leads on to the next stretch.
- A season is under way from its first throw until its verdict, and is never given up unless you're
  asked first. **The page's step for starting a new season waits for a yes if it finds the season under
  way.** That it judges this rightly, and that no button replaces a season in some other way, is only
  tested.

### What the browser keeps

- It keeps your best island on each stretch, and any season counts toward that. It marks each wish
  that's been granted, and a later failure never removes the mark.
- It keeps one season for all its tabs, until you start another. The season comes back grain for grain,
  with its last wish, or as free play if it was saved before there were wishes. If you leave during a
  day or the flood, you come back to the end of it.
- A page is behind when another has since saved a different season. One with the same throws and wish
  isn't behind, even if another page has judged that season.
- A page that's behind takes up the kept season, with its stretch and wish, when you return to it or
  click on it, and always before it acts on a throw or a button. **No season is saved unless that step
  has run first, and nothing is marked unless the page has found that it isn't behind.** That it judges
  this rightly, and looks again after a question, is only tested.
- Taking up a season withdraws any question about the old one. A throw that was aimed at the old
  picture is ignored and costs nothing, and so is one begun in the next half second, even by the keys.
- A page that can't save says so, and plays on with its own season until it's closed or reloaded. It
  saves that season at the next throw that finds room, unless another page has saved meanwhile. Then
  the other's season stays the kept one.

## Known faults

- With three lodges, the Mink Narrows button runs off a narrow phone.
- The button on the notice of a failed save has no visible label.
- A second tab that's opened during the flood judges the season, and the first can still change its
  wish and be judged again.
- A saved throw that's refused when it's played again is dropped without a word.
- Two floods that end at the same instant can lose a star or a best island.
- A browser that's killed may lose the latest throws.

## The code

    stet prove          # proves the claims
    stet test           # needs Chromium, and takes some minutes
    stet test --scripts # also runs test/, which resets Chromium's graphics
    stet release        # writes the site to site/dist

The program is in site/src. A rule is tested beside its code, as diary.stet is in diary.tests.

| Where | What it has |
|-|-|
| rules/ | The silt, the current, the islands, the wishes and the season, with their claims and no vars or views |
| game, clock, timelapse | The season on this page, the clock that runs it, and its playing back |
| aiming, touch, half_second | Whether a press is a throw, and where it's aimed |
| moves | What a throw or a button does to the season. wish_changes.tests has the changes of wish |
| diary, other_pages, records | The saved season, keeping in step with it, and the best islands and stars |
| scene, scene/, picture/ | The two canvases, how each thing is painted, and the oval's claim |
| app, panels/, advice, sounds | The words, controls and sounds round the creek, and the claims about the page |
| helpers.tests, sitting.tests, rules/plans.tests | What the tests share |

A season is saved as its throws, and played again when the page opens. So a change to the water, to a
stretch's ground or to a wish's stakes also changes the seasons that players have saved.

Claims, spec functions and the tests' models repeat some of the code and its numbers on purpose. Keep
them apart, or one slip would change both.

The page uses Stet's look, icons, dialog and tooltips. It leaves out extra/data_table, since the
ledger is eight fixed figures with nothing to sort. It leaves out tabs, whose arrow keys select at
once, since choosing a stretch or a wish can end the season. It leaves out menus, since there are only
three choices of wish, and their marks should be in sight. It leaves out shortcuts, since its only keys
belong to the creek while that has the focus.

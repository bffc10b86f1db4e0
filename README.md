# Mudballs in the Creek

A muskrat needs an island, and has twenty mudballs. Lob one into the creek, and watch a day of water
reshape it. Fast water carves, slow water drops its silt, and a well-placed lump gathers a sandbar.
After the last throw comes a flood, then a time-lapse of the season, and then the lodge, if enough
dry ground is left for one.

It's a web page written in Stet, and drawn on a 2D canvas. Stet's pages are experimental, and this
one has only been tried in Chromium.

    stet run --watch    # serves it, and prints the address
    stet test           # needs Node 22.15 or later, and Chromium
    stet test --scripts # also runs test/, which resets Chromium's graphics
    stet prove
    stet release        # writes the site to site/dist

## Playing

- **Throw** by clicking the water, or slide a finger to aim and let go. A second finger anywhere on
  the page calls the throw off, whichever lands or lifts first. By keys, Tab to the creek, aim with the
  arrows (Shift goes faster) and press Enter or Space.
- **A double click or double tap on a button throws nothing.** The creek ignores a press that begins
  within half a second of a click on any button, however long it's held. A later press counts, so a
  double click that's slower than that can still throw.
- **Show the current** tints the water that lifts silt red, and the water that drops it yellow.
- Until the first throw, an arrow shows which way the creek flows.
- Each morning, the island that counts has a dashed orange outline. If it ends too small, a violet oval
  shows what a lodge needs.
- There are three stretches of creek, where a lodge needs 240, 280 and 300 square feet.
- The browser keeps your best island on each, and your season until you start another. Leave during
  a day or the flood, and you come back to the end of it.
- **The browser keeps one season, for all its tabs.** A page that has fallen behind takes it up, with
  its stretch and wish, when you return to that page, and always before it acts on a throw or a button.
  Until then it saves and marks nothing. A question about the old season is withdrawn. A throw that was
  aimed at the old picture is ignored and costs nothing, and so is one begun in the next half second.
  A page with the same throws and wish isn't behind, even if another page has judged that season.
- **A page that can't save** says so, and plays on with its own season until it's closed or reloaded.
  It saves that season at the next throw that finds room, unless another page has saved meanwhile. Then
  the other's season stays the kept one.

## Wishes

Each stretch offers free play, which is the default, and two wishes, in which the current has to bring
the island to a marked spot. Places are (column, row), from 0 at the upstream end and the far bank.

| Stretch | Wish | Stakes | Buoy |
|-|-|-|-|
| Cattail Pool | The Long Tail | (66, 17) | |
| Cattail Pool | Stem to Stern | (8, 23), (68, 19) | |
| Heron Bend | Against the Stream | (8, 26) | |
| Heron Bend | The Front Door | (64, 17) | (44, 20) |
| Mink Narrows | Below the Neck | (72, 25) | (40, 22) |
| Mink Narrows | In the Neck | (40, 18) | |

- **Every wish is open from the start.** Until the verdict, choosing another, or free play, carries the
  season on. That asks nothing and costs nothing, however often it's done. The picture, the goal and
  the standing change at once. If it's morning, the muskrat explains the new wish until the next throw
  or a reload.
- **Two kinds of season can't carry on,** so the page asks whether to start a new one. One has thrown a
  mudball inside a rope of the wish that's chosen, even if it's still in the air. The other is being
  brought back with all twenty thrown, so its flood has already ended.
- **After the verdict,** choosing another wish or free play starts a new season. Choosing another
  stretch starts free play. "Start over" and "Play again" keep the wish that the season had last. A
  season under way is never given up unless the player is asked first.
- **A season is judged by the wish that it has when the flood ends.** Only that wish can be granted and
  marked, and the time-lapse draws it from the first frame.
- **Each stake is roped off.** A throw within five columns and five rows of it is refused and costs
  nothing. One that's just outside spreads mud inside the rope, but drops no grain within three. Aiming
  inside says why not. A buoy has no rope. None of them affects the water.
- **A stake is met** when its cell is part of the island that counts, **and a buoy** when its cell is
  under water at the morning's level. Each flies a pennant while it's met, and a list above the creek
  says how it stands. While the water runs, the list keeps pace with the island's area. The time-lapse
  draws them as they stood in each frame, judged at the morning's level, and the list stays as the
  season ended.
- **A wish is granted** exactly when, after the whole flood, the lodge is built and every stake and
  buoy is met. Otherwise the verdict gives every reason why not. A granted wish leads on to the
  table's next, and only free play leads on to the next stretch.
- **The browser marks each wish that's been granted,** and a later failure never removes the mark. Any
  season counts toward its stretch's best island. A saved season comes back with the wish that it had
  last, and one that was saved before there were wishes is free play.

## The rules

The creek is 80 cells by 44, and a cell is a square foot. The water runs in ticks: 120 on a fair day,
150 in rain and 420 in the flood.

The rules below are proved for any throws and any changes of wish. The proofs cover how a season is
worked out. They don't cover the page that takes your clicks, saves the season and shows it, except where
the last rule says so.

- **No grain is made or lost.** Silt is in whole grains, and no cell has fewer than none. What was
  there, was thrown and has washed in always equals what lies in the bed, is afloat and has washed
  out. Silt washes in only at the top of the creek, and out only at the bottom.
- **There are twenty mudballs,** one a day. Each adds exactly 1,250 grains, within two cells of its
  target. In the morning a throw is refused exactly when it's at grass or inside a rope, and open water
  is never grass. A refused throw changes nothing.
- **No mudball drops a grain within three columns and three rows of a stake,** even if it was thrown
  before the wish was chosen.
- **A wish never changes the creek.** The throws that it allows make the same creek as they do in free
  play, grain for grain.
- **Changing the wish changes nothing else.** The same throws go on to make the same creek, as long as
  both wishes allow them.
- **The wish can change until the flood ends,** to free play or to any wish of the same stretch, unless
  a mudball has landed inside that wish's ropes. Counting one that's still in the air, or still being
  brought back, is only tested.
- **Only fast water lifts silt, and only slow water drops it.** In each tick, a cell loses ground only
  if its water is fast, and gains only if it's slow. Ground that slides isn't counted, and the trickle
  through dry ground counts as water.
- **Only steep ground slides,** whatever the water's speed, and only down to the cell beside it. No
  tick changes the first row or the last, which are the backs of the banks.
- **Silt never floats upstream,** and each move takes it only to the next cell. No proof limits how
  many moves it makes in a tick.
- **The island is judged only after the whole flood.** By then all twenty mudballs are thrown, every
  day has run all its ticks in its own weather, and the flood has risen 40 grains and fallen back.
- **The time-lapse's frames are the season that was played:** the first ground, and then the ground
  after every 30th tick, in order, each with its own day and largest island. The last is the ground
  that's judged.
- **The lodge goes on the largest connected dry patch that touches neither bank,** as the ground
  stands when the season ends. It's built exactly when that patch is large enough. Otherwise the
  shortfall is exactly what's missing. The search for the patch always finishes, and follows the rule
  for ties below.
- **A wish is granted exactly when the lodge is built and every stake and buoy is met,** and never
  before the whole flood. Otherwise the reasons are the shortfall, if there is one, and each stake or
  buoy that isn't met. Each morning and at the end, the standing of each stake and buoy matches the
  ground, to the grain.
- **The meter's margin and the shortfall's oval are worked out right,** from the areas that they're
  given. The oval is true to a thousandth of a square foot.
- **A season under way is never given up unless the player is asked first.** Only part of this is
  proved. The page's step for starting a new season waits for a yes if the season is under way. No
  season is saved unless the step for taking up the kept one has run first, and nothing is marked unless
  the page has first found that it isn't behind. It's only tested that the page knows when a season is
  under way and when it's behind, that it takes up the right season, that it looks again after a
  question, and that no button replaces a season in some other way.

Nothing is proved about how fast the water runs in each cell. These things are only tested:

- The water's behavior: the same amount passes every column of a deep channel, fast water does lift
  silt and slow water does drop it, and floating silt keeps pace with the water, at no more than a
  column a tick. A lump gathers a bar, a dam is breached, and the flood wears islands down.
- That the meadow refuses a throw, that every stretch can be won, and that seasons of random throws
  run to their end.
- That the stakes and buoys are where the table says, that each wish can be granted, and that those six
  seasons make the creek that they did before there were wishes.
- That a season comes back, grain for grain and with its last wish, after a reload or in a new tab, and
  that a granted wish keeps its mark.
- That two pages play one season and drop none of its throws, through random throws, buttons, answers
  and reloads, after Back, and when storage is full.
- That the buttons carry a season on in the morning, with a mudball in the air, while the water runs, in
  the flood and while it's being brought back, and that only its last wish is marked, or drawn in any
  frame of the time-lapse. A season that has ended can't be judged again by way of a reload.
- That a mudball is spent only by a click, a key or a lone finger that was aimed at the creek, and not
  by a button's double click, a touch with a second finger anywhere, or a throw at an old picture.
- That the picture comes back, pixel for pixel, when the browser resets its graphics.
- All that the page does and shows, including that it keeps the water running. Tests throw by pointer,
  finger and keys, and read back the figures, the chart and pixels of the canvas. They play seasons
  that end with room to spare, exactly enough, one square foot short, far short and with no island.
  They measure the oval as it's painted, and read every frame's caption as the time-lapse plays, and
  the ground in five frames. They try touches with several fingers, and windows of many shapes. They
  read a wish's standing and verdict for each way of missing it, and look for its pennants in seven
  frames of the time-lapse.

Outside the search for the island, it isn't proved that nothing panics. An index or a sum that the
compiler can't show to be safe is checked at run time.

No test listens to the sound. The water is a game's model, with wakes but no eddies.

Where the brief is silent, these are the rules:

- The creek swells each day and falls by morning. Ground is dry if it reaches the morning's level.
- Cells are connected by their sides, and not by their corners. A pond in an island doesn't count.
- A bank is all the dry ground that's joined to a long edge of the picture. An island may meet a bank
  at a corner, or run off either end. Of two equal islands, the one that reaches nearer the far bank
  gets the lodge, or else the one that does so farther upstream.
- Silt may move several times in a tick, so a grain that strays toward the near bank can cross several
  rows.
- A trickle passes through dry ground, and wears it away if it's fast. That's how a dam is breached.
- A throw at the grass is refused and costs nothing. Mud may be thrown on dry sand or mud. Grass
  that has been washed away doesn't come back.
- It rains on days 4, 9, 13 and 17. The rules have no luck in them, so the same throws make the same
  island.

## Known faults

- With three lodges, the Mink Narrows button runs off a narrow phone.
- The button on the notice of a failed save has no visible label.
- A second tab that's opened during the flood judges the season, and the first can still change its
  wish and be judged again.
- A saved throw that's refused when it's played again is dropped without a word.
- Two floods that end at the same instant can lose a star or a best island.
- A browser that's killed may lose the latest throws.

## The code

All of it is in site/src, apart from the one test in test/ that needs a browser of its own.

| Where | What |
|-|-|
| rules/ | The silt, the current, the islands, the wishes and the season, with their claims. It has no vars or views. |
| game, aiming, timelapse, diary, records, sounds | The page's state |
| picture/ | How each thing is painted, and the oval's claim |
| scene, scene/ | The two canvases, and what goes on each |
| app, panels/, advice | The words and controls round the creek |

A season is saved as its throws, and played again when the page opens. So a change to the water, to a
stretch's ground or to a wish's stakes also changes the seasons that players have saved.

The page uses Stet's look, icons, dialog and tooltips. It leaves out extra/data_table, since the
ledger is eight fixed figures with nothing to sort. It leaves out tabs, whose arrow keys select at
once, since choosing a stretch or a wish can end the season. It leaves out menus, since there are only
three choices of wish, and their marks should be in sight. It leaves out shortcuts, since its only keys
belong to the creek while that has the focus.

import math { pi, tau }
import test_tabs { BrowserTab, TestColor, css, wait }
import ../helpers {
  choose, chosen_wish, color_of, open_game, paint_at, resume, text_of, throw, throw_each,
}
import ../rules/grid { Cell, cell_count, column_of, row_of }
import ../rules/plans {
  below_neck_two_short, door_joined_to_bank, door_silted_up, granting, in_pairs, one_heap, played,
  stern_one_grain_under, tail_cut_off,
}

with test_tabs

test "a large enough island gets the lodge, and the way on to the next stretch" {
  set_time_limit(5m)
  expected = played(:pool, in_pairs)
  some(:built(site)) = expected.outcome() else panic("this plan wins")
  area = expected.island.size

  tab = open_game()
  throw_each(tab, in_pairs)
  wait(20s)
  expect text_of(tab, "#verdict > *")
    == "The muskrat has a home! | An island of {area} sq ft was left, and a lodge needs 240."
  expect text_of(tab, "#margin") == "Room for a lodge, with {area - 240} to spare"
  expect color_of(tab, column_of(site), row_of(site), canvas: "#surface").a == 255
  expect paint_at(tab, column_of(site), row_of(site)) != :water

  // The chart's corners are measured down from its top, as is the line for what a lodge needs.
  goal = tab.attribute(css(".track line"), "y1")?.to_int() else panic("the chart has a line")
  corners = tab.attribute(css(".track polygon"), "points") else ""
  expect corners.starts_with("0,{goal + 240} ") and corners.contains(" 98,{goal + 240 - area} ")
  expect corners.contains(" 40,{goal + 240 - expected.snapshots[40].island.size} ")

  throw(tab, 5, 22)
  wait(1s)
  expect tab.texts(css("#ledger dd"))[2] == "25,000"

  tab.click("On to Heron Bend")
  wait(500ms)
  expect text_of(tab, "#left") == "20 mudballs left" and text_of(tab, "#area") == "0 of 280 sq ft"
  expect color_of(tab, column_of(site), row_of(site), canvas: "#surface").a < 255
  expect paint_at(tab, column_of(site), row_of(site)) == :water
  tab.reload()
  expect text_of(tab, "#pool small") == "Best: {area} sq ft"
}

// Measures the oval by looking at each cell round the place where it should be. It looks twice in
// each, since one row of looks could run along the oval's flat side and see nothing but its edge.
fn expect_oval(tab: BrowserTab, area: Int, column: F64, row: F64) {
  box = tab.bounding_box(css("#surface"))
  var inside = List<Cell>(), on_edge = 0
  for cell in 0..cell_count {
    (x, y) = (F64(column_of(cell)), F64(row_of(cell)))
    if (x - column).abs() > 20.0 or (y - row).abs() > 7.0 { continue }
    for down in [0.25, 0.75] {
      color =
        tab.color_at(css("#surface"), (x + 0.5) * box.width / 80.0, (y + down) * box.height / 44.0)

      // The wash is cream and its edge is violet, where the water's streaks are white. Where the
      // edge only tints a pixel, the wash shows through it on the inside.
      if is_violet(color) and color.a > 128 {
        on_edge += 1
      } else if (color.r >= 240 and 180 < color.b <= 251) or (is_violet(color) and color.g > 120) {
        inside.push(cell)
      }
    }
  }

  looks = 2 * area
  expect inside.size <= looks <= inside.size + on_edge and on_edge < looks / 10
  expect average(inside, column_of).is_near(column, 0.5)
    and average(inside, row_of).is_near(row, 0.5)
}

fn is_violet(color: TestColor) -> Bool { color.b > color.g + 20 and color.r > color.g }

// Goes all the way round an oval in mid-creek. The island's outline is orange, and has gaps.
fn expect_unbroken_edge(tab: BrowserTab, area: Int) {
  scale = tab.bounding_box(css("#surface")).width / 80.0
  half_width = (F64(area) / (3.0 * pi)).sqrt()
  for step in 0..90 {
    angle = tau * F64(step) / 90.0
    (x, y) = (40.0 + 3.0 * half_width * angle.cos(), 22.0 + half_width * angle.sin())
    expect is_violet(tab.color_at(css("#surface"), x * scale, y * scale))
  }
}

fn average(cells: [Cell], measure: fn(Cell) -> Int) -> F64 {
  F64(cells.sum(measure)) / F64(cells.size)
}

test "an island that's too small gets no lodge, and the shortfall is shown" {
  set_time_limit(5m)
  island = played(:pool, one_heap).island
  area = island.size

  tab = open_game()
  tab.store(:local, "mudballs.records", `{"best_areas": {"pool": 239}}`)
  throw_each(tab, one_heap)
  wait(14s)
  expect text_of(tab, "#verdict h2") == "No lodge: {240 - area} sq ft short"
  expect text_of(tab, "#verdict p") == "An island of {area} sq ft was left, and a lodge needs 240."

  // The meter's whole length stands for one and a half lodges.
  share = tab.bounding_box(css(".filled")).width / tab.bounding_box(css(".meter")).width
  expect share.is_near(F64(area) / 360.0, 0.01)

  // The oval of what was needed is a faint wash over the island.
  expect 0 < color_of(tab, 32, 22, canvas: "#surface").a < 100
  expect_oval(tab, 240, average(island, column_of), average(island, row_of))
  expect text_of(tab, "#pool small") == "Best: 239 sq ft"
  expect text_of(tab, ".verdict button") == "Play again"
  tab.click("Play again")
  expect text_of(tab, "#left") == "20 mudballs left" and text_of(tab, "#area") == "0 of 240 sq ft"
}

test "with no island left, all that this stretch's lodge needs is shown in mid-creek" {
  set_time_limit(5m)
  tab = open_game()
  choose(tab, css("#narrows"))
  throw_each(tab, one_heap)
  wait(4s)
  tab.type("Time-lapse", "98")
  wait(500ms)
  expect text_of(tab, "#verdict > *")
    == "No lodge: 300 sq ft short | No island was left, and a lodge needs 300."
  expect text_of(tab, ".needed") == "What a lodge needs"
  expect_oval(tab, 300, 39.5, 21.5)
  expect_unbroken_edge(tab, 300)
  expect text_of(tab, ".stretches small") == "Wide and gentle | Winding and brisk | Best: 0 sq ft"
  tab.click("Play again")
  expect text_of(tab, "#left") == "20 mudballs left" and text_of(tab, "#area") == "0 of 300 sq ft"
}

// A search found this plan, whose last throw decides the island's last square foot.
fn close_call(last_column: Int) -> Text {
  "14: 20 24; 19: 20 24; 24: 20 24; 14:{" 22".repeat(13)}; {last_column}: 22"
}

test "an island that's exactly large enough gets the lodge, and the whole page agrees" {
  set_time_limit(5m)
  tab = open_game()
  tab.store(:local, "mudballs.records", `{"best_areas": {"pool": 239, "bend": 7}}`)
  throw_each(tab, close_call(2))
  wait(4s)
  expect text_of(tab, "#area") == "240 of 240 sq ft"
  expect text_of(tab, "#margin") == "Room for a lodge, with 0 to spare"
  expect text_of(tab, "#verdict h2") == "The muskrat has a home!"
  expect tab.count(css(".filled.enough")) == 1 and tab.count(css("#pool svg")) == 1
  expect text_of(tab, ".stretches small") == "Best: 240 sq ft | Best: 7 sq ft | Pinched and fierce"
}

test "an island that's one square foot short gets no lodge, and the whole page agrees" {
  set_time_limit(5m)
  tab = open_game()
  throw_each(tab, close_call(1))
  wait(4s)
  expect text_of(tab, "#area") == "239 of 240 sq ft"
  expect text_of(tab, "#margin") == "1 short of a lodge"
  expect text_of(tab, "#verdict h2") == "No lodge: 1 sq ft short"
  expect tab.count(css(".filled.enough")) == 0 and tab.count(css("#pool svg")) == 0
}

test "a granted wish is announced, and leads on to the next in the table" {
  set_time_limit(5m)
  tab = open_game()
  resume(tab, :stem_to_stern, granting(:stem_to_stern))
  expect text_of(tab, "#verdict > *")
    == "The wish is granted! | An island of 451 sq ft was left, and a lodge needs 240."
  expect text_of(tab, "#standing li")
    == "Upstream stake: on the island | Downstream stake: on the island"
  expect text_of(tab, "#advice").contains("just where I wished") and tab.count(css(".granted")) == 1
  expect text_of(tab, ".verdict button") == "Play again | Next wish: Against the Stream"
  tab.click("Next wish: Against the Stream")
  expect text_of(tab, "header [aria-pressed=true] strong") == "Heron Bend"
  expect chosen_wish(tab) == "Against the Stream"
  expect text_of(tab, "#left") == "20 mudballs left"
}

test "the last wish has no next, and playing again keeps it" {
  set_time_limit(5m)
  tab = open_game()
  resume(tab, :in_neck, granting(:in_neck))
  expect text_of(tab, "#verdict h2") == "The wish is granted!"
  expect text_of(tab, "#area") == "335 of 300 sq ft"
    and text_of(tab, ".verdict button") == "Play again"
  tab.click("Play again")
  expect chosen_wish(tab) == "In the Neck"
  expect text_of(tab, "#left") == "20 mudballs left"
}

fn expect_denied(tab: BrowserTab, headline: Str, reasons: Str, standing: Str) {
  expect text_of(tab, "#verdict h2") == headline and text_of(tab, "#reasons") == reasons
  expect text_of(tab, "#standing li") == standing
  expect text_of(tab, ".verdict button") == "Play again" and tab.count(css(".granted")) == 0
}

test "a lodge alone doesn't grant a wish, but its island counts as the stretch's best" {
  set_time_limit(5m)
  headline = "A lodge, but the wish isn't granted"
  tab = open_game()
  resume(tab, :stem_to_stern, stern_one_grain_under)
  expect_denied(
    tab,
    headline,
    "The downstream stake is 1 grain under water.",
    "Upstream stake: on the island | Downstream stake: 1 grain under water",
  )
  expect text_of(tab, "#advice").contains("not quite the island I wished for")
  resume(tab, :front_door, door_silted_up)
  expect_denied(tab, headline, "The buoy is aground.", "Stake: on the island | Buoy: aground")
  expect text_of(tab, ".stretches small")
    == "Best: 440 sq ft | Best: 310 sq ft | Pinched and fierce"
}

test "with no lodge, the verdict gives the shortfall and every other reason" {
  set_time_limit(5m)
  headline = "No lodge, and the wish isn't granted"
  dry = "dry, but not on the island"
  tab = open_game()
  resume(tab, :below_neck, below_neck_two_short)
  expect_denied(tab, headline, "The lodge is 2 sq ft short.", "Stake: on the island | Buoy: afloat")
  resume(tab, :long_tail, tail_cut_off)
  expect_denied(tab, headline, "The lodge is 86 sq ft short. The stake is {dry}.", "Stake: {dry}")
  resume(tab, :front_door, door_joined_to_bank)
  expect_denied(
    tab,
    headline,
    "The lodge is 280 sq ft short. The stake is {dry}.",
    "Stake: {dry} | Buoy: afloat",
  )
}

// What the water does to the ground: it lifts silt, carries it, drops it and undercuts the banks.
import ./current { Current }
import ./grid {
  Cell, are_beside, cell_at, cell_count, column_of, columns, nearest_cell, row_of, rows, waterline,
}
import ./islands { is_back_of_bank }
import ./silt { Grains, Silt, nothing_floats_upstream, sand_slope }
import ./stretches { Stretch }
import ./weather { Water }

pub const mudball_grains = 1250

// Water faster than `fast` lifts sand, and water slower than `slow` drops it. Mud takes more.
pub const fast = 0.53
pub const slow = 0.27
const fast_for_mud = 0.58

// The share of a cell's floating silt that strays to each side in a tick. It's how a wake is fed.
const straying = 0.075

// The steepest that mud can stand, in grains from one cell to the next.
const mud_slope = 40
const undercut_slope = 22

// Grass grows on the first banks, from this height up.
pub const grass_line = waterline + 14

// Turns fractions into whole grains. It rounds up just often enough to be right on average, so a
// weak current still moves a grain now and then.
type Rounder { nudge: F64 = 0.0 }

fn Rounder.whole(edit self, amount: F64) -> Grains {
  @nudge += 0.6180339887
  if @nudge >= 1.0 { @nudge -= 1.0 }
  (amount + @nudge).to_int_clamped(0, 1_000_000)
}

// How a tick left the creek.
pub data Stage { water: Water, bed: List<Grains>, mud: List<Grains>, turf: List<Grains> }

pub type Creek {
  pub readonly stretch: Stretch,
  pub readonly silt: Silt,
  pub readonly current: Current = Current(),
  pub readonly water: Water = Water {},
  pub readonly first_bed: List<Grains>,
  // Each cell is sticky mud up to this height, and loose sand above it.
  pub readonly mud: List<Grains>,
  // What's left of the first bed.
  pub readonly turf: List<Grains>,
  rounder: Rounder = Rounder {},
  // The creek at the start, and after each tick since. Only proofs keep this.
  pub readonly history: ProofOnly<List<Stage>>,
}
  claim @first_bed.size == cell_count and @turf.size == cell_count and @mud.size == cell_count
  // Turf is never above the ground, so there's no grass in open water.
  claim every cell in 0..cell_count { @turf[cell] <= min(@silt.bed[cell], @first_bed[cell]) }
  // Nor is mud, which the page would paint as dry land where there's water.
  claim every cell in 0..cell_count { @mud[cell] <= @silt.bed[cell] }
  // Grass that has been washed away doesn't come back.
  claim every method {
    every cell in 0..cell_count { @turf[cell] <= (old @turf)[cell] }
  }
  claim every method { @stretch == old @stretch and @first_bed == old @first_bed }
  claim every method { nothing_floats_upstream(old @silt, @silt) }
  claim every method except [tick] {
    identical(@current, old @current)
      and identical(@water, old @water)
      and identical(@history, old @history)
  }

pub fn Creek.new(stretch: Stretch) -> Creek {
  claim result.silt.thrown == 0 and result.silt.at_start == result.first_bed.sum()
  claim result.silt.bed == result.first_bed and result.turf == result.first_bed

  first_bed = stretch.first_bed()
  mud: List<Grains> = first_bed.map(height => if height > waterline - 35 { height } else { 0 })
  var current = Current()
  for _ in 0..120 { current.follow(first_bed, waterline, stretch.discharge) }
  Creek {
    stretch,
    silt: Silt(first_bed),
    current,
    turf: first_bed,
    first_bed,
    mud,
    history: proof_only([Stage { water: Water {}, bed: first_bed, mud, turf: first_bed }]),
  }
}

pub spec fn Creek.stage(self) -> Stage {
  Stage { water: @water, bed: @silt.bed, mud: @mud, turf: @turf }
}

pub fn Creek.is_grassy(self, cell: Cell) -> Bool { @turf[cell] >= grass_line }

// The target has risen by a dome's height, and nothing has changed more than two cells from it.
pub spec fn has_landed_at(target: Cell, before: Silt, after: Silt) -> Bool {
  after.bed[target] >= before.bed[target] + 90 and every cell in 0..cell_count {
    if is_within_two(cell, target) {
      after.bed[cell] >= before.bed[cell]
    } else {
      after.bed[cell] == before.bed[cell]
    }
  }
}

spec fn is_within_two(a: Int, b: Int) -> Bool {
  (a % columns - b % columns).abs() <= 2 and (a / columns - b / columns).abs() <= 2
}

// A mudball flattens into a dome that's five cells across.
pub fn Creek.splat(edit self, target: Cell) {
  claim @silt.thrown == old @silt.thrown + mudball_grains
  claim @silt.bed.sum() == old @silt.bed.sum() + mudball_grains
  claim has_landed_at(target, old @silt, @silt)

  for part in 0..25 {
    (right, down) = (part % 5 - 2, part / 5 - 2)
    cell = nearest_cell(column_of(target) + right, row_of(target) + down)
    grains = 10 * (9 - right * right - down * down)
    @silt.heap(cell, grains)

    // The spatter in the four corners is too thin to bind.
    if grains > 10 { @mud[cell] = @silt.bed[cell] }
  }
}

// Slides apart, ground has only been lost under fast water, and only been gained under slow water.
spec fn follows_the_current(before: Silt, after: Silt, current: Current) -> Bool {
  every cell in 0..cell_count {
    suits_speed(after.bed_but_for_slides(cell) - before.bed_but_for_slides(cell), current, cell)
  }
}

spec fn suits_speed(gain: Int, current: Current, cell: Cell) -> Bool {
  if gain < 0 { current.speed(cell) > fast } else if gain > 0 { current.speed(cell) < slow }
}

spec fn has_only_slid(before: Silt, after: Silt) -> Bool {
  every cell in 0..cell_count {
    after.bed_but_for_slides(cell) == before.bed_but_for_slides(cell)
  }
}

// The backs of the banks are just as they were.
spec fn spares_the_backs(before: Silt, after: Silt) -> Bool {
  every cell in 0..cell_count {
    if is_back_of_bank(cell) { after.bed[cell] == before.bed[cell] }
  }
}

pub fn Creek.tick(edit self, water: Water) {
  claim @silt.thrown == old @silt.thrown and @silt.at_start == old @silt.at_start
  claim follows_the_current(old @silt, @silt, @current)
  claim identical(@water, water) and identical(@history, old @history + [@stage()])
  claim spares_the_backs(old @silt, @silt)

  @water = water
  @current.trail_wakes(cell => obstacle(@silt.bed[cell], @mud[cell], @first_bed[cell], water.level))
  @current.follow(@silt.bed, water.level, @stretch.discharge * water.strength)
  @feed()

  // Going upstream keeps a grain from being carried along twice. The backs of the banks are left
  // out, since roots hold them.
  for column in reverse 0..columns {
    for row in 1..rows - 1 {
      cell = cell_at(column, row)
      @lift_or_drop(cell)
      if @silt.afloat[cell] > 0 { @drift(cell) }
      if column > 0 { @slump(cell, cell - 1) }
      if row > 1 { @slump(cell, cell - columns) }
    }
  }

  @history = proof_only(@history + [@stage()])
}

// How strong a wake a cell starts. Thrown mud is blunt, and stops the water more than sand does.
fn obstacle(ground: Grains, mud: Grains, first_ground: Grains, level: Int) -> F64 {
  if ground <= first_ground { return 0.0 }
  lump = fraction(mud - first_ground) * fraction(ground + 65 - level)
  bar = 0.42 * fraction(ground - first_ground - 20)
  max(lump, bar)
}

// A height as a share of the creek's usual depth.
fn fraction(height: Int) -> F64 { F64(height.clamp(0, 50)) / 50.0 }

// Muddy water comes in from upstream, most of it where the creek is deep and quick.
fn Creek.feed(edit self) {
  claim has_only_slid(old @silt, @silt) and @silt.bed == old @silt.bed

  for row in 1..rows - 1 {
    cell = cell_at(0, row)
    inflow = @current.along[cell] * fraction(@water.level - @silt.bed[cell] - 10)
    @silt.wash_in(cell, @rounder.whole(6.0 * @water.muddiness * inflow))
  }
}

fn Creek.is_sandy(self, cell: Cell) -> Bool { @silt.bed[cell] > @mud[cell] }

fn Creek.lift_or_drop(edit self, cell: Cell) {
  // Only fast water lifts silt, and only slow water drops it.
  claim if @silt.bed[cell] < old @silt.bed[cell] { @current.speed(cell) > fast }
  claim if @silt.bed[cell] > old @silt.bed[cell] { @current.speed(cell) < slow }
  claim follows_the_current(old @silt, @silt, @current)
  claim if not is_back_of_bank(cell) { spares_the_backs(old @silt, @silt) }

  speed = @current.speed(cell)
  load = F64(@silt.afloat[cell])
  if speed > fast {
    (needed, softness) = if @is_sandy(cell) { (fast, 5.0) } else { (fast_for_mud, 2.5) }

    // Water that's already thick with silt takes up less.
    @silt.lift(cell, @rounder.whole(softness * min(speed - needed, 0.6) - 0.03 * load))
    wear_down(edit @mud[cell], edit @turf[cell], @silt.bed[cell])
  } else if speed < slow {
    // Silt builds up to just under the surface. Where the water has gone, all of it is stranded.
    room = @water.level - 1 - @silt.bed[cell]
    sinking = @rounder.whole(0.12 * load * (1.0 - speed / slow))
    @silt.settle(cell, if room < 0 { @silt.afloat[cell] } else { min(sinking, room) })
  }
}

fn Creek.drift(edit self, cell: Cell) {
  claim has_only_slid(old @silt, @silt) and @silt.bed == old @silt.bed

  along = max(@current.along[cell], 0.0)
  across = @current.across[cell]
  load = F64(@silt.afloat[cell]) / max(1.0, along + across.abs() + 2.0 * straying)
  @carry(cell, cell - columns, load * (straying + max(-across, 0.0)))
  @carry(cell, cell + columns, load * (straying + max(across, 0.0)))
  if column_of(cell) == columns - 1 {
    @silt.wash_out(cell, @rounder.whole(load * along))
  } else {
    @carry(cell, cell + 1, load * along)
  }
}

fn Creek.carry(edit self, from: Cell, to: Cell, amount: F64) {
  proved require are_beside(from, to) and to % columns >= from % columns

  if @silt.bed[to] < @water.level { @silt.carry(from, to, @rounder.whole(amount)) }
}

// Ground that's too steep slides down. Fast water at the foot of a mud bank undercuts it.
fn Creek.slump(edit self, a: Cell, b: Cell) {
  proved require are_beside(a, b)
  claim has_only_slid(old @silt, @silt)
  claim if not is_back_of_bank(a) and not is_back_of_bank(b) { spares_the_backs(old @silt, @silt) }

  slope = (@silt.bed[a] - @silt.bed[b]).abs()
  if slope <= sand_slope { return }
  (high, low) = if @silt.bed[a] > @silt.bed[b] { (a, b) } else { (b, a) }
  limit = if @is_sandy(high) {
    sand_slope
  } else if @current.speed(low) > fast {
    undercut_slope
  } else {
    mud_slope
  }

  if slope > limit {
    @silt.slide(high, low, (slope - limit).ceil_div(8))
    wear_down(edit @mud[high], edit @turf[high], @silt.bed[high])
  }
}

fn wear_down(edit mud: Grains, edit turf: Grains, ground: Grains) {
  mud = min(mud, ground)
  turf = min(turf, ground)
}

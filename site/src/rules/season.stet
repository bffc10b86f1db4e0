// A season is twenty days, each begun by a mudball, and then the flood.
//
// The claims and spec functions here write out their numbers on purpose, such as 5 for a rope, 30
// ticks between snapshots and 120 in a fair day. If they used the code's names, a slip in one would
// change the rule and its proof together. wish_proofs.stet has the claims that compare two seasons.
import ./creek { Creek, Stage, grass_line, has_landed_at, mudball_grains }
import ./grid { Cell, cell_count, waterline }
import ./islands { largest_island }
import ./lodge { Outcome, outcome_for }
import ./silt { Grains }
import ./standing { Marker, WishOutcome, lists_the_standing, markers_of, wish_outcome_for }
import ./stretches { Stretch }
import ./weather { Weather, weather_on }
import ./wishes { Wish, is_near_a_stake, is_offered, is_roped_off }

pub const mudballs = 20
pub const flood_day = mudballs + 1

// Every day's length is a multiple of this, so each ends with a snapshot.
const ticks_between_snapshots = 30

pub type Phase = aiming | flowing | over

pub data Snapshot {
  // This is 0 before the first throw.
  day: Int,
  level: Int,
  bed: List<Grains>,
  mud: List<Grains>,
  turf: List<Grains>,
  island: List<Cell>,
}

pub type Season {
  pub readonly creek: Creek,
  // This is none in free play.
  pub readonly wish: Wish?,
  pub readonly phase: Phase = :aiming,
  pub readonly day: Int = 1,
  pub readonly tick: Int = 0,
  pub readonly throws: List<Cell> = [],
  // The largest island, as it would be with the water at its morning level.
  pub readonly island: List<Cell>,
  pub readonly snapshots: List<Frozen<Snapshot>>,
}
  claim is_offered(@wish, @creek.stretch)
  // There's one throw a day, and all twenty are made before the flood.
  claim 1 <= @day <= flood_day and @throws.size <= mudballs
  claim @throws.size == if @phase is :aiming { @day - 1 } else { min(@day, mudballs) }
  claim if @phase is :aiming { @day <= mudballs }
  claim if @phase is :over { @day == flood_day }
  // No mud has been added but what was thrown.
  claim @creek.silt.thrown == @throws.size * mudball_grains
  claim every target in @throws { not is_near_a_stake(@wish, target, 5) }
  // Whenever the water is at rest, the island is that of the ground as it stands.
  claim @phase is :flowing or @island == largest_island(@creek.silt.bed)
  // The creek has run every tick of every day so far, in order and in that day's weather.
  claim 0 <= @tick < weather_on(@day).ticks
  claim @creek.history.size
    == 1 + ticks_before(if @phase is :over { @day + 1 } else { @day }) + @tick
  claim follows_the_forecast(@creek.history)
  // It only rests between days, when the water has fallen.
  claim @phase is :flowing or (@tick == 0 and @creek.water.level == waterline)
  // The time-lapse has the start and every 30th tick since, in order, and nothing else.
  claim @snapshots.size == 1 + (@creek.history.size - 1) / 30
  claim every frame, snapshot in @snapshots { shows(snapshot, @creek.history, 30 * frame) }
  // It runs from the first ground to the ground as it stands, and ends with the island that counts.
  claim @snapshots[0].bed == @creek.first_bed
  claim @phase is :flowing
    or @snapshots.last() is some(last) and last.bed == @creek.silt.bed and last.island == @island
  // Nothing that has happened is ever rewritten.
  claim every method {
    @creek.stretch == old @creek.stretch
      and @creek.first_bed == old @creek.first_bed
      and (old @throws).is_prefix_of(@throws)
      and (old @snapshots).is_prefix_of(@snapshots)
  }
  // The wish changes only by choice, and never once the flood has ended.
  claim every method except [change_wish] { @wish == old @wish }
  claim every method {
    if old @phase is :over { @wish == old @wish }
  }

// A fair day has 120 ticks, a rainy one has 30 more, and the flood has 300 more.
spec fn ticks_before(day: Int) -> Int {
  rainy_days = [4, 9, 13, 17].count(rainy => rainy < day)
  120 * (day - 1) + 30 * rainy_days + if day > 21 { 300 } else { 0 }
}

spec fn follows_the_forecast(history: [Stage]) -> Bool {
  every day in 1..=flood_day {
    every at in 0..history.size {
      if ticks_before(day) < at <= ticks_before(day + 1) {
        identical(history[at].water, weather_on(day).water_at(at - ticks_before(day)))
      }
    }
  }
}

// The latest 420 ticks are the whole flood, which has crested and fallen again.
spec fn ends_with_the_flood(history: [Stage]) -> Bool {
  start = history.size - 1 - 420
  start >= 0
    and history[start + 210].water.level == waterline + 40
    and history[start + 420].water.level == waterline
    and every tick in 1..=420 {
      identical(history[start + tick].water, Weather.flood.water_at(tick))
    }
}

// Whether a snapshot is of the creek as it was after this many ticks.
spec fn shows(snapshot: Snapshot, history: [Stage], ticks: Int) -> Bool {
  stage = history.get(ticks) else return false
  ticks_before(snapshot.day) < ticks <= ticks_before(snapshot.day + 1)
    and snapshot.bed == stage.bed
    and snapshot.mud == stage.mud
    and snapshot.turf == stage.turf
    and snapshot.level == (if snapshot.day == flood_day { stage.water.level } else { waterline })
    and snapshot.bed.size == cell_count
    and snapshot.island == largest_island(snapshot.bed)
}

pub fn Season.new(stretch: Stretch, wish: Wish? = none) -> Season {
  require is_offered(wish, stretch)
  claim result.creek.stretch == stretch and result.phase is :aiming and result.throws.is_empty()
  claim result.wish == wish

  creek = Creek(stretch)
  island = largest_island(creek.silt.bed)
  Season { snapshots: [snapshot_of(creek, 0, island)], creek, wish, island }
}

// Only the flood's rise is recorded, since the daily one would make a time-lapse flicker.
fn snapshot_of(creek: Creek, day: Int, island: [Cell]) -> Frozen<Snapshot> {
  level = if day == flood_day { creek.water.level } else { waterline }
  Frozen.of(Snapshot { day, level, bed: creek.silt.bed, mud: creek.mud, turf: creek.turf, island })
}

pub fn Season.weather(self) -> Weather { weather_on(@day) }
pub fn Season.mudballs_left(self) -> Int { mudballs - @throws.size }

// Mud on the grass would be wasted, and only the creek may build by a stake.
pub fn Season.can_throw(self, target: Cell) -> Bool {
  spec is_allowed = @phase is :aiming and not is_near_a_stake(@wish, target, 5)
  claim result == (is_allowed and @creek.turf[target] < grass_line)

  // Each morning, a throw outside the ropes is taken at open water, or wherever the creek first
  // ran.
  claim if is_allowed and @creek.silt.bed[target] < waterline { result }
  claim if is_allowed and @creek.first_bed[target] < waterline { result }

  @phase is :aiming and not @creek.is_grassy(target) and not is_roped_off(@wish, target)
}

pub fn Season.throw(edit self, target: Cell) {
  claim if old @can_throw(target) {
    @throws == old @throws + [target]
      and @phase is :flowing
      and has_landed_at(target, old @creek.silt, @creek.silt)
  } else {
    identical(self, old self)
  }

  // No mudball drops a grain within three columns and three rows of a stake.
  claim every cell in 0..cell_count {
    if is_near_a_stake(@wish, cell, 3) { @creek.silt.bed[cell] == (old @creek.silt.bed)[cell] }
  }

  if not @can_throw(target) { return }
  @creek.splat(target)
  @throws.push(target)
  @phase = :flowing
}

// Whether the season can carry on under this wish. `yet_to_land` has the throws that the player has
// made and the season hasn't yet taken. The ropes hold for every throw, or a player could heap mud
// on a stake and then choose its wish.
pub fn Season.can_change_wish(self, wish: Wish?, yet_to_land: [Cell] = []) -> Bool {
  claim result
    == (@phase is not :over
      and (if wish is some(chosen) { chosen.stretch == @creek.stretch })
      and (every target in @throws { not is_near_a_stake(wish, target, 5) })
      and (every target in yet_to_land { not is_near_a_stake(wish, target, 5) }))

  @phase is not :over
    and is_offered(wish, @creek.stretch)
    and not @throws.any(target => is_roped_off(wish, target))
    and not yet_to_land.any(target => is_roped_off(wish, target))
}

pub fn Season.change_wish(edit self, wish: Wish?) {
  require @can_change_wish(wish)
  claim @wish == wish and identical(self, Season { ..old self, wish: @wish })

  @wish = wish
}

// Runs the water for one tick.
pub fn Season.flow(edit self) {
  // Each call moves the day on, and a day has only so many ticks, so every day ends.
  claim if old @phase is :flowing {
    identical(@creek.history, old @creek.history + [@creek.stage()])
  } else {
    identical(self, old self)
  }

  if @phase is not :flowing { return }
  weather = @weather()
  @tick += 1
  @creek.tick(weather.water_at(@tick))
  if @tick % ticks_between_snapshots != 0 { return }

  @island = largest_island(@creek.silt.bed)
  @snapshots.push(snapshot_of(@creek, @day, @island))
  if @tick < weather.ticks { return }

  @tick = 0
  if @day == flood_day {
    @phase = :over
  } else {
    @day += 1
    if @day <= mudballs { @phase = :aiming }
  }
}

pub fn Season.outcome(self) -> Outcome? {
  claim if @phase is :over {
    result == outcome_for(largest_island(@creek.silt.bed), @creek.stretch.lodge_area)
  } else {
    result is none
  }

  // The island is never judged with a mudball in hand, or before the flood has come and gone.
  claim if result is not none { @throws.size == 20 and @creek.silt.thrown == 20 * 1250 }
  claim if result is not none {
    ends_with_the_flood(@creek.history) and @creek.water.level == waterline
  }

  if @phase is :over { outcome_for(@island, @creek.stretch.lodge_area) } else { none }
}

// The stakes and the buoy as they stood in a snapshot. Free play has none.
pub fn Season.markers_in(self, snapshot: Snapshot) -> List<Marker> {
  require snapshot.bed.size == cell_count
  claim match @wish {
    some(wish) => lists_the_standing(result, wish, snapshot.bed, snapshot.island)
    none => result.is_empty()
  }

  markers_of(@wish else return [], snapshot.bed, snapshot.island)
}

// While the water runs, these keep pace with the island, which is found for each snapshot.
pub fn Season.markers(self) -> List<Marker> {
  claim if @phase is not :flowing and @wish is some(wish) {
    lists_the_standing(result, wish, @creek.silt.bed, largest_island(@creek.silt.bed))
  }

  @markers_in(@snapshots[@snapshots.size - 1])
}

pub fn Season.wish_outcome(self) -> WishOutcome? {
  spec bed = @creek.silt.bed
  spec island = largest_island(bed)
  claim (result is not none) == (@phase is :over and @wish is not none)

  // It's granted exactly when the lodge is built, and every stake and buoy is met.
  claim if @phase is :over and @wish is some(wish) {
    (result is some(:granted))
      == (island.size >= wish.stretch.lodge_area
        and (every stake in wish.stakes { island.has(stake) })
        and (if wish.buoy is some(buoy) { bed[buoy] < waterline }))
  }

  // Otherwise every reason is given, and no other.
  claim if result is some(:denied(reasons)) {
    short = @creek.stretch.lodge_area - island.size
    (if short > 0 { reasons.missing == short } else { reasons.missing is none })
      and reasons.unmet == @markers().filter(marker => marker.standing is not :on_island | :afloat)
  }

  // No wish is granted before the flood has tried it, or with a stake under water.
  claim if result is some(:granted) and @wish is some(wish) {
    ends_with_the_flood(@creek.history) and every stake in wish.stakes { bed[stake] >= waterline }
  }

  if @wish is none { return none }
  wish_outcome_for(try @outcome(), @markers())
}

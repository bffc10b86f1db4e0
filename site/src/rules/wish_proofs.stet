// Proofs that a wish, or a change of wish, never changes the creek. Two seasons start alike, and
// every tick, throw and change of wish keeps them so. None of this runs.
//
// Numbers are written out here on purpose, as they are in season.stet's claims.
import ./grid { Cell }
import ./season { Season }
import ./wishes { Wish, is_near_a_stake }

spec fn are_alike_but_for_wish(a: Season, b: Season) -> Bool {
  identical(a.creek, b.creek)
    and (a.phase, a.day, a.tick) == (b.phase, b.day, b.tick)
    and a.throws == b.throws
    and a.island == b.island
}

// These three let a claim compare what a step does to two seasons.
fn after_throw(take season: Season, target: Cell) -> Season {
  season.throw(target)
  season
}

fn after_tick(take season: Season) -> Season {
  season.flow()
  season
}

fn after_change(take season: Season, wish: Wish?) -> Season {
  // allow(slow-guard): only claims call this, so the guard never runs.
  season.change_wish(wish)
  season
}

pub proof fn a_wish_starts_as_free_play_does(wish: Wish) {
  claim if Season(wish.stretch, wish: wish) returns wished and Season(wish.stretch) returns free {
    are_alike_but_for_wish(wished, free)
  }
}

pub proof fn free_play_takes_any_throw_that_a_wish_does(
  wished: Season,
  free: Season,
  target: Cell,
) {
  require are_alike_but_for_wish(wished, free) and free.wish is none
  claim if wished.can_throw(target) { free.can_throw(target) }
}

// Whatever their wishes, two seasons stay alike when one changes its wish, and at each tick and
// each throw that both take. Either may be free play.
pub proof fn carrying_on_keeps_the_creek(changed: Season, kept: Season, wish: Wish?, target: Cell) {
  require are_alike_but_for_wish(changed, kept)
  claim if changed.can_change_wish(wish) and after_change(changed, wish) returns carried_on {
    are_alike_but_for_wish(carried_on, kept)
  }

  claim if after_tick(changed) returns a and after_tick(kept) returns b {
    are_alike_but_for_wish(a, b)
  }

  claim if changed.can_throw(target)
      and kept.can_throw(target)
      and after_throw(changed, target) returns a
      and after_throw(kept, target) returns b {
    are_alike_but_for_wish(a, b)
  }
}

// A change of wish never loses the player a mudball that's in the air.
pub proof fn a_mudball_in_the_air_still_lands(season: Season, wish: Wish?, target: Cell) {
  require season.can_throw(target) and season.can_change_wish(wish, yet_to_land: [target])
  claim if after_change(season, wish) returns carried_on { carried_on.can_throw(target) }
}

// A mudball spreads two cells from its target. So even one that was thrown under an earlier wish
// has dropped no grain within three columns and three rows of this wish's stakes.
pub proof fn no_earlier_throw_reaches_a_stake(season: Season, target: Cell, cell: Cell) {
  require season.throws.has(target) and is_near_a_stake(season.wish, cell, 3)
  claim (cell % 80 - target % 80).abs() > 2 or (cell / 80 - target / 80).abs() > 2
}

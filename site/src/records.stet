// The largest island that has outlasted the flood on each stretch, and the wishes that have been
// granted, kept in this browser.
import json { Json }
import storage
import ./diary
import ./game
import ./rules/stretches { Stretch }
import ./rules/wishes { Wish }

data Records { best_areas: Map<Text, Int> = Map() }
Records is Json

live saved = storage.slot("mudballs.records", Records {})

pub fn best_on(stretch: Stretch) -> Int? { @saved.value.best_areas.get(stretch.name) }

pub fn note(stretch: Stretch, area: Int) {
  @saved.change(
    it => it.best_areas[stretch.name] = max(area, it.best_areas.get(stretch.name) else 0)
  )
}

data Grants { wishes: List<Wish> = [] }
Grants is Json

// These have their own slot, since a tab that still runs an older page would drop a new field.
live grants = storage.slot("mudballs.grants", Grants {})

pub fn was_granted(wish: Wish) -> Bool { @grants.value.wishes.has(wish) }

pub fn note_granted(wish: Wish) {
  @grants.change(it => if not it.wishes.has(wish) { it.wishes.push(wish) })
}

// A season that was left during the flood ends as the page catches up.
task note_ending {
  run while game.season.phase is :over

  if diary.is_behind() { return }
  note(game.season.creek.stretch, game.season.island.size)
  if game.is_granted and game.season.wish is some(wish) { note_granted(wish) }
}

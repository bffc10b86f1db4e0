// The largest island that has outlasted the flood on each reach, kept in this browser.
import json { Json }
import storage
import ./rules/reaches { Reach }

data Records { best_areas: Map<Text, Int> = Map() }
Records is Json

live saved = storage.slot("mudballs.records", Records {})

pub fn best_on(reach: Reach) -> Int? { @saved.value.best_areas.get(reach.name) }

pub fn note(reach: Reach, area: Int) {
  @saved.change(it => it.best_areas[reach.name] = max(area, it.best_areas.get(reach.name) else 0))
}

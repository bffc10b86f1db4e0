// The season so far, kept in this browser. The rules have no luck in them, so its throws are enough
// to play it again.
import json { Json }
import storage
import ./rules/grid { Cell }
import ./rules/season { mudballs }
import ./rules/stretches { Stretch }
import ./rules/wishes { Wish, is_offered }

pub data Diary { stretch: Stretch = :pool, wish: Wish? = none, throws: List<Cell> = [] }
  where throws.size <= mudballs and is_offered(wish, stretch)

// Seasons that players have saved call the stretch a "reach".
Diary is Json { stretch as "reach" }

// Every page in the browser shares this one.
live stored = storage.slot("mudballs.latest_season", Diary {})

// The season as this page last read or wrote it.
pub var known = @stored.value

// Whether another page has saved a season since. After a save has failed, the slot holds on to this
// page's value, so a page is never behind while it has throws that it couldn't save.
pub fn is_behind() -> Bool {
  @stored.read_again()
  @stored.found is some(found) and found != @known
}

pub fn read_back() -> Diary {
  @known = @stored.value
  @known
}

// Unlike `set`, `change` won't erase what another page saved while this one couldn't.
pub fn write(diary: Diary) {
  @stored.change(it => it = copy diary)
  @known = diary
}

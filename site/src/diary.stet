// The season so far, kept in this browser. The rules have no luck in them, so its throws are enough
// to play it again.
import json { Json }
import storage
import ./rules/grid { Cell }
import ./rules/reaches { Reach }
import ./rules/season { mudballs }
import ./rules/wishes { Wish, is_offered }

pub data Diary { reach: Reach = :pool, wish: Wish? = none, throws: List<Cell> = [] }
  where throws.size <= mudballs and is_offered(wish, reach)

Diary is Json

// Each tab has its own, so that a reload never brings back another tab's season.
live own = storage.slot("mudballs.season", Diary {}, area: :session, shows_notice: false)
live latest = storage.slot("mudballs.latest_season", Diary {})

pub fn read_back() -> Diary { @own.found else @latest.value }

pub fn write(diary: Diary) {
  @own.set(diary)
  @latest.set(diary)
}

task adopt_latest { @own.set(read_back()) }

// The season that this page is playing, with the throws that have yet to land in it. The player
// changes it through moves.stet, and clock.stet runs it.
import ./diary { Diary }
import ./rules/grid { Cell }
import ./rules/season { Season, mudballs }
import ./rules/wishes { Wish, is_offered }

// A mudball in the air. Its progress runs from 0 to 1.
pub data Flight { target: Cell, progress: F64 = 0.0 }

// What can keep a season from carrying on under another wish.
pub type Obstacle = ended | other_stretch | rope

pub var season = Season(diary.known.stretch, wish: diary.known.wish)
pub var flight: Flight? = none

// Whether the wish was changed this morning, with no throw since.
pub var is_wish_new = false

// The throws of a saved season that have yet to be played again.
var backlog = diary.known.throws

pub live outcome = @season.outcome()
pub live wish_outcome = @season.wish_outcome()
pub live is_granted = @wish_outcome is some(:granted)
pub live markers = @season.markers()
pub live is_catching_up = not @backlog.is_empty()
pub live is_ready = @season.phase is :aiming and @flight is none and not @is_catching_up

live yet_to_land = if @flight is some(ball) { @backlog + [ball.target] } else { @backlog }
pub live mudballs_left = @season.mudballs_left() - @yet_to_land.size

// A season is under way from its first throw until its verdict shows.
pub live is_under_way = @mudballs_left < mudballs and @outcome is none

// One that's being brought back with every mudball thrown will stop only at its verdict. So it has
// ended, though it's under way until that shows.
live has_ended = @outcome is not none or (@is_catching_up and @mudballs_left == 0)

pub fn as_diary() -> Diary {
  Diary {
    stretch: @season.creek.stretch,
    wish: @season.wish,
    throws: @season.throws + @yet_to_land,
  }
}

// The season begins on day 1, and any throws that it has are then played again.
pub fn replace_season(saved: Diary) {
  @season = Season(saved.stretch, wish: saved.wish)
  @flight = none
  @backlog = saved.throws
  @is_wish_new = false
}

pub fn obstacle_to(wish: Wish?) -> Obstacle? {
  if @has_ended { return :ended }
  if not is_offered(wish, @season.creek.stretch) { return :other_stretch }
  if @season.can_change_wish(wish, yet_to_land: @yet_to_land) { none } else { :rope }
}

pub fn change_wish(wish: Wish?) {
  @season.change_wish(wish)
  @is_wish_new = @season.phase is :aiming and @flight is none
}

// Puts a mudball in the air, and returns false if the throw is refused.
pub fn launch(target: Cell) -> Bool {
  if not @is_ready or not @season.can_throw(target) { return false }
  @flight = Flight { target }
  @is_wish_new = false
  true
}

// Moves the mudball this share of its whole flight, and lands it at the end.
pub fn fly(share: F64) {
  ball = @flight else panic("no mudball is in the air")
  progress = ball.progress + share
  if progress < 1.0 {
    @flight = Flight { ..ball, progress }
  } else {
    @season.throw(ball.target)
    @flight = none
  }
}

pub fn flow() { @season.flow() }

pub fn replay_a_day() {
  @season.throw(@backlog.remove(0))
  while @season.phase is :flowing { @season.flow() }
}

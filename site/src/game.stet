// The season that's being played.
import widgets/dialog
import ./advice { thrown_inside_rope }
import ./diary { Diary }
import ./half_second
import ./rules/grid { Cell }
import ./rules/reaches { Reach }
import ./rules/season { Season, mudballs }
import ./rules/wishes { Wish }
import ./sounds

// A mudball in the air. Its progress runs from 0 to 1.
pub data Flight { target: Cell, progress: F64 = 0.0 }

pub var season = Season(diary.known.reach, wish: diary.known.wish)
pub var flight: Flight? = none

// Whether the wish was changed this morning, with no throw since.
pub var is_wish_new = false

// The throws of a saved season that have yet to be played again.
var backlog = diary.known.throws

pub live outcome = @season.outcome()
pub live wish_outcome = @season.wish_outcome()
pub live is_granted = @wish_outcome is some(:granted)
pub live markers = @season.markers()
pub live is_catching_up = not @backlog.is_empty()
pub live is_ready = @season.phase is :aiming and @flight is none and not @is_catching_up

live yet_to_land = if @flight is some(ball) { @backlog + [ball.target] } else { @backlog }
pub live mudballs_left = @season.mudballs_left() - @yet_to_land.size
pub live is_under_way = @mudballs_left < mudballs and @outcome is none

fn save() {
  throws = @season.throws + @yet_to_land
  diary.write(Diary { reach: @season.creek.reach, wish: @season.wish, throws })
}

fn show(saved: Diary) {
  @season = Season(saved.reach, wish: saved.wish)
  @flight = none
  @backlog = saved.throws
  @is_wish_new = false
}

// Takes up the kept season if this page has fallen behind it, and returns whether it had.
fn take_up() -> ignorable Bool {
  if not diary.is_behind() { return false }
  ask_to_start.stop()
  show(diary.read_back())
  half_second.note_take_up()
  true
}

// A page that's only in sight stays behind, or it would judge a season whose flood is still running
// in another window.
task take_up_on_return {
  loop {
    await Window.wait_for(["focus", "pageshow", "visibilitychange", "click"])
    if Window.is_visible() { take_up() }
  }
}

fn start(reach: Reach, wish: Wish?) {
  show(Diary { reach, wish })
  save()
}

action ask_to_start(reach: Reach, wish: Wish?, why: Text = "") {
  skip if running

  if @is_under_way {
    is_sure = await dialog.confirm(
      "Give up this season?",
      detail: "{why} The mud that you've thrown will be lost.".trim(),
      accept: "Give it up",
      decline: "Keep playing",
    )

    // Another page may have played on while the question was open.
    if take_up() or not is_sure { return }
  }

  start(reach, wish)
}

pub fn start_over() {
  take_up()
  ask_to_start(@season.creek.reach, @season.wish)
}

pub fn choose_reach(reach: Reach) {
  take_up()
  if reach != @season.creek.reach { ask_to_start(reach, none) }
}

pub fn move_on(reach: Reach, wish: Wish?) {
  take_up()
  ask_to_start(reach, wish)
}

pub fn choose_wish(wish: Wish?) {
  take_up()
  if wish == @season.wish { return }

  // The season that has just been taken up may be on another stretch than the button's.
  reach = wish?.reach else @season.creek.reach

  // A saved season with every mudball thrown comes back past its flood, and keeps its verdict.
  has_ended = @outcome is not none or (@is_catching_up and @mudballs_left == 0)
  if has_ended or reach != @season.creek.reach {
    ask_to_start(reach, wish)
  } else if @season.can_change_wish(wish, yet_to_land: @yet_to_land) {
    @season.change_wish(wish)
    @is_wish_new = @season.phase is :aiming and @flight is none
    save()
  } else {
    ask_to_start(reach, wish, why: thrown_inside_rope)
  }
}

// `pressed_at` is the time stamp of the press that began the throw.
pub fn fling(target: Cell, pressed_at: F64) {
  take_up()
  if half_second.was_aimed_at_old_season(pressed_at) { return }
  if @is_ready and @season.can_throw(target) {
    @flight = Flight { target }
    @is_wish_new = false
    save()
    sounds.whoosh()
  }
}

// Moves the mudball this share of its whole flight, and lands it at the end.
pub fn fly(share: F64) {
  ball = @flight else panic("no mudball is in the air")
  progress = ball.progress + share
  if progress < 1.0 {
    @flight = Flight { ..ball, progress }
  } else {
    @season.throw(ball.target)
    @flight = none
  }
}

pub fn flow() { @season.flow() }

pub fn replay_a_day() {
  @season.throw(@backlog.remove(0))
  while @season.phase is :flowing { @season.flow() }
}

// What the player can do to the season, by a throw or a button. Whatever changes it is saved.
import widgets/dialog
import ./advice { thrown_inside_rope }
import ./diary { Diary }
import ./game
import ./half_second
import ./other_pages
import ./rules/grid { Cell }
import ./rules/reaches { Reach }
import ./rules/wishes { Wish }
import ./sounds

// `pressed_at` is the time stamp of the press that began the throw.
pub type Move =
  | throw(target: Cell, pressed_at: F64)
  | choose_wish(Wish?)
  | choose_reach(Reach)
  | start_over
  | move_on(Reach, Wish?)

// Every move comes through here, so none is made in a season that has fallen behind.
pub fn make(move: Move) {
  other_pages.take_up()
  match move {
    :throw(target, pressed_at) => throw(target, pressed_at)
    :choose_wish(wish) => if wish != game.season.wish { choose_wish(wish) }
    :choose_reach(reach) => if reach != game.season.creek.reach { ask_to_start(reach, none) }
    :start_over => ask_to_start(game.season.creek.reach, game.season.wish)
    :move_on(reach, wish) => ask_to_start(reach, wish)
  }
}

fn throw(target: Cell, pressed_at: F64) {
  if half_second.was_aimed_at_old_season(pressed_at) { return }
  if game.launch(target) {
    save()
    sounds.whoosh()
  }
}

// The season carries on if it can. Otherwise a new one starts on the wish's own reach, which may
// not be that of a season that has just been taken up.
fn choose_wish(wish: Wish?) {
  reach = wish?.reach else game.season.creek.reach
  match game.obstacle_to(wish) {
    none => {
      game.change_wish(wish)
      save()
    }
    some(:rope) => ask_to_start(reach, wish, why: thrown_inside_rope)
    some(:ended | :other_reach) => ask_to_start(reach, wish)
  }
}

action ask_to_start(reach: Reach, wish: Wish?, why: Text = "") {
  skip if running

  if game.is_under_way {
    is_sure = await dialog.confirm(
      "Give up this season?",
      detail: "{why} The mud that you've thrown will be lost.".trim(),
      accept: "Give it up",
      decline: "Keep playing",
    )

    // Another page may have played on while the question was open.
    if other_pages.take_up() or not is_sure { return }
  }

  start(reach, wish)
}

pub fn withdraw_question() { ask_to_start.stop() }

fn start(reach: Reach, wish: Wish?) {
  game.replace_season(Diary { reach, wish })
  save()
}

fn save() { diary.write(game.as_diary()) }

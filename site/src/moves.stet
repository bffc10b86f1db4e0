// What the player can do to the season, by a throw or a button. Whatever changes it is saved.
import widgets/dialog
import ./advice { thrown_inside_rope }
import ./diary { Diary }
import ./game
import ./half_second
import ./other_pages
import ./rules/grid { Cell }
import ./rules/stretches { Stretch }
import ./rules/wishes { Wish }
import ./sounds

// `pressed_at` is the time stamp of the press that began the throw.
pub type Move =
  | throw(target: Cell, pressed_at: F64)
  | choose_wish(Wish?)
  | choose_stretch(Stretch)
  | start_over
  | move_on(Stretch, Wish?)

// Every move comes through here, so none is made in a season that has fallen behind.
pub fn make(move: Move) {
  other_pages.take_up()
  match move {
    :throw(target, pressed_at) => throw_at(target, pressed_at)
    :choose_wish(wish) => choose_wish(wish)
    :choose_stretch(stretch) => choose_stretch(stretch)
    :start_over => ask_to_start(game.season.creek.stretch, game.season.wish)
    :move_on(stretch, wish) => ask_to_start(stretch, wish)
  }
}

fn throw_at(target: Cell, pressed_at: F64) {
  if half_second.was_aimed_at_old_season(pressed_at) { return }
  if game.launch(target) {
    save()
    sounds.whoosh()
  }
}

// The season carries on if it can. Otherwise a new one starts on the wish's own stretch, which may
// not be that of a season that has just been taken up.
fn choose_wish(wish: Wish?) {
  if wish == game.season.wish { return }
  stretch = wish?.stretch else game.season.creek.stretch
  match game.obstacle_to(wish) {
    none => {
      game.change_wish(wish)
      save()
    }
    some(:rope) => ask_to_start(stretch, wish, why: thrown_inside_rope)
    some(:ended | :other_stretch) => ask_to_start(stretch, wish)
  }
}

fn choose_stretch(stretch: Stretch) {
  if stretch != game.season.creek.stretch { ask_to_start(stretch, none) }
}

action ask_to_start(stretch: Stretch, wish: Wish?, why: Text = "") {
  skip if running

  if game.is_under_way {
    is_sure = await dialog.confirm(
      "Give up this season?",
      detail: "{why} The mud that you've thrown will be lost.".trim(),
      accept: "Give it up",
      decline: "Keep playing",
    )

    // Another page may have played on while the question was open.
    if other_pages.take_up() or not is_sure { return }
  }

  start(stretch, wish)
}

pub fn withdraw_question() { ask_to_start.stop() }

fn start(stretch: Stretch, wish: Wish?) {
  game.replace_season(Diary { stretch, wish })
  save()
}

fn save() { diary.write(game.as_diary()) }

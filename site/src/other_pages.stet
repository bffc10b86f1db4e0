// Keeps this page in step with the browser's other pages, which all play one season.
import ./diary
import ./game
import ./half_second
import ./moves

// Takes up the kept season if this page has fallen behind it, and returns whether it had.
pub fn take_up() -> ignorable Bool {
  if not diary.is_behind() { return false }
  moves.withdraw_question()
  game.replace_season(diary.read_back())
  half_second.note_take_up()
  true
}

// A page that's only in sight stays behind, or it would judge a season whose flood is still running
// in another window.
//
// A click anywhere counts as a return too. The other events may not come to a window that was in
// sight all along, and a button that makes no move, such as "Pause", doesn't look for itself.
task take_up_on_return {
  loop {
    await Window.wait_for(["focus", "pageshow", "visibilitychange", "click"])
    if Window.is_visible() { take_up() }
  }
}

// Moves the season along as frames pass: the mudball flies, the water runs, and a saved season is
// brought back.
import ./game
import ./sounds

const ticks_a_second = 50.0
const flight_seconds = 0.6
const hurried_pace = 4.0

pub var is_hurried = false

// The fraction of a tick that the last frame left over.
var ticks_due = 0.0

pub fn toggle_hurry() { @is_hurried = not @is_hurried }

// Returns the seconds since the frame before. A hidden tab gets no frames, so the gap is limited.
pub fn next_frame(edit last_frame: F64) -> F64 {
  now = await Window.next_frame()
  min(now - replace(edit last_frame, now), 250.0) / 1000.0
}

// A whole season takes seconds to work out, so it's done a day to a frame, with the page in view.
task catch_up {
  run while game.is_catching_up

  while game.is_catching_up {
    _ = await Window.next_frame()
    game.replay_a_day()
  }
}

task keep_time {
  run while game.flight is not none or game.season.phase is :flowing

  var last_frame = await Window.next_frame()
  loop {
    seconds = await next_frame(edit last_frame)
    if game.flight is none { run_water(seconds) } else { fly(seconds) }
  }
}

fn fly(seconds: F64) {
  game.fly(seconds / flight_seconds)
  if game.flight is none { sounds.plop() }
}

fn run_water(seconds: F64) {
  @ticks_due += seconds * ticks_a_second * if @is_hurried { hurried_pace } else { 1.0 }
  while @ticks_due >= 1.0 {
    @ticks_due -= 1.0
    game.flow()
  }

  if game.outcome is some(outcome) {
    sounds.finale(if game.season.wish is none { outcome is :built(_) } else { game.is_granted })
  }
}

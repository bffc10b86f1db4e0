// Plays the season back once the flood is over.
import ./game

const frame_time = 90ms

pub var frame = 0
pub var is_playing = false

pub live last_frame = game.season.snapshots.size - 1
pub live is_at_end = game.season.phase is :over and @frame == @last_frame

pub live snapshot = if game.season.phase is :over {
  game.season.snapshots.get(@frame)
} else {
  none
}

// The stakes and the buoy as they stood in the frame that's showing, or else as they stand now.
pub live markers = if @snapshot is some(shown) {
  game.season.markers_in(shown)
} else {
  game.markers
}

task begin_after_flood {
  restart on game.season.phase

  @frame = 0
  @is_playing = game.season.phase is :over
}

task play {
  run while @is_playing

  while @frame < @last_frame {
    await sleep(frame_time)
    @frame += 1
  }

  @is_playing = false
}

pub fn toggle() {
  if @is_at_end { @frame = 0 }
  @is_playing = not @is_playing
}

pub fn go_to(wanted: Int) {
  @frame = wanted.clamp(0, @last_frame)
  @is_playing = false
}

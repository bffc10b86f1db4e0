// The time-lapse's controls. The slider runs over a chart of the island's area.
import icons { Icon }
import ../game
import ../timelapse
import ./calendar { day_name }

pub view Player() {
  snapshot = timelapse.snapshot else return

  <div class="player card">
    <button on.click={timelapse.toggle()}>
      if timelapse.is_playing {
        <Icon name={icons.pause}/>"Pause"
      } else {
        <Icon name={icons.play}/>"Play"
      }
    </button>
    <div class="track">
      <AreaChart/>
      <input
        type="range"
        aria-label="Time-lapse"
        aria-valuetext={day_name(snapshot.day)}
        min="0"
        max={timelapse.last_frame}
        value={timelapse.frame}
        on.input={timelapse.go_to(value)}
      />
    </div>
    <p id="moment"><strong>{day_name(snapshot.day)}</strong>" {snapshot.island.size} sq ft"</p>
  </div>
}

view AreaChart() {
  areas = game.season.snapshots.map(snapshot => snapshot.island.size)
  needed = game.season.creek.stretch.lodge_area
  top = max(needed, areas.max() else 0) + 20
  points = List.filled_by(areas.size, frame => "{frame},{top - areas[frame]}").join(" ")

  <svg viewBox="0 0 {timelapse.last_frame} {top}" preserveAspectRatio="none" aria-hidden="true">
    <polygon points="{points} {timelapse.last_frame},{top}"/>
    <line x1="0" x2={timelapse.last_frame} y1={top - needed} y2={top - needed}/>
  </svg>
}

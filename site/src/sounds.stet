// A plop for each mudball, and a few notes for the end of the season.
import browser
import storage

live muting = storage.slot("mudballs.muted", false)
pub live is_muted = @muting.value

var audio: AudioContext? = none

pub fn toggle() { @muting.set(not @is_muted) }

// A browser only lets sound start in answer to a press, so the throw's whoosh is what starts it.
pub fn whoosh() {
  if @audio is none and window.supports("AudioContext") { @audio = AudioContext() }
  play(260.0, 520.0, length: 0.25, loudness: 0.03)
}

pub fn plop() {
  play(210.0, 55.0, length: 0.25, loudness: 0.3)
  for bubble in 1..=3 {
    pitch = F64(350 + Random.below(350))
    play(pitch, 2.0 * pitch, delay: 0.08 * F64(bubble), length: 0.09, loudness: 0.06)
  }
}

pub fn finale(is_won: Bool) {
  tune = if is_won { [392.0, 494.0, 587.0, 784.0] } else { [392.0, 349.0, 311.0, 262.0] }
  for beat, pitch in tune { play(pitch, pitch, delay: 0.17 * F64(beat)) }
}

// Plays a tone that slides from one pitch to another as it dies away.
fn play(from: F64, to: F64, delay: F64 = 0.0, length: F64 = 0.7, loudness: F64 = 0.1) {
  context = @audio else return
  if @is_muted { return }
  start = context.current_time + delay
  tone = OscillatorNode(context)
  tone.frequency.set_value_at_time(from, start)
  tone.frequency.exponential_ramp_to_value_at_time(to, start + length)
  volume = GainNode(context)
  volume.gain.set_value_at_time(loudness, start)
  volume.gain.exponential_ramp_to_value_at_time(0.001, start + length)
  tone.connect(volume)
  volume.connect(context.destination)
  tone.start(start)
  tone.stop(start + length)
}

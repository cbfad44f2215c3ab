// The night's sounds, which are all made on the spot.
import browser
import ./rules/branches { Branch, arm_of, ring }
import ./saved
import ./sea/event { Event }

// Each arm has a note of a pentatonic scale, in hertz, so any run of catches makes a tune.
const arm_notes = [293.66, 329.63, 369.99, 440.0, 493.88]

// Notes closer together than this many seconds are dropped, so that a big haul isn't a din.
const shortest_gap = 0.06

var audio: AudioContext? = none
var last_note_at = 0.0

// A browser only allows sound after a click or a key press, so call this from one.
// A phone also suspends it while the page is hidden.
pub action wake() {
  overlap if running

  if @audio is none and window.supports("AudioContext") { @audio = AudioContext() }
  context = @audio else return

  // If the browser refuses, the night is played in silence.
  await context.resume() catch _ { return }
}

pub fn play(event: Event) {
  if saved.is_muted { return }
  context = @audio else return
  if context.state != :running { return }
  match event {
    :snared(_, branch) => chime(context, branch)
    :gripped(_, _) => tone(context, 150.0, 210.0, volume: 0.07, seconds: 0.12)
    :torn(_) => tone(context, 420.0, 70.0, volume: 0.16, seconds: 0.22)
    :slipped(_) => tone(context, 210.0, 150.0, volume: 0.05, seconds: 0.3)
    :shrugged(_) => tone(context, 130.0, 260.0, volume: 0.1, seconds: 0.5)
    :swallowed => {}
  }
}

// The outer branches ring an octave higher.
fn chime(context: AudioContext, branch: Branch) {
  if context.current_time - @last_note_at < shortest_gap { return }
  @last_note_at = context.current_time
  pitch = arm_notes[arm_of(branch)] * (if ring(branch) >= 3 { 2.0 } else { 1.0 })
  tone(context, pitch, pitch, volume: 0.05, seconds: 1.1)
}

// A soft note that slides from one pitch to another as it dies away.
fn tone(context: AudioContext, from: F64, to: F64, volume: F64 = 0.1, seconds: F64 = 1.0) {
  now = context.current_time
  wave = OscillatorNode(context, type: :sine)
  wave.frequency.set_value_at_time(from, now)
  wave.frequency.exponential_ramp_to_value_at_time(to, now + seconds)
  loudness = GainNode(context)
  loudness.gain.set_value_at_time(0.0, now)
  loudness.gain.linear_ramp_to_value_at_time(volume, now + 0.008)
  loudness.gain.exponential_ramp_to_value_at_time(0.0005, now + seconds)
  wave.connect(loudness)
  loudness.connect(context.destination)
  wave.start(now)
  wave.stop(now + seconds)
}

// The page's sounds. Everything that they say is shown too.
import browser
import storage

live muted = storage.slot("cellar-to-attic-muted", false)
pub live is_muted = @muted.value

// A browser allows sound only after a click or a key press, so this is made for the first tone.
var audio: AudioContext? = none

pub fn toggle() { @muted.set(not @is_muted) }

pub fn buzz() { play(196.0, 0.12, is_harsh: true) }

pub fn footsteps() {
  for step in 0..6 {
    play(if step % 2 == 0 { 110.0 } else { 130.0 }, 0.07, delay: 0.14 * F64(step))
  }
}

pub fn blown_fuse() { play(55.0, 0.5, is_harsh: true) }

pub fn fanfare() {
  for note, frequency in [261.6, 329.6, 392.0, 523.3, 659.3, 784.0, 1046.5] {
    play(frequency, 0.6, delay: 0.4 + 0.22 * F64(note))
  }
}

// The times are in seconds.
fn play(frequency: F64, length: F64, delay: F64 = 0.0, is_harsh: Bool = false) {
  if @is_muted { return }
  if @audio is none and window.supports("AudioContext") { @audio = AudioContext() }
  context = @audio else return

  start = context.current_time + delay
  tone = OscillatorNode(
    context,
    frequency: frequency,
    type: if is_harsh { :sawtooth } else { :triangle },
  )
  volume = GainNode(context)
  volume.gain.set_value_at_time(if is_harsh { 0.08 } else { 0.18 }, start)
  volume.gain.linear_ramp_to_value_at_time(0.0, start + length)
  tone.connect(volume)
  volume.connect(context.destination)
  tone.start(start)
  tone.stop(start + length)
}

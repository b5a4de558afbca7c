// The game's sounds, which are all notes on a synthesized wooden xylophone.
import browser
import storage

const semitones_in_scale = [0, 2, 4, 7, 9]
const lowest_pitch = 98.0

live muted = storage.slot("wax-prints.muted", false)
pub live is_on = not @muted.value

// A browser allows sound only after a press, so this is made for the first note.
var audio: AudioContext? = none

pub fn toggle() { @muted.set(@is_on) }

// Each meter strikes the next key up, so the tune quickens as the bolt does.
pub fn mark_meter(meter: Int) { strike(4 + meter, 0.07) }

pub fn shove() { strike(2, 0.15) }
pub fn thud() { strike(0, 0.35) }

// Each sale of a chain starts higher than the one before.
pub fn ring_sale(chain: Int) {
  for beat, key in [10, 12, 13, 15] { strike(key + chain * 2, 0.14, delay: F64(beat) * 0.09) }
}

fn strike(key: Int, loudness: F64, delay: F64 = 0.0) {
  if not @is_on { return }
  if @audio is none and window.supports("AudioContext") { @audio = AudioContext() }
  context = @audio else return
  start = context.current_time + delay
  tone = OscillatorNode(context, frequency: pitch_of(key), type: :triangle)
  volume = GainNode(context)
  volume.gain.set_value_at_time(loudness, start)
  volume.gain.exponential_ramp_to_value_at_time(0.001, start + 0.35)
  tone.connect(volume)
  volume.connect(context.destination)
  tone.start(start)
  tone.stop(start + 0.35)
}

fn pitch_of(key: Int) -> F64 {
  semitones = key / 5 * 12 + semitones_in_scale[key % 5]
  lowest_pitch * (2.0).pow(F64(semitones) / 12.0)
}

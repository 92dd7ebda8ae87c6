// The sound of wet batter on hot iron.
import browser
import random

const sample_rate = 44_100
const loop_length = 4 * sample_rate

pub var is_on = false

// A browser allows sound only after a click or a key press, so this is made when it's turned on.
var volume: GainNode? = none

pub fn toggle() {
  if @volume is none and window.supports("AudioContext") { @volume = start_silently() }
  @is_on = not @is_on and @volume is not none
}

// `loudness` goes from 0 to 1. The sound dies away unless this is called again soon, so a hidden
// tab falls quiet.
pub fn sustain(loudness: F64) {
  Speaker.sound_at(if @is_on { loudness } else { 0.0 })
}

// It's a port so that a test can listen.
pub port Speaker {
  sound_at(loudness: F64)
}

pub data WebAudio {}

pub WebAudio is Speaker {
  fn sound_at(self, loudness: F64) { set_volume(loudness) }
}

fn set_volume(loudness: F64) {
  node = @volume else return
  now = node.context.current_time
  node.gain.cancel_scheduled_values(now)
  node.gain.set_target_at_time(loudness * 0.5, now, 0.08)
  node.gain.set_target_at_time(0, now + 0.5, 0.1)
}

fn start_silently() -> GainNode {
  context = AudioContext()
  recording = AudioBuffer(length: loop_length, sample_rate: sample_rate)
  recording.copy_to_channel(crackle(), 0)
  source = AudioBufferSourceNode(context, buffer: recording, loop_value: true)
  filter = BiquadFilterNode(context, type: :bandpass, frequency: 5000, q: 0.5)
  node = GainNode(context, gain: 0)
  source.connect(filter)
  filter.connect(node)
  node.connect(context.destination)
  source.start()
  node
}

// A soft hiss, and the pops of about sixty bubbles a second. Most of them are faint.
fn crackle() -> List<F32> {
  var rng = random.new(1), pop = 0.0, samples = List<F32>()
  for _ in 0..loop_length {
    pop = if rng.below(sample_rate) < 60 { rng.float().powi(5) } else { pop * 0.99 }
    samples.push(F32((rng.float() * 2 - 1) * (0.12 + pop * 0.88)))
  }

  samples
}

// When a step or a readout is due. Steps are all the same length, however often the frames come.
import ./rules/kitchen { steps_per_second }

pub const step_seconds = 1.0 / F64(steps_per_second)

const ms_per_readout = 120.0

// A frame usually lasts one step, or half of one, give or take a little. With no time in hand, that
// little would leave one frame without its step and give the next two, and the picture would
// judder. A quarter of a step is as far as can be from both a whole step and a half.
const spare_steps = 0.25

// A hidden tab gets no frames, so no frame makes up for more than this.
const most_steps_per_frame = 4.0

// A frame's time is in milliseconds.
pub type Pace {
  last_frame: F64,
  next_readout: F64 = 0,
  unspent_seconds: F64 = spare_steps * step_seconds,
}

pub fn Pace.new(first_frame: F64) -> Pace { Pace { last_frame: first_frame } }

// The time that passes in a pause is never made up.
pub fn Pace.note_frame(edit self, now: F64, is_paused: Bool = false) {
  if not is_paused {
    most_seconds = (most_steps_per_frame + spare_steps) * step_seconds
    @unspent_seconds = min(@unspent_seconds + (now - @last_frame) / 1000.0, most_seconds)
  }

  @last_frame = now
}

// Returns false if there's no time left for one.
pub fn Pace.take_step(edit self) -> Bool {
  if @unspent_seconds < step_seconds { return false }
  @unspent_seconds -= step_seconds
  true
}

// Returns false if it's too soon after the last one.
pub fn Pace.take_readout(edit self, is_urgent: Bool = false) -> Bool {
  if @last_frame < @next_readout and not is_urgent { return false }
  @next_readout = @last_frame + ms_per_readout
  true
}

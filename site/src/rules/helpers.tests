// A player who makes whole crepes by the rules, and reads the advice as they go.
import math { tau }
import shading { direction, vec2 }
import ./batter { specks_per_ml }
import ./burner { Flame }
import ./judge { Verdict }
import ./kitchen { Hand, steps_per_second }
import ./readout { Advice, Readout }
import ./shift { Shift }

// That's about as often as the page shows it.
const steps_per_look = 6

// `heard` has each piece of advice once for each time that it came up.
pub data Player { shift: Shift, heard: List<Advice> = [] }

// Pours the whole ladle, at this part of the way to the right rim.
pub fn Player.new(flame: Flame = :medium, pours_at: F32 = 0) -> Player {
  var shift = Shift()
  shift.set_flame(flame)
  while shift.kitchen.stage == :pouring {
    shift.step(Hand { at: vec2(pours_at, 0), is_pressed: true })
  }

  Player { shift }
}

pub fn Player.advice(self) -> Advice { Readout.of(@shift).advice }

pub fn Player.torn_ml(self) -> F64 {
  F64(@shift.kitchen.batter.scraps_on_rake) / F64(specks_per_ml)
}

fn Player.step(edit self, hand: Hand) {
  @shift.step(hand)
  if @shift.kitchen.steps_in_stage() % steps_per_look != 0 { return }
  advice = @advice()
  if @heard.last() != advice { @heard.push(advice) }
}

// A spiral from a tenth of the way to the rim, out to `reach`.
pub fn Player.rake(edit self, turns: Int, seconds: Int, reach: F32) {
  steps = seconds * steps_per_second
  for step in 0..=steps {
    progress = F32(step) / F32(steps)
    radius = 0.1 + progress * (reach - 0.1)
    @step(Hand { at: direction(progress * F32(turns) * tau) * radius, is_pressed: true })
  }
}

pub fn Player.rest(edit self, time: Duration) {
  for _ in 0..time.ms() * steps_per_second / 1000 { @step(Hand {}) }
}

// Waits until they're told to flip or serve, or that it's burning.
pub fn Player.wait_until_told(edit self) {
  while @heard.last() is not some(:flip | :serve | :burning) { @rest(100ms) }
}

// Flips at once, and waits for the crepe to land.
pub fn Player.flip(edit self) {
  expect @shift.obey(:flip_or_serve) is none
  @rest(1.2s)
}

pub fn Player.serve(edit self) -> Verdict {
  @shift.obey(:flip_or_serve) else panic("the crepe had landed")
}

// Flips and serves when told to.
pub fn Player.finish(edit self) -> Verdict {
  @wait_until_told()
  @flip()
  @wait_until_told()
  @serve()
}

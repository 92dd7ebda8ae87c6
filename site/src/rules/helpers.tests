// The one player of the rules' tests, who makes whole crepes and reads the advice as they go.
import math { tau }
import shading { Vec2, direction, vec2 }
import ./batter { Tally, specks_per_ml }
import ./burner { Flame }
import ./judge { Verdict }
import ./kitchen { Crepe, Hand, steps_per_second }
import ./readout { Advice, Readout }
import ./shift { Shift }

// That's about as often as the page shows it.
const steps_per_look = 6

// `heard` has each piece of advice once for each time that it came up.
pub data Player { shift: Shift, heard: List<Advice> = [] }

// Hasn't touched the griddle, so the cooks have it.
pub fn Player.watching(flame: Flame = :medium) -> Player {
  var shift = Shift()
  shift.set_flame(flame)
  Player { shift }
}

// Has poured the whole ladle, at this part of the way to the right rim, and heard nothing yet.
pub fn Player.new(flame: Flame = :medium, pours_at: F32 = 0) -> Player {
  var player = Player.watching(flame: flame)
  while player.shift.kitchen.stage == :pouring {
    player.shift.step(Hand { at: vec2(pours_at, 0), is_pressed: true })
  }

  player
}

pub fn Player.readout(self) -> Readout { Readout.of(@shift) }

pub fn Player.advice(self) -> Advice { @readout().advice }

// In tenths of a milliliter.
pub fn Player.figures(self) -> Tally { @readout().tenths }

pub fn Player.torn_ml(self) -> F64 {
  F64(@shift.kitchen.batter.scraps_on_rake) / F64(specks_per_ml)
}

pub fn Player.step(edit self, hand: Hand) {
  @shift.step(hand)
  if @shift.kitchen.steps_in_stage() % steps_per_look != 0 { return }
  advice = @advice()
  if @heard.last() != advice { @heard.push(advice) }
}

// Holds the ladle or the rake down at one place, and leaves it down.
pub fn Player.press(edit self, at: Vec2, steps: Int = 1) {
  for _ in 0..steps { @step(Hand { at, is_pressed: true }) }
}

// A spiral from a tenth of the way to the rim, out to `reach`, which leaves the rake down.
// knock.tests pins a crepe to the speck, so even the way that this rounds matters.
pub fn Player.rake(edit self, turns: F32, time: Duration, reach: F32) {
  steps = steps_in(time)
  for step in 0..=steps {
    angle = turns * F32(step) / F32(steps) * tau
    @press(direction(angle) * (0.1 + (reach - 0.1) * F32(step) / F32(steps)))
  }
}

// Takes the hand away for one step.
pub fn Player.lift(edit self) { @step(Hand {}) }

pub fn Player.rest(edit self, time: Duration) {
  for _ in 0..steps_in(time) { @lift() }
}

fn steps_in(time: Duration) -> Int { time.ms() * steps_per_second / 1000 }

// Rests until this is the last advice that they've heard.
pub fn Player.wait_for(edit self, advice: Advice) {
  while @heard.last() != advice {
    if @shift.kitchen.seconds_in_stage() > 120 { panic("the advice never came") }
    @rest(100ms)
  }
}

pub fn Player.flip(edit self) { expect @shift.obey(:flip_or_serve) is none }

pub fn Player.flip_and_land(edit self) {
  @flip()
  @rest(1.2s)
}

pub fn Player.serve(edit self) -> Verdict {
  @shift.obey(:flip_or_serve) else panic("the crepe had landed")
}

// Flips and serves when told to.
pub fn Player.finish(edit self) -> Verdict {
  @wait_for(:flip)
  @flip_and_land()
  @wait_for(:serve)
  @serve()
}

// Leaves the cooks to work until the pile has this many crepes, and returns it.
pub fn Player.watch(edit self, crepes: Int) -> List<Crepe> {
  while @shift.kitchen.pile.size < crepes { @lift() }
  @shift.kitchen.pile
}

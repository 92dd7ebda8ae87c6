// A hand that's moved by the keyboard. It goes round and round, or in and out, as a spiral needs.
import math { tau }
import shading { direction }
import ./rules/kitchen { Hand, steps_per_second }
import ./rules/shift { Shift }

// Holding both keys all the way out makes too few turns for an even crepe, so it still takes skill.
const turns_per_second: F32 = 0.9
const radii_per_second: F32 = 0.3

pub type Key = press | clockwise | counterclockwise | outward | inward

pub table key_named(name: Str) -> Key? {
  " "          => :press
  "ArrowRight" => :clockwise
  "ArrowLeft"  => :counterclockwise
  "ArrowUp"    => :outward
  "ArrowDown"  => :inward
  else         => none
}

pub type Steering { held: Set<Key> = Set(), turns: F32 = 0, radius: F32 = 0 }

pub fn Steering.new() -> Steering { Steering {} }

pub fn Steering.hold(edit self, key: Key) { _ = @held.add(key) }

pub fn Steering.let_go(edit self, key: Key) { _ = @held.swap_remove(key) }

pub fn Steering.let_go_of_all(edit self) { @held.clear() }

pub fn Steering.is_pressed(self) -> Bool { @held.has(:press) }

// Moves for one step.
pub fn Steering.next(edit self, shift: Shift) -> Hand {
  @turns += @way(:clockwise, :counterclockwise) * turns_per_second / F32(steps_per_second)
  @radius += @way(:outward, :inward) * radii_per_second / F32(steps_per_second)
  @radius = if is_between_ladles(shift) { 0 } else { @radius.clamp(0, 1) }
  Hand { at: direction(@turns * tau) * @radius, is_pressed: @is_pressed() }
}

// The hand waits in the middle until the player's ladle has had its first step.
fn is_between_ladles(shift: Shift) -> Bool {
  shift.cook is not none
    or shift.kitchen.stage.is_flipped
    or (shift.kitchen.stage == :pouring and shift.kitchen.steps_in_stage() == 0)
}

fn Steering.way(self, forward: Key, back: Key) -> F32 {
  if @held.has(forward) == @held.has(back) { 0 } else if @held.has(forward) { 1 } else { -1 }
}

// Where the rake's crossbar is, and which way it faces.
import shading { Vec2, smoothstep, vec2 }

pub const half_length: F32 = 0.25

// The bar swings round to face the way it's going, like a caster, over about this distance. So on a
// curve it always faces a little outward, which drives the batter toward the edge.
const swing_distance: F32 = 0.11

pub data Bar { center: Vec2, facing: Vec2 }

// A bar that points at the griddle's center, ready to sweep round it.
pub fn Bar.ready_at(center: Vec2) -> Bar {
  Bar { center, facing: center.perpendicular().normalize() else vec2(0, 1) }
}

// How far a place is in front of the bar (x), and along it from its middle (y).
pub fn Bar.locate(self, place: Vec2) -> Vec2 {
  offset = place - @center
  vec2(@facing.dot(offset), @facing.cross(offset))
}

// Whether the bar reached a place that's now behind it, on its way here from `before`. One that
// swings far in a step also leaves behind some places that its tips fell short of.
pub fn Bar.has_reached(self, before: Bar, place: Vec2) -> Bool {
  ahead = max(before.locate(place).x, 0)
  as_it_passed = before.center.mix(@center, ahead / (ahead - @locate(place).x))
  (place - as_it_passed).length() <= half_length
}

// Either side of the bar can push, so its front is whichever side leads.
pub fn Bar.leading(self, motion: Vec2) -> Bar {
  Bar { center: @center, facing: if @facing.dot(motion) < 0 { @facing * -1 } else { @facing } }
}

pub fn Bar.dragged(self, motion: Vec2) -> Bar {
  // A caster would circle the very middle and never touch it, so there the cook twirls the handle.
  around = Bar.ready_at(@center + motion).facing
  twirl = around * (around.dot(motion) * smoothstep(0.5, 0.1, @center.length()) * 8)
  facing = (@facing + (motion + twirl) / swing_distance).normalize() else @facing
  Bar { center: @center + motion, facing }
}

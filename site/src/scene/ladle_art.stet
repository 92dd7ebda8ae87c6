// The ladle, and the bowl that it waits in.
import shading { Quad, Rgb, Vec2, abs, exp, mix, sin, smoothstep, sqrt, srgb, vec2 }
import ../rules/batter { ladleful }
import ../rules/kitchen { Kitchen }
import ../rules/ladle
import ./crepe { cream }
import ./paint { Paint, bubbles, clouds, dome, from_line, lit, shadow_slant }

pub const bowl_center = vec2(-1.8, 0.72)

const bowl_radius: F32 = 0.52
const cup_radius: F32 = 0.2
const stoneware: Rgb = srgb(0xc4603a)
const copper: Rgb = srgb(0xd98a55)

// The handle's end and the spot where the stream lands, measured from the middle of the cup.
const to_handle_end = vec2(-0.5, 0.62)
const to_stream = vec2(0.25, 0.1)

// `lift`, `tilt` and `fullness` go from 0 to 1.
pub data LadlePose { at: Vec2 = bowl_center, lift: F32 = 0, tilt: F32 = 0, fullness: F32 = 1 }

pub fn LadlePose.follow(edit self, kitchen: Kitchen, seconds: F32) {
  is_held = kitchen.stage == :pouring and ladle.is_over_griddle(kitchen.hand.at)
  easing = 1 - exp(seconds * if is_held { -16 } else { -7 })
  @at = @at.mix(if is_held { kitchen.hand.at - to_stream } else { bowl_center }, easing)
  @lift = smoothstep(0.05, 0.4, (@at - bowl_center).length())
  @tilt =
    mix(@tilt, if is_held and kitchen.hand.is_pressed { 1 } else { 0 }, 1 - exp(seconds * -25))
  @fullness = max(1 - F32(kitchen.batter.ladled) / F32(ladleful), 1 - @lift)
}

pub fn LadlePose.area(self) -> Quad { Quad.stroke(@at, @at + to_handle_end, 0.6) }

pub fn LadlePose.paint(self, edit paint: Paint) {
  at = paint.at - @at
  below = at - shadow_slant * (0.02 + @lift * 0.22)
  outline =
    min(below.length() - cup_radius, from_line(below, Vec2.zero(), to_handle_end).length() - 0.025)
  paint.shadow(outline, 0.02 + @lift * 0.06, darkness: 0.45)

  stream = from_line(at, to_stream * 0.5, to_stream) / (0.052 * @tilt + 0.001)
  paint.wash(lit(cream, dome(stream) * 0.6, gloss: 1), smoothstep(1, 0.85, stream.length()) * @tilt)

  handle = from_line(at, Vec2.zero(), to_handle_end)
  width = 0.016 + at.length() * 0.022
  paint.fill(handle.length() - width, lit(copper, dome(handle / width) * 0.7, gloss: 1))
  @paint_cup(edit paint, at)
}

fn LadlePose.paint_cup(self, edit paint: Paint, at: Vec2) {
  on_rim = at.length() - cup_radius
  paint.fill(on_rim, lit(copper * 0.8, dome(at / cup_radius) * -0.7, gloss: 1))

  // What's left of the batter slides toward the lip.
  pool_radius = cup_radius * 0.93 * sqrt(max(@fullness, 0.0001))
  in_pool = at - to_stream.normalize_or_zero() * (@tilt * (cup_radius - pool_radius * 0.8))
  paint.fill(
    abs(on_rim) - 0.011,
    lit(copper, dome(at.normalize_or_zero() * (on_rim / 0.013)), gloss: 1),
  )
  paint.fill(
    max(in_pool.length() - pool_radius + 0.005, on_rim),
    lit(cream, dome(in_pool / pool_radius) * 0.1, gloss: 1),
  )
}

pub fn paint_bowl(edit paint: Paint) {
  at = paint.at - bowl_center
  on_rim = at.length() - bowl_radius
  glaze = stoneware * (0.8 + clouds(at * 12) * 0.4)
  paint.shadow((at - shadow_slant * 0.16).length() - bowl_radius, 0.11, darkness: 0.7)
  paint.fill(on_rim, lit(glaze * 0.8, at * 2.2, gloss: 0.5))

  froth = smoothstep(0.07, 0.02, abs(bubbles(at * 19) - 0.16))
    * smoothstep(0.5, 0.75, clouds(at * 5) + at.length() * 0.3)
  swirl = at * sin(at.length() * 42 + at.y.atan2(at.x)) * 0.12
  shade = smoothstep(-0.08, 0.06, (at - shadow_slant * 0.18).length() - bowl_radius)
  paint.fill(on_rim + 0.1, lit(cream, swirl, gloss: 1) * (1 - froth * 0.2) * (1 - shade * 0.45))
  paint.fill(
    abs(on_rim) - 0.026,
    lit(glaze, dome(at.normalize_or_zero() * (on_rim / 0.03)), gloss: 0.8),
  )
}

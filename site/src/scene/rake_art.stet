// The rake: a beechwood dowel with a thin handle, and whatever has stuck to it.
import shading { Quad, Rgb, Vec2, exp, mix, noise, saturate, smoothstep, sqrt, srgb, vec2 }
import ../rules/bar { Bar, half_length }
import ../rules/batter { specks_per_ml }
import ../rules/kitchen { Kitchen }
import ../rules/rake { full_coat }
import ./crepe { cream }
import ./paint { Paint, clouds, dome, from_line, lit, shadow_slant }

const at_rest = Bar { center: vec2(1.3, -0.82), facing: vec2(-0.8, 0.6) }
const dowel_radius: F32 = 0.026
const beech: Rgb = srgb(0xc48f55)

// The handle points mostly upward, so `lean` is all that shows of it. The last three go from 0
// to 1.
pub data RakePose {
  bar: Bar = at_rest,
  lean: Vec2 = at_rest.facing * -0.6,
  lift: F32 = 0,
  wetness: F32 = 0,
  scraps: F32 = 0,
}

pub fn RakePose.follow(edit self, kitchen: Kitchen, seconds: F32) {
  is_down = kitchen.rake.is_down
  is_held = is_down or (kitchen.stage == :raking and kitchen.hand.at.length() < 1.15)
  goal = if is_held { kitchen.rake.bar } else { at_rest }
  easing = 1 - exp(seconds * -14)
  grip = if is_down and @lift < 0.3 { 1 } else { easing }
  facing = @bar.leading(goal.facing).facing.mix(goal.facing, grip).normalize_or_zero()
  @bar = Bar { center: @bar.center.mix(goal.center, grip), facing }
  @lean = @lean.mix(
    if is_held { vec2(0.04, 0.07) - goal.facing * 0.42 } else { goal.facing * -0.6 },
    easing,
  )
  @lift = mix(@lift, if is_held and not is_down { 1 } else { 0 }, easing)
  @wetness = saturate(F32(kitchen.batter.wet_on_rake) / F32(full_coat))
  @scraps = sqrt(saturate(F32(kitchen.batter.scraps_on_rake) / F32(12 * specks_per_ml)))
}

pub fn RakePose.area(self) -> Quad { Quad.square(@bar.center, 0.95) }

pub fn RakePose.paint(self, edit paint: Paint) {
  at = paint.at - @bar.center
  end = @bar.facing.perpendicular() * half_length
  below = at - shadow_slant * (0.025 + @lift * 0.13)
  handle_height = sqrt(max(0.36 - @lean.length_squared(), 0)) * 0.4
  handle_shadow =
    from_line(below, Vec2.zero(), @lean + shadow_slant * handle_height).length() + 0.012
  paint.shadow(
    min(from_line(below, end * -1, end).length(), handle_shadow) - dowel_radius,
    0.02 + @lift * 0.03,
    darkness: 0.5,
  )

  @paint_bar(edit paint, from_line(at, end * -1, end))

  handle = from_line(at, Vec2.zero(), @lean)
  width = 0.014 + at.length() * (0.008 + handle_height * 0.1)
  grain = noise(vec2(@lean.cross(at) * 300, @lean.dot(at) * 14))
  paint.fill(
    handle.length() - width,
    lit(beech * (0.8 + grain * 0.35), dome(handle / width), gloss: 0.15),
  )
}

fn RakePose.paint_bar(self, edit paint: Paint, from_axis: Vec2) {
  place = @bar.locate(paint.at)
  wood = beech * (0.65 + noise(place * vec2(170, 9)) * 0.4)
  coat = smoothstep(0, 0.08, @wetness * (from_axis.length() * 22 + noise(place * 26) * 0.4) - 0.62)
  paint.fill(
    from_axis.length() - dowel_radius,
    lit(wood.mix(cream, coat), dome(from_axis / dowel_radius), gloss: 0.15 + coat),
  )

  lumps = clouds(place * vec2(30, 19) + 5)
  thickness = max(@scraps * (lumps - 0.3) * 0.17, 0.001)
  paint.fill(
    from_axis.length() - thickness + 0.008,
    lit(crepe.browned(noise(place * 70) * 0.8), dome(from_axis / thickness) * 0.6),
  )
}

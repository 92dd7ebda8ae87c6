// The plate: Quimper pottery, with a border of brush-stroke petals.
import math { tau }
import shading { Rgb, Vec2, abs, fract, noise, smoothstep, srgb, vec2 }
import ./paint { Paint, clouds, lit, shadow_slant }

pub const center = vec2(2.52, 0.08)

const radius: F32 = 1.2
const tin_glaze: Rgb = srgb(0xeef0ec)
const cobalt: Rgb = srgb(0x27489a)
const ochre: Rgb = srgb(0xe9b13a)
const brick: Rgb = srgb(0xc8502f)

pub fn paint_plate(edit paint: Paint) {
  at = paint.at - center
  from_center = at.length()
  paint.shadow((at - shadow_slant * 0.08).length() - radius, 0.07, darkness: 0.7)

  ink = 0.6 + clouds(at * 24) * 0.45
  band = from_center + noise(at * 3) * 0.006
  blue_bands =
    min(abs(band - 1.17) - 0.011, min(abs(band - 0.97) - 0.003, abs(band - 0.52) - 0.004))
  blue_petals =
    min(petals(at, 36, 1.06, vec2(0.052, 0.019), 0), petals(at, 10, 0.27, vec2(0.05, 0.16), 0))
  red_dots = min(
    petals(at, 36, 1.06, vec2(0.015, 0.015), 0.5),
    petals(at, 10, 0.43, vec2(0.024, 0.024), 0.5),
  )
  pattern = tin_glaze
    .mix(ochre, paint.coverage(min(abs(band - 1.135) - 0.014, band - 0.075)) * ink)
    .mix(cobalt, paint.coverage(min(blue_bands, blue_petals)) * (0.6 + ink * 0.38))
    .mix(brick, paint.coverage(red_dots) * 0.95)
  wall = smoothstep(0.8, 0.93, from_center) * smoothstep(0.98, 0.93, from_center) * 0.5
  lip = smoothstep(1.17, 1.21, from_center) * 1.4
  paint.fill(from_center - radius, lit(pattern, at * (wall - lip), gloss: 0.5))
}

// A ring of ovals, which is turned by `phase` of the gap from one to the next.
fn petals(at: Vec2, count: F32, ring_radius: F32, size: Vec2, phase: F32) -> F32 {
  around = (fract(at.y.atan2(at.x) / tau * count + phase) - 0.5) * tau / count * at.length()
  ((vec2(around, at.length() - ring_radius) / size).length() - 1) * min(size.x, size.y)
}

// The counter: old planks, painted Breton blue.
import shading { Rgb, abs, floor, fract, noise, rgb, smoothstep, srgb, vec2 }
import ./paint { Paint, clouds }

const plank_width: F32 = 0.62
const blue: Rgb = srgb(0x2f5d78)
const bare_wood: Rgb = srgb(0x8d8068)

pub fn paint_planks(edit paint: Paint) {
  plank = floor(paint.at.y / plank_width + 0.3)
  across = (fract(paint.at.y / plank_width + 0.3) - 0.5) * plank_width
  to_gap = plank_width / 2 - abs(across)
  at = paint.at + vec2(plank * 7.3, 0)

  grain = clouds(vec2(at.x * 1.3, at.y * 42 + noise(at * vec2(0.9, 3)) * 7))
  wear = smoothstep(
    0.74,
    0.86,
    clouds(at * vec2(3, 14)) * 0.7 + grain * 0.3 + smoothstep(0.05, 0, to_gap) * 0.2,
  )
  painted = blue * (0.68 + grain * 0.45 + noise(vec2(plank * 3.7, 0.5)) * 0.2)
  daylight = 1 - smoothstep(-3, 7, paint.at.x + paint.at.y * 1.4) * 0.45

  paint.wash(painted.mix(bare_wood, wear * 0.55) * daylight, 1)
  paint.shadow(to_gap, 0.022)
  paint.fill(to_gap - 0.004, rgb(0.004, 0.01, 0.016))
}

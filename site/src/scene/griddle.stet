// The griddle: a disc of seasoned cast iron, standing in a steel tray.
import shading { Rgb, Vec2, abs, sqrt, noise, rgb, smoothstep, srgb, vec2 }
import ./crepe
import ./paint { Paint, clouds, dome, lit, shadow_slant }
import ./surface { Sample, Surface }

pub const iron_radius: F32 = 1.02
pub const tray_radius: F32 = 1.15

const steel: Rgb = srgb(0xa9adb2)

pub fn paint_griddle(edit paint: Paint, surface: Surface, is_flipped: Bool) {
  paint.shadow((paint.at - shadow_slant * 0.12).length() - tray_radius, 0.1, darkness: 0.75)
  if paint.at.length() > tray_radius + 0.03 { return }
  if paint.at.length() > 1 { paint_tray(edit paint, surface) }

  here = surface.sample(paint.at)
  paint.fill(paint.at.length() - iron_radius, iron_color(paint.at, here))
  if is_flipped {
    crepe.paint_flipped(edit paint, here)
  } else {
    crepe.paint_as_spread(edit paint, here)
  }
}

fn paint_tray(edit paint: Paint, surface: Surface) {
  (radius, outward) = (paint.at.length(), paint.at.normalize_or_zero())
  brushed = steel * (0.4 + sheen(paint.at) * 0.55 + noise(vec2(radius * 330, 0.5)) * 0.12)
  paint.fill(radius - tray_radius, brushed)
  paint.shadow((paint.at - shadow_slant * 0.05).length() - 1.045, 0.04, darkness: 0.85)

  spilled = surface.spilled_ml(paint.at)
  pool_width = min(sqrt(max(spilled, 0)) * (0.07 + noise(paint.at * 16) * 0.04), 0.07) + 0.001
  in_pool = radius - 1.075
  paint.fill(
    abs(in_pool) - pool_width + 0.006,
    lit(crepe.cream * 0.85, dome(outward * (in_pool / pool_width)) * 0.4, gloss: 1),
  )

  on_rim = radius - tray_radius
  paint.shadow(abs(on_rim + 0.012) - 0.012, 0.012, darkness: 0.4)
  paint.fill(abs(on_rim) - 0.014, lit(steel, dome(outward * (on_rim / 0.016)), gloss: 1))
}

// The hotter the iron runs, the more its seasoning has a bronze bloom.
fn iron_color(at: Vec2, here: Sample) -> Rgb {
  radius = at.length()
  turned = noise(vec2(radius * 240, 0.5)) * 0.6 + noise(at * 210) * 0.4
  bloom = smoothstep(222, 256, here.degrees + (turned - 0.5) * 12)
  seasoned =
    rgb(0.016, 0.017, 0.02).mix(rgb(0.058, 0.022, 0.011), bloom) * (0.7 + clouds(at * 4) * 0.6)
  oiled = seasoned
    + rgb(0.03, 0.031, 0.034) * ((sheen(at) * smoothstep(0, 0.7, radius) + 0.15) * (0.3 + turned))
  lit(oiled, at * (smoothstep(0.995, 1.025, radius) * -1.2), gloss: 0.3)
}

// Metal that was turned on a lathe catches the light in two opposite fans.
fn sheen(at: Vec2) -> F32 { at.normalize_or_zero().dot(vec2(0.62, 0.78)).powi(8) }

// The iron's temperature, as a thermal camera would show it if it could see through the batter.
import shading { Rgb, abs, fract, saturate, smoothstep, srgb, white }
import ./paint { Paint }
import ./surface { Sample }

// The ends of the scale, in Celsius.
pub const coldest = 140
pub const hottest = 280

const degrees_per_band: F32 = 5

pub fn paint_heat(edit paint: Paint, here: Sample, opacity: F32) {
  // Flat bands with soft edges read like the contours of a map.
  within = fract(here.degrees / degrees_per_band)
  banded = here.degrees + (smoothstep(0.35, 0.65, within) - within) * degrees_per_band
  outline = smoothstep(0.3, 0.1, abs(here.cover - 0.5))
  paint.wash(
    color_of(banded).mix(white, outline * 0.7),
    paint.coverage(paint.at.length() - 1) * opacity,
  )
}

// The legend in style.css has the same five colors.
fn color_of(degrees: F32) -> Rgb {
  stop = (degrees - F32(coldest)) / F32(hottest - coldest) * 4
  srgb(0x14206b)
    .mix(srgb(0x6a2590), saturate(stop))
    .mix(srgb(0xcc3f58), saturate(stop - 1))
    .mix(srgb(0xf99a1c), saturate(stop - 2))
    .mix(srgb(0xfff7b8), saturate(stop - 3))
}

// How batter looks, from wet cream to burnt lace.
import shading { Rgb, mix, noise, saturate, smoothstep, sqrt, srgb, vec2 }
import ./paint { Paint, bubbles, clouds, lit }
import ./surface { Sample }

pub const cream: Rgb = srgb(0xf9eac0)

const just_set: Rgb = srgb(0xf5dc9c)
const gold: Rgb = srgb(0xdd9f44)
const chestnut: Rgb = srgb(0x9c511c)
const mahogany: Rgb = srgb(0x4f230f)
const char: Rgb = srgb(0x1a110d)

// The face that the rake spreads, which is the second side before it has touched the iron.
pub fn paint_as_spread(edit paint: Paint, here: Sample) {
  if here.cover < 0.02 { return }
  at = paint.at
  setness = here.cooked / max(here.depth(), 0.001)
  dryness = smoothstep(0.5, 0.95, setness + (clouds(at * 22) - 0.5) * 0.12)

  // Steam opens pores as the top dries, and the first side's color shows through where it's thin.
  pore = smoothstep(0.24, 0.1, bubbles(at * 27) + (1 - dryness) * 0.24)
  showing =
    here.browning * mix(1.3, 0.22, smoothstep(0.2, 0.7, here.depth())) * (0.5 + clouds(at * 15))
  color = cream.mix(browned(showing + pore * 0.7), dryness)
    * mix(0.68 + dryness * 0.15, 1, smoothstep(-0.6, 2.2, here.depth()))

  // Gentle slopes are exaggerated, or the rake's marks would be too shallow to see.
  relief = here.slope * (mix(3.2, 1.2, dryness) / (1 + here.slope.length() * 2.6))
  crumb = vec2(clouds(at * 38) - 0.5, clouds(at * 38 + 50) - 0.5) * (dryness * 0.3)
  paint.shadow(0.3 - here.cover, 0.28, darkness: 0.35)
  paint.wash(lit(color, relief + crumb, gloss: 1 - dryness), solidity(paint, here, setness))
}

// Steam lifts blisters off the iron, so each cell's browning gathers in the veins between them.
pub fn paint_first_side(edit paint: Paint, here: Sample) {
  if here.cover < 0.02 { return }
  wobble = vec2(clouds(paint.at * 21) - 0.5, clouds(paint.at * 21 + 50) - 0.5)
  at = paint.at + wobble * 0.04
  contact =
    smoothstep(0.1, 0.62, bubbles(at * 19)) * 0.55 + smoothstep(0.2, 0.85, bubbles(at * 47)) * 0.45
  mottle = 0.5 + contact * (0.55 + clouds(at * 30) * 0.5)
  color = browned(max(here.browning, 0).pow(1.1) * mottle)
  paint.wash(
    lit(color, wobble * 0.3),
    solidity(paint, here, here.cooked / max(here.depth(), 0.001)),
  )
}

// The first side of a crepe that has been turned over. `here` is mirrored already, and its veins
// and lace are mirrored to match, so that they don't jump as it lands or leaves.
pub fn paint_flipped(edit paint: Paint, here: Sample) {
  paint.at.x = -paint.at.x
  paint_first_side(edit paint, here)
}

// A set crepe touches the iron only at its bumps, so its second side browns there first, and the
// rest stays pale until it's close to burning. `here` has that side's browning.
pub fn paint_second_side(edit paint: Paint, here: Sample) {
  if here.cover < 0.02 { return }
  (browning, setness) = (max(here.browning, 0), here.cooked / max(here.depth(), 0.001))
  wobble = vec2(clouds(paint.at * 17) - 0.5, clouds(paint.at * 17 + 50) - 0.5)
  at = paint.at + wobble * 0.05
  size = 0.05 + sqrt(browning) * (0.3 + clouds(at * 6) * 0.5)
  to_bump = min(bubbles(at * 10), bubbles(at * 23 + 30) * 1.3)
  freckle = smoothstep(size, size * 0.25, to_bump) * sqrt(browning) * 2.3
  color = cream.mix(browned(browning * browning * 0.3 + freckle), smoothstep(0.5, 0.95, setness))
  paint.wash(lit(color, wobble * 0.3), solidity(paint, here, setness))
}

// The color of set batter, for a browning that's 1 when it's golden.
pub fn browned(browning: F32) -> Rgb {
  just_set
    .mix(gold, saturate(browning))
    .mix(chestnut, saturate(browning - 1))
    .mix(mahogany, saturate((browning - 2) / 1.2))
    .mix(char, saturate((browning - 3.2) / 1.5))
}

// How much of this pixel is batter. Where it's thin, steam bursts through as it sets and leaves
// lace.
fn solidity(paint: Paint, here: Sample, setness: F32) -> F32 {
  hole_size = smoothstep(0.62, 0.1, here.depth()) * smoothstep(0.5, 1, setness) * 0.75
  in_lace = paint.coverage((hole_size - 0.1 - bubbles(paint.at * 36)) / 50)
  ragged = (noise(paint.at * 60) - 0.5) * 0.3 * setness
  paint.coverage((0.5 + ragged - here.cover) * 0.03) * max(in_lace, smoothstep(0.1, 0, hole_size))
}

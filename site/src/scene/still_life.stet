// The things that lie about on the counter: a tea towel, eggs, lemons and strawberries.
import graphics { RenderPass }
import math { tau }
import shading { Quad, Rgb, Vec2, abs, cos, direction, floor, fract, noise, smoothstep, srgb, vec2 }
import ./paint { Paint, clouds, dome, layer, lit, relative, shadow_slant }

const linen: Rgb = srgb(0xddd6c4)
const madder: Rgb = srgb(0xb23a34)
const eggshell: Rgb = srgb(0xd9a06e)
const zest: Rgb = srgb(0xf2c91e)
const pith: Rgb = srgb(0xfbf3cf)
const berry_red: Rgb = srgb(0xcf1f28)
const leaf_green: Rgb = srgb(0x4c8a32)

const towel_center = vec2(-2.06, 0.62)
const towel_size = vec2(1.2, 2.3)
const towel_angle: F32 = -0.2

const eggs = [vec2(-2.2, -0.04), vec2(-1.9, -0.24), vec2(-1.42, -0.36)]
const lemons = [vec2(4.02, -0.92), vec2(4.47, -1.12), vec2(-1.02, -1.2)]

const strawberries = [
  vec2(1.2, 1), vec2(1.46, 1.17), vec2(3.82, 1.08), vec2(4.12, 1.24), vec2(4.36, 1.02),
]

pub fn draw(edit pass: RenderPass) {
  towel = Quad.rectangle(towel_center, towel_size + 0.2, towel_angle)
  layer(edit pass, towel, (edit paint) => paint_towel(edit paint))
  for center in eggs {
    layer(edit pass, Quad.square(center, 0.32), (edit paint) => paint_egg(edit paint, center))
  }

  for center in lemons {
    layer(edit pass, Quad.square(center, 0.34), (edit paint) => paint_lemon(edit paint, center))
  }

  for center in strawberries {
    layer(edit pass, Quad.square(center, 0.26), (edit paint) => paint_berry(edit paint, center))
  }
}

// Each thing points its own way.
fn axis_of(center: Vec2) -> Vec2 { direction(center.x * 9 + center.y * 33) }

fn paint_towel(edit paint: Paint) {
  flat = relative(paint.at - towel_center, direction(towel_angle))
  at = flat + rumple(flat) * 0.04
  outline = max(abs(at.x) - towel_size.x / 2, abs(at.y) - towel_size.y / 2)
  from_stripe = abs(abs(at.x) - 0.4)
  stripes = paint.coverage(min(from_stripe - 0.04, abs(from_stripe - 0.08) - 0.009))
  weave = noise(at * vec2(190, 14)) + noise(at * vec2(14, 190))
  hem = smoothstep(0.008, 0, abs(outline + 0.035))
  slope = (vec2(rumple(flat + vec2(0.01, 0)), rumple(flat + vec2(0, 0.01))) - rumple(flat)) * 9
  paint.shadow(outline - 0.008, 0.025)
  paint.fill(
    outline,
    lit(linen.mix(madder, stripes * 0.95) * (0.7 + weave * 0.14 - hem * 0.2), slope),
  )
}

// The height of the towel's folds.
fn rumple(at: Vec2) -> F32 { noise(vec2(at.x * 4 + at.y * 2, at.y * 1.6 - at.x) + 11) }

fn paint_egg(edit paint: Paint, center: Vec2) {
  (at, axis, size) = (paint.at - center, axis_of(center), vec2(0.165, 0.125))
  shell = in_ovoid(at, axis, size, 0.12)
  speckle = smoothstep(0.68, 0.8, clouds(paint.at * 90))
  paint.shadow(
    in_ovoid(at - shadow_slant * 0.07, axis, size, 0.12).length() - 1,
    0.4,
    darkness: 0.7,
  )
  paint.fill(
    (shell.length() - 1) * size.y,
    lit(eggshell * (1 - speckle * 0.3), dome(shell) * 0.8, gloss: 0.08),
  )
}

// A lemon half, with its cut side up.
fn paint_lemon(edit paint: Paint, center: Vec2) {
  at = paint.at - center
  segment = at.y.atan2(at.x) / tau * 9 + center.x
  to_membrane = (0.5 - abs(fract(segment) - 0.5)) * tau / 9 * at.length()
  flesh = vec2(max(0.022 - to_membrane, 0), max(at.length() - 0.125, 0)).length() - 0.019
  juice = noise(vec2(segment * 7, at.length() * 34))
  paint.shadow((at - shadow_slant * 0.08).length() - 0.18, 0.05, darkness: 0.7)
  paint.fill(at.length() - 0.18, lit(zest, at * -3))
  paint.wash(pith, smoothstep(0.17, 0.158, at.length()))
  paint.fill(flesh, (zest * 0.8).mix(pith, juice * juice * 0.45))
}

fn paint_berry(edit paint: Paint, center: Vec2) {
  (at, axis, size) = (paint.at - center, axis_of(center), vec2(0.125, 0.095))
  body = in_ovoid(at, axis, size, 0.4)
  paint.shadow(in_ovoid(at - shadow_slant * 0.05, axis, size, 0.4).length() - 1, 0.4, darkness: 0.7)

  // Each seed sits in a dimple, and every other row of them is offset.
  rows = relative(at, axis) * 28
  to_seed = (rows + vec2(0, floor(rows.x) / 2)).map(fract) - 0.5
  dimple = to_seed.rotate(axis) * smoothstep(0.5, 0.2, to_seed.length())
  skin = berry_red.mix(zest, smoothstep(0.22, 0.12, (to_seed * vec2(1, 1.7)).length()) * 0.7)
  paint.fill((body.length() - 1) * size.y, lit(skin, dome(body) * 0.8 + dimple, gloss: 0.5))

  from_stem = at + axis * 0.11
  leaf = abs(cos(from_stem.y.atan2(from_stem.x) * 3.5))
  reach = (relative(from_stem, axis) * vec2(1.4, 1)).length()
  paint.fill(reach - 0.09 + leaf * 0.055, leaf_green * (0.5 + reach * 9))
}

// A place in the radii of an egg shape, which narrows along `axis` by `taper`.
fn in_ovoid(at: Vec2, axis: Vec2, size: Vec2, taper: F32) -> Vec2 {
  oval = relative(at, axis) / size
  vec2(oval.x, oval.y / max(1 - oval.x * taper, 0.3)).rotate(axis)
}

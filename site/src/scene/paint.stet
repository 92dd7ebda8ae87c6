// What every shader paints with. The kitchen is seen from straight above, in the griddle's units,
// and is lit by one window at the top left. A shape is given by the distance to its outline, which
// is negative inside it.
import gpu
import graphics { RenderPass }
import shading {
  Quad, Rgb, Rgba, Vec2, Vec3, black, floor, noise, random, rgb, saturate, smoothstep, sqrt,
  transparent, vec2, vec3,
}

// Where a shadow falls, for each unit of height.
pub const shadow_slant = vec2(0.55, 0.7)

const to_window = vec3(-0.41, -0.52, 0.75)

// A surface that faces this way mirrors the window.
const mirror_normal = vec3(-0.219, -0.278, 0.935)

// One pixel of a layer, which is painted from the bottom up. Its color is premultiplied.
pub data Paint { at: Vec2, pixel_size: F32, color: Rgba = transparent }

// Runs a shader over a part of the picture.
pub inline fn layer(edit pass: RenderPass, area: Quad, shader: pure fn(edit Paint)) {
  pass.draw_quads(
    gpu.Buffer.of([area]),
    :premultiplied,
    quad => quad,
    (pixel, _) => {
      var paint = Paint {
        at: pixel.position_2d(),
        pixel_size: pixel.width_of(it => it.position_2d().x),
      }

      shader(edit paint)
      paint.color
    },
  )
}

pub fn Paint.wash(edit self, color: Rgb, opacity: F32) {
  @color = @color.mix(color.opaque(), opacity)
}

// How much of this pixel a shape covers.
pub fn Paint.coverage(self, distance: F32) -> F32 { saturate(0.5 - distance / (1.3 * @pixel_size)) }

pub fn Paint.fill(edit self, distance: F32, color: Rgb) { @wash(color, @coverage(distance)) }

pub fn Paint.shadow(edit self, distance: F32, blur: F32, darkness: F32 = 0.6) {
  @wash(black, smoothstep(blur, -blur, distance) * darkness)
}

// A surface's color in the window's light. `slope` points uphill, and a level one keeps its color.
pub fn lit(color: Rgb, slope: Vec2, gloss: F32 = 0) -> Rgb {
  normal = Vec3.of(slope * -1, 1).normalize_or_zero()
  daylight = rgb(0.92, 0.88, 0.82) * saturate(normal.dot(to_window)) + rgb(0.31, 0.32, 0.35)
  mirrored = saturate(normal.dot(mirror_normal))
  color * daylight + rgb(1, 0.98, 0.95) * (
    gloss * (smoothstep(0.972, 0.994, mirrored) * 0.6 + mirrored.powi(40) * 0.12)
  )
}

// The slope of a dome, at a place that's measured in its radii.
pub fn dome(at: Vec2) -> Vec2 { at / -sqrt(max(1 - at.length_squared(), 0.02)) }

// The way from the nearest point of a line to `at`.
pub fn from_line(at: Vec2, start: Vec2, end: Vec2) -> Vec2 {
  along = saturate((at - start).dot(end - start) / max((end - start).length_squared(), 1e-8))
  at - start.mix(end, along)
}

// A place as something that faces along `axis` sees it.
pub fn relative(at: Vec2, axis: Vec2) -> Vec2 { vec2(at.dot(axis), axis.cross(at)) }

// Noise from 0 to 1, with detail at three sizes.
pub fn clouds(at: Vec2) -> F32 {
  finer = at.rotate(vec2(1.7, 1.2))
  noise(at) * 0.55 + noise(finer + 7) * 0.3 + noise(finer.rotate(vec2(1.7, 1.2))) * 0.15
}

// The distance to the nearest of some scattered bubbles, which are about 1 apart. It grows faster
// around the small ones.
pub fn bubbles(at: Vec2) -> F32 {
  var nearest: F32 = 2
  for row in -1..=1 {
    for column in -1..=1 {
      square = at.map(floor) + vec2(F32(column), F32(row))
      seed = (square.x * 3 + square.y * 3001).to_int_clamped()
      center = square + vec2(random(seed), random(seed +% 1))
      nearest = min(nearest, (at - center).length() * (1 + random(seed +% 2)))
    }
  }

  nearest
}

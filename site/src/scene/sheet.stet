// A crepe that's off the iron: in the air, on its way to the plate, or lying there.
import graphics { Extent, RenderPass, Sampler, Texture }
import math { pi }
import shading { Vec2, abs, black, cos, direction, sin, smoothstep, vec2 }
import ../rules/cell { Cell }
import ../rules/iron { Iron }
import ./crepe
import ./paint { Paint, shadow_slant }
import ./surface { Surface }

// Each picture reaches this far from the crepe's center.
pub const reach: F32 = 1.03

// It's drawn as a ribbon of this many strips, so that it can bend.
const strip_count = 40

// It doesn't change while it's off the iron, so each side is painted just once.
pub type Sheet { first_side: Texture, second_side: Texture }

type Face = first_side | as_spread | second_side

// It goes by too fast to need a fine picture. This and the next paint by way of `surface`.
pub fn Sheet.flipped(cells: [Cell], surface: Surface, iron: Iron) -> Sheet {
  surface.show_cells(cells, iron)
  Sheet {
    first_side: picture(surface, 512, :first_side),
    second_side: picture(surface, 512, :as_spread),
  }
}

pub fn Sheet.finished(cells: [Cell], surface: Surface, iron: Iron) -> Sheet {
  surface.show_cells(cells, iron)
  first_side = picture(surface, 1024, :first_side)
  surface.show_cells(cells, iron, browned: :second)
  Sheet { first_side, second_side: picture(surface, 768, :second_side) }
}

// Has the browser compile the painting now, so that the first flip doesn't stutter.
pub fn warm_up(surface: Surface) { _ = picture(surface, 1, :first_side) }

fn picture(surface: Surface, pixels: Extent, face: Face) -> Texture {
  texture = graphics.create_writable_texture(pixels, pixels, sampler: Sampler { repeats: false })
  pixel_size = 2 * reach / F32(pixels)
  texture.fill((x, y) => {
    var paint = Paint { at: (vec2(F32(x), F32(y)) + 0.5) * pixel_size - reach, pixel_size }
    here = surface.sample(paint.at)
    match face {
      :as_spread => crepe.paint_as_spread(edit paint, here)
      :first_side => crepe.paint_first_side(edit paint, here)
      :second_side => crepe.paint_second_side(edit paint, here)
    }

    paint.color
  })

  texture
}

// `turn` goes from 0 as the crepe was spread, to 1 when it's over and its spiral is up. One
// that's tossed looms larger as it rises, and one that's only turned keeps clear of the panels.
pub data Pose { center: Vec2, turn: F32, is_tossed: Bool = false }

// `upness` is 1 where the second side faces straight up, and -1 where the first side does.
data Corner { at: Vec2, height: F32, uv: Vec2, upness: F32 }

// The ribbon is an arc of a circle. It curls one way as it's lifted, and the other as it lands.
fn Pose.corner(self, number: Size) -> Corner {
  uv = vec2(F32(number >> 1) / F32(strip_count), F32(number & 1))
  flat = (uv * 2 - 1) * reach
  eased = smoothstep(0, 1, @turn)
  bend = sin(@turn * 2 * pi) * -0.7 * flat.x
  chord = direction(eased * pi + bend / 2) * (flat.x * (1 - bend * bend / 24))
  height = max(sin(eased * pi) * 1.1 - chord.y, 0)
  Corner {
    at: @center + vec2(chord.x, flat.y) * (if @is_tossed { 1 + height * 0.13 } else { 1 }),
    height,
    uv,
    upness: cos(eased * pi + bend),
  }
}

pub fn Sheet.draw(self, edit pass: RenderPass, pose: Pose) {
  (camera, first_side, second_side) = (pass.camera, @first_side, @second_side)
  pass.draw(
    :triangle_strip,
    2 * strip_count + 2,
    1,
    :alpha,
    (number, _) => {
      corner = pose.corner(number)
      (camera.project(corner.at + shadow_slant * (0.02 + corner.height * 0.3)), corner)
    },
    (_, corner, _) => black.with_alpha(first_side.sample(corner.uv, 4).a * 0.5),
  )

  pass.draw(
    :triangle_strip,
    2 * strip_count + 2,
    1,
    :premultiplied,
    (number, _) => {
      corner = pose.corner(number)
      (camera.project(corner.at), corner)
    },
    (pixel, corner, _) => {
      first = pixel.sample_with_bias(first_side, corner.uv, -0.5)
      second = pixel.sample(second_side, corner.uv)
      face = if corner.upness > 0 { second } else { first }
      (face.rgb() * (0.45 + abs(corner.upness) * 0.55)).with_alpha(face.a)
    },
  )
}

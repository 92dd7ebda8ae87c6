// The griddle's cells as textures, which shaders read as one smooth surface.
import gpu
import graphics { Texture }
import math { tau }
import shading { Rgba, Vec2, floor, rgba, saturate, vec2 }
import ../rules/batter { arc_count, specks_per_ml }
import ../rules/cell { Cell, Side, Specks, film, golden }
import ../rules/grid { cell_count, cells_per_radius, cells_across }
import ../rules/iron { Iron }

// The surface at one place. Depths are in films, and a browning of 1 is golden. `cover` goes from
// 0 on bare iron to 1 inside the batter.
pub data Sample { raw: F32, cooked: F32, browning: F32, degrees: F32, slope: Vec2, cover: F32 }

pub fn Sample.depth(self) -> F32 { @raw + @cooked }

// `layers` has what's in each cell, and `shape` has what depends on its neighbors too. `tray` is
// one row, which wraps round.
pub type Surface { layers: Texture, shape: Texture, tray: Texture }

pub fn Surface.new() -> Surface {
  Surface {
    layers: graphics.create_writable_texture(cells_across, cells_across),
    shape: graphics.create_writable_texture(cells_across, cells_across),
    tray: graphics.create_writable_texture(arc_count, 1, sampler: graphics.Sampler {
      mipmaps: false,
    }),
  }
}

pub fn Surface.show_tray(self, tray: [Specks]) {
  spills = gpu.Buffer.of(tray.map(specks => F32(specks) / F32(specks_per_ml)))
  @tray.fill((arc, _) => rgba(spills.items()[arc], 0, 0, 0))
}

// With no cells, it shows bare iron. It has room for one side's browning, and never mirrors the
// iron.
pub fn Surface.show_cells(
  self,
  cells: [Cell],
  iron: Iron,
  browned: Side = :first,
  is_mirrored: Bool = false,
) {
  // A flat list of numbers is much quicker to send than one of records.
  var numbers = List.filled(cell_count * 4, F32(0))
  for spot in 0..cell_count { numbers[spot * 4 + 3] = F32(iron.degrees(spot)) }
  for number, cell in cells {
    spot = if is_mirrored { grid.mirrored(number) } else { number }
    numbers[spot * 4] = F32(cell.raw) / F32(film)
    numbers[spot * 4 + 1] = F32(cell.cooked) / F32(film)
    numbers[spot * 4 + 2] = F32(cell.browning_on(browned)) / F32(golden)
  }

  sent = gpu.Buffer.of(numbers)
  @layers.fill((x, y) => {
    first = (y * cells_across + x) * 4
    items = sent.items()
    rgba(items[first], items[first + 1], items[first + 2], items[first + 3])
  })

  layers = @layers
  @shape.fill((x, y) => shape_at(layers, x, y))
}

// The slope and the cover, each blurred over a cell and its eight neighbors.
fn shape_at(layers: Texture, x: Int, y: Int) -> Rgba {
  var slope = Vec2.zero(), cover: F32 = 0
  for down in -1..=1 {
    for right in -1..=1 {
      neighbor = layers.load(x +% right, y +% down)
      depth = neighbor.r + neighbor.g
      weight = F32((2 - right * right) * (2 - down * down)) / 16
      slope += vec2(F32(right), F32(down)) * (depth * weight)
      cover += saturate(depth * 6) * weight
    }
  }

  rgba(slope.x, slope.y, cover, 0)
}

pub fn Surface.sample(self, at: Vec2) -> Sample {
  (layers, shape) = (smoothly(@layers, at), smoothly(@shape, at))
  Sample {
    raw: layers.r,
    cooked: layers.g,
    browning: layers.b,
    degrees: layers.a,
    slope: shape.rg(),
    cover: shape.b,
  }
}

// What's in the tray's arc in this direction.
pub fn Surface.spilled_ml(self, at: Vec2) -> F32 {
  @tray.sample(vec2(at.y.atan2(at.x) / tau + 0.5, 0.5)).r
}

// A cubic B-spline through sixteen cells, which hides the grid. Placing four of the GPU's own
// blended samples off center gives the same weights.
fn smoothly(texture: Texture, at: Vec2) -> Rgba {
  in_cells = at * F32(cells_per_radius) + (F32(cells_across) / 2 - 0.5)
  corner = in_cells.map(floor)
  t = in_cells - corner
  u = vec2(1, 1) - t
  far_weight = (t * 3 + t * t * 3 - t * t * t * 2 + 1) / 6
  near = (corner + 0.5 - u * u * u / ((vec2(1, 1) - far_weight) * 6)) / F32(cells_across)
  far = (corner + 1.5 + t * t * t / (far_weight * 6)) / F32(cells_across)
  above = texture.sample(near).mix(texture.sample(vec2(far.x, near.y)), far_weight.x)
  below = texture.sample(vec2(near.x, far.y)).mix(texture.sample(far), far_weight.x)
  above.mix(below, far_weight.y)
}

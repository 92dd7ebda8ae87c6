// The square grid of cells that's laid over the round griddle.
// A place is measured from the griddle's center, in griddle radii, with y running down.
import shading { Vec2, vec2 }

pub const cells_across = 160
pub const cell_count = cells_across * cells_across
pub const cells_per_radius = 76

// A cell's number. They're counted in rows from the top left.
pub type Spot = Int where 0 <= it < cell_count

// A column or a row.
pub type Line = Int where 0 <= it < cells_across

const iron_map: List<Bool> = List.filled_by(cell_count, spot => place_of(spot).length() <= 1)

// The cells whose centers are on the griddle. Each has all four of its neighbors in the grid.
pub const iron_spots: List<Spot> = spots_within(Vec2.zero(), 1)

pub fn is_on_iron(spot: Spot) -> Bool { iron_map[spot] }

// The center of a cell.
pub fn place_of(spot: Spot) -> Vec2 {
  vec2(middle_of(spot % cells_across), middle_of(spot / cells_across))
}

// The cell that's opposite this one, left to right, about the griddle's middle.
pub fn mirrored(spot: Spot) -> Spot {
  claim result / cells_across == spot / cells_across
    and result % cells_across + spot % cells_across == cells_across - 1

  spot + cells_across - 1 - 2 * (spot % cells_across)
}

// The cell that's nearest to a place.
pub fn spot_at(place: Vec2) -> Spot { line_at(place.y) * cells_across + line_at(place.x) }

// The cells whose centers are in a circle.
pub fn spots_within(center: Vec2, radius: F32) -> List<Spot> {
  claim every later in 0..result.size {
    every earlier in 0..later { result[earlier] < result[later] }
  }

  var spots = List<Spot>()
  for row in line_at(center.y - radius)..=line_at(center.y + radius) {
    for column in line_at(center.x - radius)..=line_at(center.x + radius) {
      spot = row * cells_across + column
      if (place_of(spot) - center).length() <= radius { spots.push(spot) }
    }
  }

  spots
}

fn middle_of(line: Line) -> F32 { (F32(line - cells_across / 2) + 0.5) / F32(cells_per_radius) }

fn line_at(distance: F32) -> Line {
  (distance * F32(cells_per_radius) + F32(cells_across / 2)).floor()
    .to_int_clamped(0, cells_across - 1)
}

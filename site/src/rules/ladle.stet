// The stream of batter that falls from the ladle.
import shading { Vec2 }
import ./batter { Batter, ladleful }
import ./grid
import ./laws { is_all_on_iron, only_raw_moved }

// It takes a second and a quarter to empty the ladle.
pub const steps_to_empty = 75

pub const stream_radius: F32 = 0.11

// Pours for one step. If any of the stream would miss the griddle, the cook holds it back.
pub fn pour(edit batter: Batter, at: Vec2) {
  claim only_raw_moved(old batter, batter) and batter.ladled >= old batter.ladled
  claim if is_all_on_iron(old batter) { is_all_on_iron(batter) }

  if not is_over_griddle(at) { return }

  // Only rounding could put one of these cells off the iron.
  spots = grid.spots_within(at, stream_radius).filter(grid.is_on_iron)
  for spot in spots {
    batter.pour(spot, ladleful.ceil_div(steps_to_empty * spots.size))
  }
}

pub fn is_over_griddle(at: Vec2) -> Bool { at.length() < 1 - stream_radius }

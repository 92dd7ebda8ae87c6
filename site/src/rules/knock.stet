// The dab of batter that falls from the rake when it's knocked.
import shading { Vec2 }
import ./batter { Batter }
import ./grid
import ./ladle { stream_radius }
import ./laws { gained, is_all_on_iron, is_fair_knock }

// Drops all the wet batter on the rake round a place, or as near to it as the rim allows. Scraps
// stay stuck, since they never flow again.
pub fn knock(edit batter: Batter, at: Vec2) {
  claim is_fair_knock(old batter, batter)
  claim if is_all_on_iron(old batter) { is_all_on_iron(batter) }

  furthest = 1 - stream_radius
  center = at * (furthest / max(at.length(), furthest))

  // Only rounding could put one of these cells off the iron.
  spots = grid.spots_within(center, stream_radius).filter(grid.is_on_iron)
  (share, left_over) = (batter.wet_on_rake / spots.size, batter.wet_on_rake % spots.size)
  for k, spot in spots {
    invariant batter.wet_on_rake == share * (spots.size - k) + max(left_over - k, 0)

    // A cell is met only once, so it gets no more than one share.
    invariant every later in k..spots.size { gained(old batter, batter, spots[later]) == 0 }
    invariant every other in 0..grid.cell_count {
      gained(old batter, batter, other) == 0
        or share <= gained(old batter, batter, other) <= share + 1
    }

    batter.wipe_rake(spot, if k < left_over { share + 1 } else { share })
  }
}

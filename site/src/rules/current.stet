// Raw batter running downhill. Deep batter sloshes like a liquid, and a thin film barely creeps.
import math { tau }
import shading { Vec2, noise }
import ./batter { Arc, Batter, arc_count }
import ./cell { Cell, film }
import ./grid { Spot, cell_count, cells_across }
import ./laws { is_all_on_iron, only_raw_moved }

// How much of a difference in level is turned into speed at each step.
const gravity = 0.2

// Batter of this depth loses half of its speed to the iron's drag at each step.
const drag_depth = 3.0 * F64(film)

// Surface tension holds this much at the griddle's edge, and any more runs over.
const lip_depth = 3 * film / 2

// How deep batter has to be to run onto each bare cell. The iron isn't greased evenly, so no
// puddle has quite a perfect edge.
const wetting_depths: List<Int> = List.filled_by(cell_count, spot => {
  ((1.5 + noise(grid.place_of(spot) * 9 + 20) * 0.8) * F32(film)).to_int_clamped()
})

const rim_spots: List<Spot> = grid.iron_spots.filter(spot => {
  not [spot - 1, spot + 1, spot - cells_across, spot + cells_across].all(
    neighbor => grid.is_on_iron(neighbor)
  )
})

// The specks that run out of each cell at each step, to the one on its right and the one below.
// They're negative where batter runs the other way.
pub type Current { rightward: List<Int>, downward: List<Int> }

pub fn Current.new() -> Current {
  Current { rightward: List.filled(cell_count, 0), downward: List.filled(cell_count, 0) }
}

// All of the speeds are worked out before any batter moves, so that no direction is favored.
pub fn Current.step(edit self, edit batter: Batter) {
  claim only_raw_moved(old batter, batter) and batter.ladled == old batter.ladled
  claim if is_all_on_iron(old batter) { is_all_on_iron(batter) }

  for k, spot in grid.iron_spots {
    invariant if is_all_on_iron(old batter) {
      every done in grid.iron_spots[..k] {
        stays_on_iron(@rightward[done], done, done + 1)
          and stays_on_iron(@downward[done], done, done + cells_across)
      }
    }

    @rightward[spot] = next_speed(@rightward[spot], batter.cells, spot, spot + 1)
    @downward[spot] = next_speed(@downward[spot], batter.cells, spot, spot + cells_across)
  }

  for spot in grid.iron_spots {
    invariant if is_all_on_iron(old batter) { is_all_on_iron(batter) }

    carry(edit batter, spot, spot + 1, @rightward[spot])
    carry(edit batter, spot, spot + cells_across, @downward[spot])
  }

  for spot in rim_spots {
    excess = batter.cells[spot].raw - lip_depth
    if excess > 0 { batter.spill(spot, arc_below(grid.place_of(spot)), excess) }
  }
}

// The part of the tray that catches what falls off the griddle in this direction.
pub fn arc_below(place: Vec2) -> Arc {
  ((place.y.atan2(place.x) / tau + 0.5) * F32(arc_count)).to_int_clamped(0, arc_count - 1)
}

fn next_speed(speed: Int, cells: [Cell], here: Spot, there: Spot) -> Int {
  claim if result > 0 {
    grid.is_on_iron(there) or cells[there].raw + cells[there].cooked > 0
  }

  claim if result < 0 {
    grid.is_on_iron(here) or cells[here].raw + cells[here].cooked > 0
  }

  if cells[here].raw == 0 and cells[there].raw == 0 { return 0 }
  pushed = F64(speed) + gravity * F64(cells[here].depth() - cells[there].depth())
  from = if pushed > 0 { here } else { there }
  to = here + there - from
  if not can_wet(cells[from], cells[to], to) { return 0 }

  depth = F64(cells[from].raw) / drag_depth
  freedom = depth * depth * depth * depth
  (pushed * 0.97 * freedom / (1 + freedom)).to_int_clamped()
}

spec fn stays_on_iron(speed: Int, here: Int, there: Int) -> Bool {
  speed == 0
    or (0 <= here < there < cell_count and grid.is_on_iron(if speed > 0 { there } else { here }))
}

fn can_wet(source: Cell, target: Cell, spot: Spot) -> Bool {
  target.depth() > 0 or (grid.is_on_iron(spot) and source.raw > wetting_depths[spot])
}

fn carry(edit batter: Batter, here: Spot, there: Spot, speed: Int) {
  if speed > 0 { batter.flow(here, there, speed) }
  if speed < 0 { batter.flow(there, here, -speed) }
}

// The heat in the griddle's iron. It comes from the burner, and leaves for the air or the batter.
import ./burner { Flame }
import ./grid { Spot, cell_count, cells_across }

// One unit of heat is just enough to set one speck of batter.
pub type Heat = Int where it >= 0

const heat_per_degree = 2500
const room_degrees = 20

// In each tick, a cell loses one part in this many of its heat to the air.
const cooling_ticks = 200

// `heat` is what each cell holds above the room's temperature. The last three are running totals,
// and `to_batter` has one for each cell.
pub type Iron {
  pub readonly heat: List<Heat>,
  steady: List<Heat>,
  from_burner: Heat,
  to_air: Heat = 0,
  pub readonly to_batter: List<Heat>,
} where heat.size == cell_count and to_batter.size == cell_count
  claim @heat.sum() + @to_air + @to_batter.sum() == @from_burner

// Where each cell of bare iron settles over a medium flame.
fn steady_heat() -> List<Heat> {
  List.filled_by(cell_count, spot => burner.strength_at(grid.place_of(spot)) * heat_per_degree)
}

// A griddle that has been heated up over a medium flame.
pub fn Iron.new() -> Iron {
  steady = steady_heat()
  Iron { heat: steady, steady, from_burner: steady.sum(), to_batter: List.filled(cell_count, 0) }
}

// In Celsius.
pub fn Iron.degrees(self, spot: Spot) -> Int { room_degrees + @heat[spot] / heat_per_degree }

// Takes heat out of one cell for the batter on it, and returns how much there was to take.
pub fn Iron.give(edit self, spot: Spot, wanted: Heat) -> Heat {
  claim result == min(wanted, old @heat[spot])
  claim @heat[spot] == old @heat[spot] - result
  claim every other in 0..cell_count { other == spot or @heat[other] == (old @heat)[other] }
  claim @to_batter == (old @to_batter).with_item_at(spot, (old @to_batter)[spot] + result)

  given = min(wanted, @heat[spot])
  @heat[spot] -= given
  @to_batter[spot] += given
  given
}

// One tick, which is a twentieth of a second.
pub fn Iron.warm(edit self, flame: Flame) {
  claim @to_batter == old @to_batter

  for spot in grid.iron_spots {
    @burn_and_cool(spot, flame.percent)
    if grid.is_on_iron(spot + 1) { @conduct(spot, spot + 1) }
    if grid.is_on_iron(spot + cells_across) { @conduct(spot, spot + cells_across) }
  }
}

fn Iron.burn_and_cool(edit self, spot: Spot, flame_percent: Size) {
  gained = @steady[spot] * flame_percent / (100 * cooling_ticks)
  lost = @heat[spot] / cooling_ticks
  @heat[spot] += gained - lost
  @from_burner += gained
  @to_air += lost
}

fn Iron.conduct(edit self, from: Spot, to: Spot) {
  passed = (@heat[from] - @heat[to]) / 16
  @heat[from] -= passed
  @heat[to] += passed
}

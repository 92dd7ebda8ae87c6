// Where every speck of one ladle of batter is. Other modules say how much they'd like to move, and
// these methods move as much of that as the rules allow. Nothing else can change a Batter.
import ./cell { Cell, Specks, browning_degrees }
import ./grid { Spot, cell_count }
import ./iron { Heat, Iron }
import ./laws { is_cooked_by, is_freckled_by, only_raw_moved }

pub const specks_per_ml = 10_000_000
pub const ladleful = 120 * specks_per_ml

// What goes over the edge lands in a tray round the griddle, which is divided into arcs.
pub const arc_count = 96
pub type Arc = Int where 0 <= it < arc_count

pub type Batter {
  pub readonly ladled: Specks = 0,
  pub readonly cells: List<Cell>,
  pub readonly wet_on_rake: Specks = 0,
  pub readonly scraps_on_rake: Specks = 0,
  pub readonly tray: List<Specks>,
  // What the scraps had received by the time that they were torn off.
  pub readonly heat_in_scraps: Heat = 0,
} where cells.size == cell_count and tray.size == arc_count and ladled <= ladleful
  claim @cells.sum(cell => cell.raw + cell.cooked) + @wet_on_rake + @scraps_on_rake + @tray.sum()
    == @ladled
  // No batter is cooked or browned beyond what its own heat can account for.
  claim every cell in @cells {
    cell.cooked + cell.first_browning + cell.second_browning <= cell.received
  }
  claim every method except [cook, cook_cell, cook_flipped, cook_flipped_cell] {
    @heat_received() == old @heat_received()
  }

pub fn Batter.new() -> Batter {
  Batter { cells: List.filled(cell_count, Cell {}), tray: List.filled(arc_count, 0) }
}

// All the heat that this ladle of batter has had from the iron.
pub spec fn Batter.heat_received(self) -> Int {
  @cells.sum(cell => cell.received) + @heat_in_scraps
}

// The figures that the page shows.
pub data Tally { in_ladle: Int, on_griddle: Int, on_rake: Int, over_edge: Int }

pub fn Batter.tally(self) -> Tally {
  claim result.on_griddle + result.on_rake + result.over_edge == @ladled
  claim result.in_ladle + @ladled == ladleful
  claim result.on_rake == @wet_on_rake + @scraps_on_rake and result.over_edge == @tray.sum()

  Tally {
    in_ladle: ladleful - @ladled,
    on_griddle: @cells.sum(cell => cell.raw + cell.cooked),
    on_rake: @wet_on_rake + @scraps_on_rake,
    over_edge: @tray.sum(),
  }
}

// From the ladle to a cell.
pub fn Batter.pour(edit self, onto: Spot, wanted: Specks) {
  claim only_raw_moved(old self, self)
  claim @ladled == min(old @ladled + wanted, ladleful)
  claim @cells[onto].raw == old @cells[onto].raw + @ladled - old @ladled

  amount = min(wanted, ladleful - @ladled)
  @ladled += amount
  @cells[onto].raw += amount
}

// From one cell to another.
pub fn Batter.flow(edit self, from: Spot, to: Spot, wanted: Specks) {
  claim only_raw_moved(old self, self)
  claim from == to or @cells[to].raw == old @cells[to].raw + min(wanted, old @cells[from].raw)

  amount = min(wanted, @cells[from].raw)
  @cells[from].raw -= amount
  @cells[to].raw += amount
}

// From a cell to the tray.
pub fn Batter.spill(edit self, from: Spot, arc: Arc, wanted: Specks) {
  claim only_raw_moved(old self, self)
  claim @tray[arc] == old @tray[arc] + min(wanted, old @cells[from].raw)

  amount = min(wanted, @cells[from].raw)
  @cells[from].raw -= amount
  @tray[arc] += amount
}

// From a cell to the rake.
pub fn Batter.wet_rake(edit self, from: Spot, wanted: Specks) {
  claim only_raw_moved(old self, self)
  claim @wet_on_rake == old @wet_on_rake + min(wanted, old @cells[from].raw)

  amount = min(wanted, @cells[from].raw)
  @cells[from].raw -= amount
  @wet_on_rake += amount
}

// From the rake to a cell.
pub fn Batter.wipe_rake(edit self, onto: Spot, wanted: Specks) {
  claim only_raw_moved(old self, self)
  claim @cells[onto].raw == old @cells[onto].raw + min(wanted, old @wet_on_rake)

  amount = min(wanted, @wet_on_rake)
  @wet_on_rake -= amount
  @cells[onto].raw += amount
}

// Rips a half-set cell off the iron. It sticks to the rake as a scrap, and never flows again.
pub fn Batter.tear(edit self, spot: Spot) {
  proved require @cells[spot].is_half_set()
  claim @cells[spot] == Cell {}
  claim @scraps_on_rake == old @scraps_on_rake + old @cells[spot].raw + old @cells[spot].cooked
  claim every other in 0..cell_count { other == spot or @cells[other] == (old @cells)[other] }

  @scraps_on_rake += @cells[spot].depth()
  @heat_in_scraps += @cells[spot].received
  @cells[spot] = Cell {}
}

// One tick of cooking on the first side. A cell gets heat only from this and `cook_flipped`.
pub fn Batter.cook(edit self, edit iron: Iron) {
  claim every spot in 0..cell_count {
    is_cooked_by((old iron).heat[spot] - iron.heat[spot], (old @cells)[spot], @cells[spot])
  }

  claim every spot in 0..cell_count {
    (old iron).degrees(spot) > browning_degrees
      or @cells[spot].first_browning == (old @cells)[spot].first_browning
  }

  claim every spot in 0..cell_count {
    iron.to_batter[spot] - (old iron).to_batter[spot] == (old iron).heat[spot] - iron.heat[spot]
  }

  claim @scraps_on_rake == old @scraps_on_rake and @ladled == old @ladled
  claim @heat_received() - old @heat_received() == iron.to_batter.sum() - (old iron).to_batter.sum()

  for spot in grid.iron_spots {
    if @cells[spot].depth() > 0 { @cook_cell(spot, edit iron) }
  }
}

fn Batter.cook_cell(edit self, spot: Spot, edit iron: Iron) {
  degrees = iron.degrees(spot)
  heat = iron.give(spot, @cells[spot].thirst(degrees))
  @cells[spot].absorb(heat, degrees)
}

// One tick of cooking on the second side. The cells keep their numbers when the crepe is turned
// over, so each now lies on the iron at its mirrored spot.
pub fn Batter.cook_flipped(edit self, edit iron: Iron) {
  claim every spot in 0..cell_count {
    under = grid.mirrored(spot)
    heat = (old iron).heat[under] - iron.heat[under]
    iron.to_batter[under] - (old iron).to_batter[under] == heat
      and is_freckled_by(heat, (old iron).degrees(under), (old @cells)[spot], @cells[spot])
  }

  claim @scraps_on_rake == old @scraps_on_rake and @ladled == old @ladled
  claim @wet_on_rake == old @wet_on_rake and @tray == old @tray
  claim every spot in 0..cell_count { iron.to_batter[spot] >= (old iron).to_batter[spot] }
  claim @heat_received() - old @heat_received() == iron.to_batter.sum() - (old iron).to_batter.sum()

  for spot in 0..cell_count {
    // A cell is met only once, so one that browns had no raw batter when the tick began.
    invariant every later in spot..cell_count { @cells[later] == (old @cells)[later] }

    if @cells[spot].depth() > 0 { @cook_flipped_cell(spot, edit iron) }
  }
}

fn Batter.cook_flipped_cell(edit self, spot: Spot, edit iron: Iron) {
  under = grid.mirrored(spot)
  degrees = iron.degrees(under)
  heat = iron.give(under, @cells[spot].thirst(degrees))
  @cells[spot].absorb_flipped(heat, degrees)
}

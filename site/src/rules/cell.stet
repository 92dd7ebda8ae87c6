// The batter in one cell: a cooked layer on the iron, and a raw layer on top of that.
import ./iron { Heat }

// Batter is counted in whole specks, so that none is ever lost to rounding.
pub type Specks = Int where it >= 0

pub type Percent = Int where 0 <= it <= 100

// The specks in one cell of a well spread crepe, which is about 1.4 mm thick.
pub const film = 100_000

// The browning of a perfectly golden side.
pub const golden = 30_000

// A cell that's any browner is burnt, and looks black.
pub const burnt = 5 * golden / 2

// Batter draws no heat from iron that's cooler than the first of these, and doesn't brown below
// the second. From the third on, a dry crust browns with all the heat that it gets.
const setting_degrees = 60
pub const browning_degrees = 130
const searing_degrees = 280

// Only this much of the cooked layer ever dries out.
const crust = film * 65 / 100

// Batter that's deeper than this is too far from the iron to matter to it.
const deepest_felt = 8 * film

// The first side lies on the iron until the flip, and the second side after it.
pub type Side = first | second

// `received` is all the heat that this batter has had from the iron. `first_browning` is the part
// of it that colored the first side, and `second_browning` the second. The rest set the batter, or
// left as steam.
pub data Cell {
  raw: Specks = 0,
  cooked: Specks = 0,
  received: Heat = 0,
  first_browning: Heat = 0,
  second_browning: Heat = 0,
}

pub fn Cell.depth(self) -> Specks { @raw + @cooked }

// The faintest smears are only crumbs, and don't count toward a crepe's area.
pub fn Cell.is_in_crepe(self) -> Bool { @depth() >= film / 8 }

// Mostly cooked, but not yet through. It's too stiff to smooth, and too weak to be pulled on.
pub fn Cell.is_half_set(self) -> Bool {
  claim if result { @cooked > @raw > 0 }

  @raw > 0 and @cooked >= 3 * @raw
}

pub fn Cell.is_steaming(self) -> Bool { @raw > 0 and @cooked > 0 }

pub fn Cell.browning_on(self, side: Side) -> Heat {
  if side == :first { @first_browning } else { @second_browning }
}

pub fn Cell.is_burnt_on(self, side: Side) -> Bool { @browning_on(side) > burnt }

// The heat that it would draw from the iron in one tick. Deep, cold batter draws the most, the
// cooked layer insulates, and lace barely touches the iron.
pub fn Cell.thirst(self, degrees: Int) -> Heat {
  claim if @raw + @cooked == 0 { result == 0 }

  if @depth() == 0 or degrees <= setting_degrees { return 0 }
  chill = film + min(@raw, deepest_felt) / 3
  contact = min(40 + 120 * @depth() / film, 100)
  part_of(5 * (degrees - setting_degrees) * chill / (film + @cooked), contact)
}

// Takes in heat through its first side, from iron that's at this temperature.
pub fn Cell.absorb(edit self, heat: Heat, degrees: Int) {
  claim @received == old @received + heat
  claim @raw + @cooked == old @raw + old @cooked
  claim @cooked >= old @cooked and @first_browning >= old @first_browning
  claim @second_browning == old @second_browning
  claim @cooked + @first_browning <= old @cooked + old @first_browning + heat
  claim if degrees <= browning_degrees or @cooked == 0 { @first_browning == old @first_browning }
  claim if degrees >= searing_degrees and old @raw == 0 and 0 < @cooked <= crust {
    @first_browning == old @first_browning + heat
  }

  spare = @set_by(heat)
  @first_browning += @browning_from(spare, degrees)
}

// The same through its second side, which doesn't brown while any of the cell is raw.
pub fn Cell.absorb_flipped(edit self, heat: Heat, degrees: Int) {
  claim @received == old @received + heat
  claim @raw + @cooked == old @raw + old @cooked
  claim @cooked >= old @cooked and @second_browning >= old @second_browning
  claim @first_browning == old @first_browning
  claim @cooked + @second_browning <= old @cooked + old @second_browning + heat
  claim if degrees <= browning_degrees or old @raw > 0 { @second_browning == old @second_browning }
  claim if degrees >= searing_degrees and old @raw == 0 and 0 < @cooked <= crust {
    @second_browning == old @second_browning + heat
  }

  was_set = @raw == 0
  spare = @set_by(heat)
  if was_set { @second_browning += @browning_from(spare, degrees) }
}

// Takes in heat, and returns the part of it that set no batter.
fn Cell.set_by(edit self, heat: Heat) -> Heat {
  // In deep batter, most of the heat is carried off into the liquid above.
  setting = min(@raw, heat * 3 * film / (3 * film + min(@depth(), deepest_felt)))
  @raw -= setting
  @cooked += setting
  @received += heat
  heat - setting
}

fn Cell.browning_from(self, spare: Heat, degrees: Int) -> Heat {
  part_of(part_of(spare, @dryness()), searing(degrees))
}

// Whatever lies on the crust keeps it damp, and a damp crust steams more than it browns.
fn Cell.dryness(self) -> Percent {
  if @cooked == 0 { 0 } else { 100 * min(@cooked, crust) / min(@depth(), 3 * crust) }
}

fn searing(degrees: Int) -> Percent {
  (100 * (degrees - browning_degrees) / (searing_degrees - browning_degrees)).clamp(0, 100)
}

fn part_of(heat: Heat, percent: Percent) -> Heat { heat * percent / 100 }

// What the judge measures of a crepe. None of this says whether that's good or bad.
import math { pi }
import shading { Vec2, sqrt }
import ./batter { Batter }
import ./cell { Percent, Side, Specks, golden }
import ./grid { Spot, cells_per_radius }
import ./laws

const griddle_cm = 40
const sample_spots: List<Spot> = grid.iron_spots.filter(spot => spot % 13 == 0)

// A crepe as it was lifted for the flip. It has no shape if only smears are left of it.
pub data Lifted { shape: Shape?, first_side: Color, torn: Specks, spilled: Specks }

pub fn Lifted.of(batter: Batter) -> Lifted {
  Lifted {
    shape: shape_of(batter),
    first_side: Color.of(batter, :first),
    torn: batter.scraps_on_rake,
    spilled: batter.tray.sum(),
  }
}

// `area` is in cells. The width is that of a circle with the same area, and `strays` counts the
// cells that stick out of that circle.
pub data Shape {
  area: Size,
  width_cm: Int,
  strays: Size,
  depth_variation: F32,
  color_variation: F32,
}

fn shape_of(batter: Batter) -> Shape? {
  spots = in_crepe(batter, grid.iron_spots)
  if spots.is_empty() { return none }

  var total = Vec2.zero()
  for spot in spots { total += grid.place_of(spot) }
  center = total / F32(spots.size)
  radius = sqrt(F32(spots.size) / pi) / F32(cells_per_radius)
  Shape {
    area: spots.size,
    width_cm: (radius * griddle_cm).round().to_int_clamped(),
    strays: spots.count(spot => (grid.place_of(spot) - center).length() > radius),
    depth_variation: variation(spots.map(spot => batter.cells[spot].depth())),
    color_variation: variation(spots.map(spot => batter.cells[spot].first_browning + golden)),
  }
}

fn in_crepe(batter: Batter, spots: [Spot]) -> List<Spot> {
  spots.filter(spot => batter.cells[spot].is_in_crepe())
}

// The mean distance from the mean, as a fraction of it.
fn variation(amounts: [Int]) -> F32 {
  mean = amounts.sum() / amounts.size
  F32(amounts.sum(amount => (amount - mean).abs())) / F32(amounts.sum())
}

// A side's median cell can be golden while much of the crepe is raw or burnt, so it takes both.
pub data Color { side: Side, doneness: F32, spoilage: Spoilage }

pub fn Color.of(batter: Batter, side: Side) -> Color {
  Color { side, doneness: doneness(batter, side), spoilage: Spoilage.of(batter, side) }
}

// The browning of one side of the crepe's median cell, which is 1 when it's golden. It's asked for
// often, so it only looks at a sample.
pub fn doneness(batter: Batter, side: Side) -> F32 {
  brownings =
    in_crepe(batter, sample_spots).map(spot => batter.cells[spot].browning_on(side)).sorted()
  if brownings.is_empty() { 0 } else { F32(brownings[brownings.size / 2]) / F32(golden) }
}

// How much of a crepe is raw, or burnt on one side. The first four are specks of batter, and the
// areas are in cells. The burnt area is what the laws and README.md call black.
pub type Spoilage {
  pub readonly all: Specks = 0,
  pub readonly raw: Specks = 0,
  pub readonly burnt: Specks = 0,
  pub readonly raw_or_burnt: Specks = 0,
  pub readonly area: Size = 0,
  pub readonly burnt_area: Size = 0,
}
  claim @burnt_area <= @area

pub fn Spoilage.of(batter: Batter, side: Side) -> Spoilage {
  claim result.percent_black() == laws.percent_black(batter, side)
  claim result.is_a_quarter_spoiled() == laws.is_a_quarter_raw_or_burnt(batter, side)
  claim every percent: Percent {
    if result.is_burnt_over(percent) returns is_over {
      is_over == laws.is_burnt_over(percent, batter, side)
    }
  }

  var found = Spoilage {}
  for cell in batter.cells {
    is_burnt = cell.is_burnt_on(side)
    found.all += cell.depth()
    found.raw += cell.raw
    found.raw_or_burnt += if is_burnt { cell.depth() } else { cell.raw }
    if is_burnt { found.burnt += cell.depth() }
    if cell.is_in_crepe() {
      found.area += 1
      if is_burnt { found.burnt_area += 1 }
    }
  }

  found
}

// Thin places burn first and hold little batter, so either share counts.
pub fn Spoilage.is_burnt_over(self, percent: Percent) -> Bool {
  100 * @burnt > percent * @all or 100 * @burnt_area > percent * @area
}

// These two let a claim about a mark reach the laws, though a mark never sees the batter.
pub spec fn Spoilage.percent_black(self) -> Int {
  if @area == 0 { 0 } else { (100 * @burnt_area + @area / 2) / @area }
}

pub spec fn Spoilage.is_a_quarter_spoiled(self) -> Bool {
  4 * @raw_or_burnt >= @all or @percent_black() >= 25
}

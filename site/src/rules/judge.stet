// The judging of a crepe, at the moment that it's flipped.
import math { pi }
import shading { Vec2, smoothstep, sqrt }
import ./batter { Batter, specks_per_ml }
import ./cell { Cell, Percent, Specks, film, golden }
import ./grid { Spot, cells_per_radius }

// A crepe is ready to be flipped once its `doneness` is over this.
pub const ready: F32 = 0.88

const griddle_cm = 40
const sample_spots: List<Spot> = grid.iron_spots.filter(spot => spot % 13 == 0)

pub table Remark | words: Str {
  runny          | "Still wet on top. Wait until the shine has gone."
  soggy          | "Done below, but wet on top. Spread it thinner."
  burnt          | "Charcoal. Flip it when the steam dies down."
  pancake        | "That's a pancake. Sweep it out much wider."
  torn           | "Torn. Once a patch turns dull, leave it alone."
  spilled        | "The tray ate well. Stop short of the edge."
  lopsided       | "A fine map of Brittany. Keep your circles centered."
  lumpy          | "Thick and thin. Start in the middle, and don't slow down."
  pale           | "A little pale. Give it a few more seconds."
  dark           | "A little dark. Flip it a few seconds sooner."
  good           | "A good crepe. Nobody would send it back."
  superb         | "Round, golden and edged with lace. Magnifique!"
}

pub data Verdict {
  roundness: Percent = 0,
  evenness: Percent = 0,
  color: Percent = 0,
  score: Percent = 0,
  width_cm: Int = 0,
  remark: Remark = :pancake,
}

pub fn judge(batter: Batter) -> Verdict {
  // However round and even it is, a crepe that's small, torn, raw or burnt loses marks.
  claim if result.width_cm < 25 { result.score <= 70 }
  claim if batter.scraps_on_rake >= 5 * specks_per_ml { result.score <= 90 }
  claim if is_a_quarter_raw_or_burnt(batter) { result.score <= 90 }

  // However golden the rest is, charcoal doesn't go unmentioned.
  claim if result.width_cm > 0 and is_burnt_over(25, batter) { result.remark == :burnt }
  claim if is_burnt_over(10, batter) { result.remark is not :good | :superb }

  spots = in_crepe(batter, grid.iron_spots)
  if spots.is_empty() { return Verdict {} }
  cells = spots.map(spot => batter.cells[spot])
  var verdict = Verdict {
    roundness: roundness(spots),
    evenness: evenness(cells),
    color: min(percent(1.1 - (doneness(batter) - 1).abs()), fitness(batter)),
    width_cm: (radius_of(spots) * griddle_cm).round().to_int_clamped(),
  }

  verdict.score = score(verdict, batter.scraps_on_rake)
  verdict.remark = remark_on(verdict, batter)
  verdict
}

// Marks for shape count for little if it's small, torn, raw or burnt.
fn score(marks: Verdict, scraps: Specks) -> Percent {
  claim if scraps >= 5 * specks_per_ml { result <= 90 }
  claim if marks.color <= 85 { result <= 90 }
  claim if marks.width_cm < 25 { result <= 70 }

  shape = F32(marks.roundness + marks.evenness) / 200
  spread = smoothstep(8, 33, F32(marks.width_cm))
  wholeness = 1 - F32(scraps) / F32(50 * specks_per_ml)
  percent(shape * spread * wholeness * (0.3 + F32(marks.color) * 0.007))
}

// The browning of the crepe's median cell, which is 1 when it's golden. It's asked for often, so it
// only looks at a sample.
pub fn doneness(batter: Batter) -> F32 {
  brownings = in_crepe(batter, sample_spots).map(spot => batter.cells[spot].browning).sorted()
  if brownings.is_empty() { 0 } else { F32(brownings[brownings.size / 2]) / F32(golden) }
}

// The faintest smears are only crumbs, and don't count.
fn in_crepe(batter: Batter, spots: [Spot]) -> List<Spot> {
  spots.filter(spot => batter.cells[spot].depth() >= film / 8)
}

// The radius of a circle that has the same area.
fn radius_of(spots: [Spot]) -> F32 { sqrt(F32(spots.size) / pi) / F32(cells_per_radius) }

// It loses marks for each cell that sticks out of that circle.
fn roundness(spots: [Spot]) -> Percent {
  var total = Vec2.zero()
  for spot in spots { total += grid.place_of(spot) }
  (center, radius) = (total / F32(spots.size), radius_of(spots))
  strays = spots.count(spot => (grid.place_of(spot) - center).length() > radius)
  percent(1.06 - 7 * F32(strays) / F32(spots.size))
}

// Even the best crepe has a spiral and a thin edge, so some variation is free.
fn evenness(cells: [Cell]) -> Percent {
  in_depth = variation(cells.map(cell => cell.depth()))
  in_color = variation(cells.map(cell => cell.browning + golden))
  percent(1.76 - 2.9 * in_depth - 1.8 * in_color)
}

// The median cell can be golden while much of the crepe is raw or burnt, so the mark for color is
// never higher than this. A tenth is free, for the ridges and the lace.
fn fitness(batter: Batter) -> Percent {
  claim if is_a_quarter_raw_or_burnt(batter) { result <= 85 }

  all = batter.cells.sum(cell => cell.raw + cell.cooked)
  unfit =
    batter.cells.sum(cell => if cell.is_smoking() { cell.raw + cell.cooked } else { cell.raw })
  min(110 - (100 * unfit + all / 2) / all, 100)
}

// Burnt is two and a half times as brown as golden.
spec fn is_a_quarter_raw_or_burnt(batter: Batter) -> Bool {
  raw_or_burnt = batter.cells.sum(
    cell => cell.raw + (if 2 * cell.browning > 5 * golden { cell.cooked } else { 0 })
  )
  4 * raw_or_burnt >= batter.cells.sum(cell => cell.raw + cell.cooked)
}

spec fn is_burnt_over(percent_burnt: Int, batter: Batter) -> Bool {
  burnt = batter.cells.sum(cell => if 2 * cell.browning > 5 * golden {
    cell.raw + cell.cooked
  } else {
    0
  })

  100 * burnt > percent_burnt * batter.cells.sum(cell => cell.raw + cell.cooked)
}

// The mean distance from the mean, as a fraction of it.
fn variation(amounts: [Int]) -> F32 {
  mean = amounts.sum() / amounts.size
  F32(amounts.sum(amount => (amount - mean).abs())) / F32(amounts.sum())
}

// The judge names the worst fault.
fn remark_on(verdict: Verdict, batter: Batter) -> Remark {
  browning = doneness(batter)
  all = batter.cells.sum(cell => cell.raw + cell.cooked)
  burnt = batter.cells.sum(cell => if cell.is_smoking() { cell.raw + cell.cooked } else { 0 })
  if browning > 2.5 or 4 * burnt > all { return :burnt }
  if verdict.width_cm < 25 { return :pancake }
  if batter.cells.sum(cell => cell.raw) > 20 * specks_per_ml {
    return if browning > ready { :soggy } else { :runny }
  }

  if batter.scraps_on_rake > 2 * specks_per_ml { return :torn }
  if batter.tray.sum() > 6 * specks_per_ml { return :spilled }
  if verdict.roundness < min(verdict.evenness, 80) { return :lopsided }
  if verdict.evenness < 80 { return :lumpy }
  if browning > 1.4 or 10 * burnt > all { return :dark }
  if browning < 0.7 { return :pale }
  if verdict.score < 90 { :good } else { :superb }
}

fn percent(fraction: F32) -> Percent { (fraction * 100).round().to_int_clamped(0, 100) }

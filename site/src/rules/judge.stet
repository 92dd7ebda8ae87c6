// The judging of a crepe, as it was lifted for the flip and as it's served.
import math { pi }
import shading { Vec2, smoothstep, sqrt }
import ./batter { Batter, specks_per_ml }
import ./cell { Cell, Percent, Side, Specks, golden }
import ./grid { Spot, cells_per_radius }
import ./laws { is_a_quarter_raw_or_burnt, is_burnt_over, percent_black }
import ./thresholds

const griddle_cm = 40
const sample_spots: List<Spot> = grid.iron_spots.filter(spot => spot % 13 == 0)

pub table Remark | words: Str {
  runny          | "Still wet on top. Wait until the shine has gone."
  soggy          | "Done below, but wet on top. Spread it thinner."
  first_burnt    | "The first side is charcoal. Flip as the steam dies down."
  second_burnt   | "The second side is charcoal. Serve it much sooner."
  both_burnt     | "The first side is charcoal, and so is the second."
  pancake        | "That's a pancake. Sweep it out much wider."
  torn           | "Torn. Once a patch turns dull, leave it alone."
  spilled        | "The tray ate well. Stop short of the edge."
  lopsided       | "A fine map of Brittany. Keep your circles centered."
  lumpy          | "Thick and thin. Start in the middle, and don't slow down."
  first_pale     | "The first side is pale. Give it a few more seconds."
  first_dark     | "The first side is dark. Flip it a few seconds sooner."
  second_pale    | "The second side is pale. Wait for the freckles."
  second_dark    | "The second side is dark. Serve it a little sooner."
  good           | "A good crepe. Nobody would send it back."
  superb         | "Round, golden and edged with lace. Magnifique!"
}

pub data Verdict {
  roundness: Percent = 0,
  evenness: Percent = 0,
  first_side: Percent = 0,
  second_side: Percent = 0,
  score: Percent = 0,
  width_cm: Int = 0,
  remark: Remark = :pancake,
}

// `lifted` is the crepe as it was just before the flip and its splash.
pub fn judge(lifted: Batter, served: Batter) -> Verdict {
  // The second side can only take marks away, and takes none unless it's the worse side.
  claim if at_best(lifted) returns best {
    (result.roundness, result.evenness, result.first_side, result.width_cm)
        == (best.roundness, best.evenness, best.first_side, best.width_cm)
      and result.score <= best.score
      and (result.second_side < result.first_side or result.score == best.score)
  }

  // However round and even it is, a crepe that's small, torn, raw or burnt loses marks.
  claim if result.width_cm < 25 { result.score <= 70 }
  claim if lifted.scraps_on_rake >= 5 * specks_per_ml { result.score <= 90 }
  claim if is_a_quarter_raw_or_burnt(lifted, :first) { result.score <= 90 }
  claim if is_a_quarter_raw_or_burnt(served, :second) { result.score <= 90 }

  // However golden the rest is, charcoal doesn't go unmarked or unmentioned.
  claim result.first_side <= 110 - percent_black(lifted, :first)
  claim result.second_side <= 110 - percent_black(served, :second)
  claim if result.width_cm > 0 and is_burnt_over(25, lifted, :first) {
    result.remark is :first_burnt | :both_burnt
  }

  claim if is_burnt_over(25, served, :second) { result.remark is :second_burnt | :both_burnt }
  claim if is_burnt_over(10, lifted, :first) or is_burnt_over(10, served, :second) {
    result.remark is not :good | :superb
  }

  // Only charcoal is worse than a bad tear. A nick is never praised, and never hides a heap.
  claim if lifted.scraps_on_rake >= 5 * specks_per_ml {
    result.remark is :torn | :first_burnt | :second_burnt | :both_burnt
  }

  claim if lifted.scraps_on_rake > 2 * specks_per_ml { result.remark is not :good | :superb }
  claim if result.remark == :torn and lifted.scraps_on_rake < 5 * specks_per_ml {
    lifted.scraps_on_rake > 2 * specks_per_ml and result.evenness >= 50
  }

  var verdict = at_best(lifted)
  verdict.second_side = color_mark(served, :second)
  verdict.score = score(verdict, lifted.scraps_on_rake)
  proof worse_color_never_scores_more(
    form(verdict.roundness, verdict.evenness, verdict.width_cm, lifted.scraps_on_rake),
    min(verdict.first_side, verdict.second_side),
    verdict.first_side,
  )

  verdict.remark = remark_at_serving(verdict, served)
  verdict
}

// The verdict that a lifted crepe would get if its second side came out perfectly.
pub fn at_best(lifted: Batter) -> Verdict {
  claim result.second_side >= result.first_side
    and result.score == score(result, lifted.scraps_on_rake)
  claim if is_a_quarter_raw_or_burnt(lifted, :first) { result.first_side <= 85 }
  claim result.first_side <= 110 - percent_black(lifted, :first)
  claim if result.width_cm > 0 and is_burnt_over(25, lifted, :first) {
    result.remark == :first_burnt
  }

  claim if is_burnt_over(10, lifted, :first) { result.remark is not :good | :superb }
  claim result.remark is not :second_pale | :second_dark | :second_burnt | :both_burnt

  spots = in_crepe(lifted, grid.iron_spots)
  if spots.is_empty() {
    return Verdict {
      remark: if lifted.scraps_on_rake >= thresholds.bad_tear { :torn } else { :pancake },
    }
  }

  cells = spots.map(spot => lifted.cells[spot])
  var verdict = Verdict {
    roundness: roundness(spots),
    evenness: evenness(cells),
    first_side: color_mark(lifted, :first),
    second_side: 100,
    width_cm: (radius_of(spots) * griddle_cm).round().to_int_clamped(),
  }

  verdict.score = score(verdict, lifted.scraps_on_rake)
  verdict.remark = remark_at_flip(verdict, lifted)
  verdict
}

// Marks for shape count for little if it's small, torn, raw or burnt.
fn score(marks: Verdict, scraps: Specks) -> Percent {
  claim if scraps >= 5 * specks_per_ml { result <= 90 }
  claim if marks.first_side <= 85 or marks.second_side <= 85 { result <= 90 }
  claim if marks.width_cm < 25 { result <= 70 }

  with_color(
    form(marks.roundness, marks.evenness, marks.width_cm, scraps),
    min(marks.first_side, marks.second_side),
  )
}

// The part of full marks that a crepe would get if both sides were perfect.
fn form(round: Percent, even: Percent, width_cm: Int, scraps: Specks) -> F32 {
  claim -1e11 <= result <= 1.001
  claim if scraps >= 5 * specks_per_ml { result <= 0.901 }
  claim if width_cm < 25 { result <= 0.7047 }

  shape = F32(round + even) / 200
  spread = smoothstep(8, 33, F32(width_cm))
  wholeness = 1 - F32(scraps) / F32(50 * specks_per_ml)
  shape * spread * wholeness
}

fn with_color(part: F32, color: Percent) -> Percent {
  claim if -1e11 <= part <= 0.901 or (-1e11 <= part <= 1.001 and color <= 85) { result <= 90 }
  claim if -1e11 <= part <= 0.7047 { result <= 70 }

  percent(part * (0.3 + F32(color) * 0.007))
}

proof fn worse_color_never_scores_more(part: F32, worse: Percent, better: Percent) {
  require -1e11 <= part <= 1.001, worse <= better
  claim with_color(part, worse) <= with_color(part, better)
}

// The browning of one side of the crepe's median cell, which is 1 when it's golden. It's asked for
// often, so it only looks at a sample.
pub fn doneness(batter: Batter, side: Side) -> F32 {
  brownings =
    in_crepe(batter, sample_spots).map(spot => batter.cells[spot].browning_on(side)).sorted()
  if brownings.is_empty() { 0 } else { F32(brownings[brownings.size / 2]) / F32(golden) }
}

fn in_crepe(batter: Batter, spots: [Spot]) -> List<Spot> {
  spots.filter(spot => batter.cells[spot].is_in_crepe())
}

// The radius of a circle that has the same area.
fn radius_of(spots: [Spot]) -> F32 { sqrt(F32(spots.size) / pi) / F32(cells_per_radius) }

// It loses marks for each cell that sticks out of that circle.
fn roundness(spots: [Spot]) -> Percent {
  var total = Vec2.zero()
  for spot in spots { total += grid.place_of(spot) }
  (center, radius) = (total / F32(spots.size), radius_of(spots))
  strays = spots.count(spot => (grid.place_of(spot) - center).length() > radius)
  percent(1.06 - 7 * F32(strays) / F32(spots.size))
}

// Even the best crepe has a spiral and a thin edge, so some variation is free.
fn evenness(cells: [Cell]) -> Percent {
  in_depth = variation(cells.map(cell => cell.depth()))
  in_color = variation(cells.map(cell => cell.browning + golden))
  percent(1.76 - 2.9 * in_depth - 1.8 * in_color)
}

fn color_mark(batter: Batter, side: Side) -> Percent {
  min(mark_for(doneness(batter, side), side), fitness(batter, side))
}

// The first side should be golden, but the second only has to be freckled.
fn mark_for(browning: F32, side: Side) -> Percent {
  if side == :second and browning <= 1 {
    return percent(0.5 + 0.5 * browning / thresholds.serving_doneness)
  }

  percent(1.1 - (browning - 1).abs())
}

// The median cell can be golden while much of the crepe is raw or burnt, so a side's mark is never
// higher than this. A tenth is free, for the ridges and the lace.
fn fitness(batter: Batter, side: Side) -> Percent {
  claim if is_a_quarter_raw_or_burnt(batter, side) { result <= 85 }
  claim result <= 110 - percent_black(batter, side)

  all = batter.cells.sum(cell => cell.raw + cell.cooked)
  if all == 0 { return 0 }  // It all went over the edge, or onto the rake.
  unfit =
    batter.cells.sum(cell => if cell.is_burnt_on(side) { cell.raw + cell.cooked } else { cell.raw })
  (black, area) = black_and_area(batter, side)
  min(cap_for(unfit, all), cap_for(black, area))
}

// The highest mark for a side that has this part of it spoiled.
fn cap_for(part: Int, whole: Int) -> Percent {
  claim if 0 <= 10 * part <= whole { result == 100 }

  if whole == 0 {
    100
  } else {
    min(100 + thresholds.forgiven_percent - (100 * part + whole / 2) / whole, 100)
  }
}

// How many of the crepe's cells are burnt on this side, and how many it has.
fn black_and_area(batter: Batter, side: Side) -> (Int, Int) {
  (
    batter.cells.count(cell => cell.is_in_crepe() and cell.is_burnt_on(side)),
    batter.cells.count(cell => cell.is_in_crepe()),
  )
}

// Whether more than this much of a side is burnt, as a part of its batter or of its area.
pub fn has_burnt(percent_burnt: Percent, batter: Batter, side: Side) -> Bool {
  claim result == is_burnt_over(percent_burnt, batter, side)

  all = batter.cells.sum(cell => cell.raw + cell.cooked)
  burnt = batter.cells.sum(cell => if cell.is_burnt_on(side) { cell.raw + cell.cooked } else { 0 })
  (black, area) = black_and_area(batter, side)
  100 * burnt > percent_burnt * all or 100 * black > percent_burnt * area
}

// The mean distance from the mean, as a fraction of it.
fn variation(amounts: [Int]) -> F32 {
  mean = amounts.sum() / amounts.size
  F32(amounts.sum(amount => (amount - mean).abs())) / F32(amounts.sum())
}

// The judge names the worst fault.
fn remark_at_flip(verdict: Verdict, lifted: Batter) -> Remark {
  (browning, burning) = (doneness(lifted, :first), burning_on(lifted, :first))
  if burning == :charcoal { return :first_burnt }
  if lifted.scraps_on_rake >= thresholds.bad_tear { return :torn }
  if verdict.width_cm < thresholds.least_width_cm { return :pancake }
  if lifted.cells.sum(cell => cell.raw) > thresholds.most_raw {
    return if browning > thresholds.flipping_doneness { :soggy } else { :runny }
  }

  if lifted.scraps_on_rake > thresholds.nick and verdict.evenness >= thresholds.heap_mark {
    return :torn
  }

  if lifted.tray.sum() > thresholds.most_spilled { return :spilled }
  if verdict.roundness < min(verdict.evenness, thresholds.fair_mark) { return :lopsided }
  if verdict.evenness < thresholds.fair_mark { return :lumpy }
  if burning == :dark { return :first_dark }
  if browning < thresholds.first_pale_doneness { return :first_pale }
  praise(verdict.score)
}

// `verdict` still has the remark from the flip. Of the second side's faults, only charcoal is worse
// than any that was found then.
fn remark_at_serving(verdict: Verdict, served: Batter) -> Remark {
  burning = burning_on(served, :second)
  if burning == :charcoal {
    return if verdict.remark == :first_burnt { :both_burnt } else { :second_burnt }
  }

  if verdict.remark is not :good | :superb { return verdict.remark }
  if burning == :dark { return :second_dark }
  if doneness(served, :second) < thresholds.second_pale_doneness { return :second_pale }
  praise(verdict.score)
}

fn praise(points: Percent) -> Remark {
  if points < thresholds.superb_score { :good } else { :superb }
}

type Burning = slight | dark | charcoal

fn burning_on(batter: Batter, side: Side) -> Burning {
  claim if is_burnt_over(25, batter, side) { result == :charcoal }
  claim if is_burnt_over(10, batter, side) { result != :slight }

  browning = doneness(batter, side)
  if browning > thresholds.charcoal_doneness
      or has_burnt(thresholds.charcoal_percent, batter, side) {
    return :charcoal
  }

  if browning > thresholds.dark_doneness or has_burnt(thresholds.forgiven_percent, batter, side) {
    :dark
  } else {
    :slight
  }
}

fn percent(fraction: F32) -> Percent { (fraction * 100).round().to_int_clamped(0, 100) }

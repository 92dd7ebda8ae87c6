// The marks out of 100 that a crepe gets for what was measured of it.
import shading { smoothstep }
import ./batter { specks_per_ml }
import ./cell { Percent, Side, Specks }
import ./judge { Verdict }
import ./measures { Color, Shape, Spoilage }
import ./thresholds { forgiven_percent, serving_doneness }

pub fn roundness(shape: Shape) -> Percent {
  percent(1.06 - 7 * F32(shape.strays) / F32(shape.area))
}

// Even the best crepe has a spiral and a thin edge, so some variation is free.
pub fn evenness(shape: Shape) -> Percent {
  percent(1.76 - 2.9 * shape.depth_variation - 1.8 * shape.color_variation)
}

pub fn side_mark(color: Color) -> Percent {
  min(mark_for(color.doneness, color.side), fitness(color.spoilage))
}

// The first side should be golden, but the second only has to be freckled.
fn mark_for(doneness: F32, side: Side) -> Percent {
  if side == :second and doneness <= 1 { return percent(0.5 + 0.5 * doneness / serving_doneness) }
  percent(1.1 - (doneness - 1).abs())
}

// The highest mark for a side that has this much raw or burnt, however golden the rest is.
fn fitness(spoilage: Spoilage) -> Percent {
  claim if spoilage.is_a_quarter_spoiled() { result <= 85 }
  claim result <= 110 - spoilage.percent_black()

  if spoilage.all == 0 { return 0 }  // It all went over the edge, or onto the rake.
  min(cap_for(spoilage.raw_or_burnt, spoilage.all), cap_for(spoilage.burnt_area, spoilage.area))
}

// Each percent that's spoiled costs a mark, beyond those that are forgiven.
fn cap_for(part: Int, whole: Int) -> Percent {
  claim if 0 <= 10 * part <= whole { result == 100 }

  if whole == 0 { return 100 }
  min(100 + forgiven_percent - (100 * part + whole / 2) / whole, 100)
}

// Marks for shape count for little if it's small, torn, raw or burnt.
pub fn score(marks: Verdict, scraps: Specks) -> Percent {
  claim if scraps >= 5 * specks_per_ml { result <= 90 }
  claim if marks.first_side <= 85 or marks.second_side <= 85 { result <= 90 }
  claim if marks.width_cm < 25 { result <= 70 }

  with_color(
    form(marks.roundness, marks.evenness, marks.width_cm, scraps),
    min(marks.first_side, marks.second_side),
  )
}

// The part of full marks that a crepe would get if both sides were perfect.
pub fn form(round: Percent, even: Percent, width_cm: Int, scraps: Specks) -> F32 {
  claim -1e11 <= result <= 1.001
  claim if scraps >= 5 * specks_per_ml { result <= 0.901 }
  claim if width_cm < 25 { result <= 0.7047 }

  shape = F32(round + even) / 200
  spread = smoothstep(8, 33, F32(width_cm))
  wholeness = 1 - F32(scraps) / F32(50 * specks_per_ml)
  shape * spread * wholeness
}

fn with_color(part: F32, color: Percent) -> Percent {
  claim if -1e11 <= part <= 0.901 or (-1e11 <= part <= 1.001 and color <= 85) { result <= 90 }
  claim if -1e11 <= part <= 0.7047 { result <= 70 }

  percent(part * (0.3 + F32(color) * 0.007))
}

pub proof fn worse_color_never_scores_more(part: F32, worse: Percent, better: Percent) {
  require -1e11 <= part <= 1.001, worse <= better
  claim with_color(part, worse) <= with_color(part, better)
}

fn percent(fraction: F32) -> Percent { (fraction * 100).round().to_int_clamped(0, 100) }

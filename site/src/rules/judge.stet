// The judging of a crepe, as it was lifted for the flip and as it's served. measures.stet measures
// it, and marks.stet and remarks.stet go by those measures alone.
import ./batter { Batter, specks_per_ml }
import ./cell { Percent }
import ./laws { is_a_quarter_raw_or_burnt, is_burnt_over, percent_black }
import ./marks { score }
import ./measures { Color, Lifted }
import ./remarks { Remark }

pub data Verdict {
  roundness: Percent = 0,
  evenness: Percent = 0,
  first_side: Percent = 0,
  second_side: Percent = 0,
  score: Percent = 0,
  width_cm: Int = 0,
  remark: Remark = :pancake,
}

// `lifted` is the crepe as it was just before the flip and its splash.
pub fn judge(lifted: Batter, served: Batter) -> Verdict {
  // The second side can only take marks away, and takes none unless it's the worse side.
  claim if at_best(lifted) returns best {
    (result.roundness, result.evenness, result.first_side, result.width_cm)
        == (best.roundness, best.evenness, best.first_side, best.width_cm)
      and result.score <= best.score
      and (result.second_side < result.first_side or result.score == best.score)
  }

  // However round and even it is, a crepe that's small, torn, raw or burnt loses marks.
  claim if result.width_cm < 25 { result.score <= 70 }
  claim if lifted.scraps_on_rake >= 5 * specks_per_ml { result.score <= 90 }
  claim if is_a_quarter_raw_or_burnt(lifted, :first) { result.score <= 90 }
  claim if is_a_quarter_raw_or_burnt(served, :second) { result.score <= 90 }

  // However golden the rest is, charcoal doesn't go unmarked or unmentioned.
  claim result.first_side <= 110 - percent_black(lifted, :first)
  claim result.second_side <= 110 - percent_black(served, :second)
  claim if result.width_cm > 0 and is_burnt_over(25, lifted, :first) {
    result.remark is :first_burnt | :both_burnt
  }

  claim if is_burnt_over(25, served, :second) { result.remark is :second_burnt | :both_burnt }
  claim if is_burnt_over(10, lifted, :first) or is_burnt_over(10, served, :second) {
    result.remark is not :good | :superb
  }

  // Only charcoal is worse than a bad tear. A nick is never praised, and never hides a heap.
  claim if lifted.scraps_on_rake >= 5 * specks_per_ml {
    result.remark is :torn | :first_burnt | :second_burnt | :both_burnt
  }

  claim if lifted.scraps_on_rake > 2 * specks_per_ml { result.remark is not :good | :superb }
  claim if result.remark == :torn and lifted.scraps_on_rake < 5 * specks_per_ml {
    lifted.scraps_on_rake > 2 * specks_per_ml and result.evenness >= 50
  }

  second_side = Color.of(served, :second)
  var verdict = at_best(lifted)
  verdict.second_side = marks.side_mark(second_side)
  verdict.score = score(verdict, lifted.scraps_on_rake)
  proof marks.worse_color_never_scores_more(
    marks.form(verdict.roundness, verdict.evenness, verdict.width_cm, lifted.scraps_on_rake),
    min(verdict.first_side, verdict.second_side),
    verdict.first_side,
  )

  verdict.remark = remarks.at_serving(verdict, second_side)
  verdict
}

// The verdict that a lifted crepe would get if its second side came out perfectly.
pub fn at_best(lifted: Batter) -> Verdict {
  claim result.second_side >= result.first_side
    and result.score == score(result, lifted.scraps_on_rake)
  claim if is_a_quarter_raw_or_burnt(lifted, :first) { result.first_side <= 85 }
  claim result.first_side <= 110 - percent_black(lifted, :first)
  claim if result.width_cm > 0 and is_burnt_over(25, lifted, :first) {
    result.remark == :first_burnt
  }

  claim if is_burnt_over(10, lifted, :first) { result.remark is not :good | :superb }
  claim result.remark is not :second_pale | :second_dark | :second_burnt | :both_burnt

  crepe = Lifted.of(lifted)
  var verdict = match crepe.shape {
    none => Verdict {}
    some(shape) => Verdict {
      roundness: marks.roundness(shape),
      evenness: marks.evenness(shape),
      first_side: marks.side_mark(crepe.first_side),
      second_side: 100,
      width_cm: shape.width_cm,
    }
  }

  verdict.score = score(verdict, crepe.torn)
  verdict.remark = remarks.at_flip(verdict, crepe)
  verdict
}

// The verdicts on whole crepes, which are made by hand. judge.tests lays its own out by formulas.
import ./burner { Flame }
import ./helpers { Player }
import ./judge { Remark, Verdict }
import ./kitchen { Hand }
import ./shift { Shift }

// Roundness, evenness, each side, the score, the width and the remark.
fn all_of(verdict: Verdict) -> (Int, Int, Int, Int, Int, Int, Remark) {
  Verdict { roundness, evenness, first_side, second_side, score, width_cm, remark } = verdict
  (roundness, evenness, first_side, second_side, score, width_cm, remark)
}

test "a good spiral that's flipped and served when told to is superb on every flame" {
  set_time_limit(3m)
  verdicts = Flame.all.map(flame => {
    var player = Player(flame: flame)
    player.rake(4, 5, 0.75)
    if flame != :high { expect player.heard == [:sweep] }
    verdict = player.finish()
    expect player.heard == [:sweep, :setting, :wait, :flip, :freckle, :serve]
    all_of(verdict)
  })

  expect verdicts == [
    (94, 98, 99, 100, 95, 35, :superb),
    (94, 95, 99, 100, 94, 35, :superb),
    (93, 90, 99, 100, 91, 35, :superb),
  ]
}

test "each cook's crepe gets just these marks" {
  set_time_limit(3m)
  var shift = Shift()
  while shift.kitchen.pile.size < 4 { shift.step(Hand {}) }
  expect shift.kitchen.pile.map(crepe => all_of(crepe.verdict)) == [
    (96, 94, 100, 100, 95, 35, :superb),
    (89, 77, 96, 100, 80, 34, :lumpy),
    (62, 76, 100, 68, 53, 32, :lopsided),
    (53, 88, 56, 57, 42, 34, :torn),
  ]
}

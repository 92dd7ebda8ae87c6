// The verdicts on whole crepes, which are made by hand. judge.tests lays its own out by formulas.
import ./batter { Batter }
import ./burner { Flame }
import ./cell { Side, film }
import ./helpers { Player }
import ./judge { Verdict }
import ./remarks { Remark }

// Roundness, evenness, each side, the score, the width and the remark.
fn all_of(verdict: Verdict) -> (Int, Int, Int, Int, Int, Int, Remark) {
  Verdict { roundness, evenness, first_side, second_side, score, width_cm, remark } = verdict
  (roundness, evenness, first_side, second_side, score, width_cm, remark)
}

test "a good spiral that's flipped and served when told to is superb on every flame" {
  set_time_limit(3m)
  verdicts = Flame.all.map(flame => {
    var player = Player(flame: flame)
    player.rake(4, 5s, 0.75)
    if flame != :high { expect player.heard == [:sweep] }
    verdict = player.finish()
    expect player.heard == [:sweep, :setting, :wait, :flip, :freckle, :serve]
    all_of(verdict)
  })

  expect verdicts == [
    (94, 98, 99, 100, 95, 35, :superb),
    (94, 95, 99, 100, 94, 35, :superb),
    (93, 90, 99, 100, 91, 35, :superb),
  ]
}

test "a spiral that goes counterclockwise is superb too" {
  set_time_limit(2m)
  var player = Player()
  player.rake(-4, 5s, 0.75)
  verdict = player.finish()
  expect verdict.width_cm == 35 and 91 <= verdict.score <= 95 and verdict.remark == :superb
}

test "a puddle that isn't raked splashes, though it's flipped when told to, and is a pancake" {
  set_time_limit(3m)
  var player = Player(flame: :high)
  player.wait_for(:flip)
  expect 25 <= player.shift.kitchen.seconds_in_stage() <= 29
  verdict = player.finish()
  expect 330 <= player.figures().over_edge <= 370
  expect verdict.width_cm == 18 and 23 <= verdict.score <= 27 and verdict.remark == :pancake
}

test "half a minute on each side over a high flame makes charcoal of both" {
  set_time_limit(3m)
  var player = Player(flame: :high)
  player.rake(4, 5s, 0.75)
  player.rest(30s)
  player.flip_and_land()
  player.rest(30s)
  verdict = player.serve()
  expect (verdict.first_side, verdict.second_side, verdict.remark) == (0, 0, :both_burnt)
  expect 25 <= verdict.score <= 29
}

test "each cook's crepe gets just these marks" {
  set_time_limit(3m)
  var player = Player.watching()
  expect player.watch(4).map(crepe => all_of(crepe.verdict)) == [
    (96, 94, 100, 100, 95, 35, :superb),
    (89, 77, 96, 100, 80, 34, :lumpy),
    (62, 76, 100, 68, 53, 32, :lopsided),
    (53, 88, 56, 57, 42, 34, :torn),
  ]
}

test "on a low flame and on a high one, the cooks get just these scores" {
  set_time_limit(6m)
  for (flame, scores) in [(Flame.low, [97, 85, 54, 46]), (Flame.high, [93, 73, 50, 23])] {
    var player = Player.watching(flame: flame)
    expect player.watch(4).map(crepe => crepe.verdict.score) == scores
  }
}

// The part of the crepe that's black, as it would be seen.
fn percent_black(batter: Batter, side: Side) -> Int {
  seen = batter.cells.filter(cell => cell.depth() >= film / 8)
  (100 * seen.count(cell => cell.is_burnt_on(side)) + seen.size / 2) / seen.size
}

test "a first side that's two fifths black is said to burn, and is charcoal" {
  set_time_limit(2m)
  var player = Player()
  player.rake(1, 5s, 0.4)
  player.rest(27s)
  expect player.heard == [:sweep, :setting, :wait]
  player.rest(2s)
  expect player.heard == [:sweep, :setting, :wait, :burning]
  player.rest(11s)
  player.flip_and_land()
  player.wait_for(:serve)
  verdict = player.serve()
  expect percent_black(player.shift.kitchen.lifted, :first) == 42
  expect (verdict.first_side, verdict.remark) == (68, :first_burnt)
}

test "a second side that's two fifths black is said to burn, and is charcoal" {
  set_time_limit(2m)
  var player = Player(flame: :high, pours_at: 0.7)
  player.rest(3s)
  player.rake(2, 3s, 0.9)
  player.rest(15s)
  player.flip_and_land()
  player.rest(25s)
  expect percent_black(player.shift.kitchen.batter, :second) == 43
  expect player.advice() == :burning
  verdict = player.serve()
  expect (verdict.second_side, verdict.remark) == (67, :second_burnt)
}

test "a crepe whose first side is just over a tenth black isn't praised" {
  set_time_limit(2m)
  var player = Player(flame: :high)
  player.rake(2, 2s, 0.75)
  player.wait_for(:flip)
  player.rest(4s)
  verdict = player.finish()
  expect percent_black(player.shift.kitchen.lifted, :first) == 12
  expect verdict.remark == :first_dark
}

test "a ring whose middle was torn out is called torn, though it measures as a pancake" {
  set_time_limit(2m)
  var player = Player()
  for (turns, time, reach) in [(7, 6s, 0.5), (5, 2s, 1.0), (5, 2s, 0.7)] {
    player.rake(F32(turns), time, F32(reach))
    player.rest(300ms)
  }

  verdict = player.finish()
  expect player.torn_ml().is_near(29, 2)
  expect all_of(verdict) == (0, 14, 96, 100, 2, 24, :torn)
}

test "a heap with a nick in it is called thick and thin" {
  set_time_limit(2m)
  var player = Player()
  player.rake(4, 5s, 0.3)
  player.rest(30s)
  player.flip_and_land()
  player.wait_for(:serve)
  verdict = player.serve()
  expect 2 < player.torn_ml() < 3
  expect all_of(verdict) == (67, 0, 85, 97, 22, 25, :lumpy)
}

// A crepe's way from the flip to the verdict, with the player's hand.
import shading { direction }
import ./batter { Tally }
import ./burner { Flame }
import ./helpers { Player }
import ./judge { Verdict }
import ./kitchen { Hand }
import ./remarks { Remark }

// A good spiral, flipped when the advice was to, and just landed.
fn landed(flame: Flame = :medium) -> Player {
  var player = Player(flame: flame)
  player.rake(4, 5s, 0.75)
  player.wait_for(:flip)
  player.flip_and_land()
  player
}

test "a crepe that's flipped and served when told to keeps its batter and all its marks" {
  set_time_limit(2m)
  var player = landed()
  readout = player.readout()
  expect readout.advice == :freckle and readout.verdict is none and readout.progress == 0
  player.wait_for(:serve)
  expect 5 <= player.shift.kitchen.seconds_in_stage() <= 10
  expect player.readout().progress >= 1
  expect player.figures() == Tally { in_ladle: 0, on_griddle: 1180, on_rake: 20, over_edge: 0 }
  verdict = player.serve()
  expect verdict == judge.at_best(player.shift.kitchen.lifted)
  expect (verdict.second_side, verdict.score, verdict.remark) == (100, 94, :superb)
}

test "the second side is ready sooner on a higher flame" {
  set_time_limit(3m)
  seconds = Flame.all.map(flame => {
    var player = landed(flame: flame)
    player.wait_for(:serve)
    player.shift.kitchen.seconds_in_stage()
  })

  expect seconds[0] > seconds[1] > seconds[2]
}

test "a crepe that's served as it lands is pale, and one that's left for a minute is charcoal" {
  set_time_limit(3m)
  var left = landed()
  var hasty = copy left
  pale = hasty.serve()
  expect (pale.second_side, pale.score, pale.remark) == (50, 61, :second_pale)

  left.rest(1m)
  expect left.advice() == :burning
  burnt = left.serve()
  expect burnt == Verdict { ..pale, second_side: 0, score: 28, remark: :second_burnt }
  expect left.shift.kitchen.pile[0].cells.map(cell => cell.first_browning)
    == hasty.shift.kitchen.pile[0].cells.map(cell => cell.first_browning)
}

test "a crepe that's flipped at once splashes, and is judged as it was lifted" {
  set_time_limit(2m)
  var player = Player()
  player.rake(4, 5s, 0.75)
  player.flip_and_land()
  expect player.figures() == Tally { in_ladle: 0, on_griddle: 694, on_rake: 20, over_edge: 486 }
  player.wait_for(:serve)
  verdict = player.serve()
  expect (verdict.width_cm, verdict.first_side, verdict.score, verdict.remark)
    == (35, 14, 39, :runny)
}

test "a hand that's dragged over a flipped crepe changes nothing, even where it's half set" {
  set_time_limit(2m)
  var dragged = Player()
  dragged.rake(4, 5s, 0.75)
  dragged.rest(4s)
  dragged.flip()
  expect dragged.shift.kitchen.batter.cells.count(cell => cell.is_half_set()) > 1000
  var left_alone = copy dragged
  for step in 0..240 {
    dragged.step(Hand { at: direction(F32(step) / 9) * 0.5, is_pressed: step % 30 > 0 })
    left_alone.lift()
  }

  expect dragged.shift.kitchen.stage == :freckling
    and dragged.shift.kitchen.batter == left_alone.shift.kitchen.batter
}

// Each row waits that much longer than the one above it.
test "a spiral that's flipped later and later, and served when told to, gets just these verdicts" {
  set_time_limit(5m)
  var player = Player()
  player.rake(4, 5s, 0.75)
  for (time, roundness, evenness, first_side, score, remark) in [
    (0s, 94, 100, 14, 39, Remark.runny),
    (6s, 94, 100, 29, 49, Remark.first_pale),
    (9s, 94, 95, 93, 90, Remark.superb),
    (10s, 94, 93, 54, 63, Remark.first_dark),
    (20s, 94, 91, 0, 28, Remark.first_burnt),
  ] {
    player.rest(time)
    var flipped = copy player
    flipped.flip_and_land()
    flipped.wait_for(:serve)
    verdict = flipped.serve()
    expect verdict
      == Verdict { ..verdict, roundness, evenness, first_side, score, width_cm: 35, remark }
  }
}

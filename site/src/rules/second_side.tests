// A crepe's way from the flip to the verdict, with the player's hand.
import math { tau }
import shading { direction, vec2 }
import ./batter { Tally }
import ./burner { Flame }
import ./judge { Remark, Verdict }
import ./kitchen { Hand, flight_steps }
import ./readout { Advice, Readout }
import ./shift { Shift }

// Pours in the middle, and rakes four turns in five seconds, to three quarters of the way out.
fn spiral(flame: Flame = :medium) -> Shift {
  var shift = Shift()
  shift.set_flame(flame)
  while shift.kitchen.stage == :pouring { shift.step(Hand { at: vec2(0, 0), is_pressed: true }) }
  for step in 0..=300 {
    progress = F32(step) / 300
    shift.step(Hand {
      at: direction(progress * 4 * tau) * (0.1 + progress * 0.65),
      is_pressed: true,
    })
  }

  shift
}

fn rest(edit shift: Shift, steps: Int) {
  for _ in 0..steps { shift.step(Hand {}) }
}

// Returns how many seconds it took.
fn wait_for(edit shift: Shift, advice: Advice) -> F32 {
  while Readout.of(shift).advice != advice { rest(edit shift, 12) }
  shift.kitchen.seconds_in_stage()
}

fn flip_and_land(edit shift: Shift) {
  expect shift.obey(:flip_or_serve) is none
  rest(edit shift, flight_steps)
}

fn serve(edit shift: Shift) -> Verdict {
  shift.obey(:flip_or_serve) else panic("the crepe had landed")
}

// The spiral, flipped when the advice was to, and just landed.
fn landed(flame: Flame = :medium) -> Shift {
  var shift = spiral(flame: flame)
  _ = wait_for(edit shift, :flip)
  flip_and_land(edit shift)
  shift
}

test "a crepe that's flipped and served when told to keeps its batter and all its marks" {
  set_time_limit(2m)
  var shift = landed()
  readout = Readout.of(shift)
  expect readout.advice == :freckle and readout.verdict is none and readout.progress == 0
  expect 5 <= wait_for(edit shift, :serve) <= 10
  expect Readout.of(shift).progress >= 1
  expect Readout.of(shift).tenths
    == Tally { in_ladle: 0, on_griddle: 1180, on_rake: 20, over_edge: 0 }
  verdict = serve(edit shift)
  expect verdict == judge.at_best(shift.kitchen.lifted)
  expect (verdict.second_side, verdict.score, verdict.remark) == (100, 94, :superb)
}

test "the second side is ready sooner on a higher flame" {
  set_time_limit(3m)
  seconds = Flame.all.map(flame => {
    var shift = landed(flame: flame)
    wait_for(edit shift, :serve)
  })

  expect seconds[0] > seconds[1] > seconds[2]
}

test "a crepe that's served as it lands is pale, and one that's left for a minute is charcoal" {
  set_time_limit(3m)
  var left = landed()
  var hasty = copy left
  pale = serve(edit hasty)
  expect (pale.second_side, pale.score, pale.remark) == (50, 61, :second_pale)

  rest(edit left, 3600)
  expect Readout.of(left).advice == :burning
  burnt = serve(edit left)
  expect burnt == Verdict { ..pale, second_side: 0, score: 28, remark: :second_burnt }
  expect left.kitchen.pile[0].cells.map(cell => cell.browning)
    == hasty.kitchen.pile[0].cells.map(cell => cell.browning)
}

test "a crepe that's flipped at once splashes, and is judged as it was lifted" {
  set_time_limit(2m)
  var shift = spiral()
  flip_and_land(edit shift)
  expect Readout.of(shift).tenths
    == Tally { in_ladle: 0, on_griddle: 694, on_rake: 20, over_edge: 486 }
  _ = wait_for(edit shift, :serve)
  verdict = serve(edit shift)
  expect (verdict.width_cm, verdict.first_side, verdict.score, verdict.remark)
    == (35, 14, 39, :runny)
}

test "a hand that's dragged over a flipped crepe changes nothing, even where it's half set" {
  set_time_limit(2m)
  var dragged = spiral()
  rest(edit dragged, 240)
  _ = dragged.obey(:flip_or_serve)
  expect dragged.kitchen.batter.cells.count(cell => cell.is_half_set()) > 1000
  var left_alone = copy dragged
  for step in 0..240 {
    dragged.step(Hand { at: direction(F32(step) / 9) * 0.5, is_pressed: step % 30 > 0 })
    left_alone.step(Hand {})
  }

  expect dragged.kitchen.stage == :freckling and dragged.kitchen.batter == left_alone.kitchen.batter
}

// These verdicts were taken from the game as it was when the flip ended a crepe.
test "with a good second side, a hand gets the verdict that it got with only one side" {
  set_time_limit(5m)
  var shift = spiral()
  for (steps, roundness, evenness, first_side, score, remark) in [
    (0, 94, 100, 14, 39, Remark.runny),
    (360, 94, 100, 29, 49, Remark.first_pale),
    (540, 94, 95, 93, 90, Remark.superb),
    (600, 94, 93, 54, 63, Remark.first_dark),
    (1200, 94, 91, 0, 28, Remark.first_burnt),
  ] {
    rest(edit shift, steps)
    var flipped = copy shift
    flip_and_land(edit flipped)
    _ = wait_for(edit flipped, :serve)
    verdict = serve(edit flipped)
    expect verdict
      == Verdict { ..verdict, roundness, evenness, first_side, score, width_cm: 35, remark }
  }
}

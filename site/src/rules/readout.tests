import math { tau }
import shading { direction, vec2 }
import ./kitchen { Hand, flight_steps }

fn flip_and_land(edit shift: Shift) {
  _ = shift.obey(:flip_or_serve)
  for _ in 0..flight_steps { shift.step(Hand {}) }
}

test "the advice follows a crepe from the ladle to the plate" {
  var shift = Shift(), heard = List<Advice>()
  while heard.last() != :admire {
    for _ in 0..5 { shift.step(Hand {}) }
    advice = Readout.of(shift).advice
    if heard.last() != advice { heard.push(advice) }
  }

  expect heard == [:pour, :sweep, :setting, :wait, :flip, :freckle, :serve, :admire]
}

test "the griddle sizzles only while there's wet batter on it" {
  var shift = Shift()
  expect Readout.of(shift).steaming == 0
  for _ in 0..80 { shift.step(Hand { at: vec2(0, 0), is_pressed: true }) }
  expect 0.05 < Readout.of(shift).steaming < 0.3
  _ = shift.obey(:flip_or_serve)
  expect Readout.of(shift).steaming == 0
  for _ in 0..flight_steps { shift.step(Hand {}) }
  expect 0.05 < Readout.of(shift).steaming < 0.3
  _ = shift.obey(:flip_or_serve)
  expect Readout.of(shift).steaming == 0
}

test "a crepe that's left alone is said to be ready, and then burning, and is judged only once served" {
  var shift = Shift(), heard = List<Advice>()
  shift.set_flame(:high)
  for _ in 0..75 { shift.step(Hand { at: vec2(0, 0), is_pressed: true }) }
  for _ in 0..60 {
    for _ in 0..60 { shift.step(Hand {}) }
    readout = Readout.of(shift)
    expect readout.verdict is none
    if heard.last() != readout.advice { heard.push(readout.advice) }
  }

  expect heard[heard.size - 2..] == [:flip, :burning]
  flip_and_land(edit shift)
  expect Readout.of(shift).verdict is none
  verdict = shift.obey(:flip_or_serve)
  expect verdict is not none and Readout.of(shift).verdict == verdict
}

test "a player who flips when they're told to isn't then told to wait" {
  var shift = Shift()
  shift.set_flame(:high)
  for _ in 0..75 { shift.step(Hand { at: vec2(0, 0), is_pressed: true }) }

  // One slow turn leaves a thick ridge, which is still wet when the rest is golden.
  for step in 0..380 {
    progress = F32(step) / 380
    shift.step(Hand {
      at: direction(progress * 1.2 * tau) * (0.1 + progress * 0.4),
      is_pressed: true,
    })
  }

  while Readout.of(shift).advice != :flip {
    for _ in 0..15 { shift.step(Hand {}) }
  }

  expect shift.kitchen.batter.cells.sum(cell => cell.raw) > 30 * specks_per_ml
  flip_and_land(edit shift)
  expect shift.obey(:flip_or_serve)?.remark == :soggy
}

// Knocking the batter off the rake, with the player's hand.
import math { tau }
import shading { direction, vec2 }
import ./cell { Cell }
import ./kitchen { Hand }
import ./shift { Shift }

// The whole ladle, poured in the middle on a low flame.
fn poured() -> Shift {
  var shift = Shift()
  shift.set_flame(:low)
  while shift.kitchen.stage == :pouring { shift.step(Hand { at: vec2(0, 0), is_pressed: true }) }
  shift
}

// Spirals out at one turn a second, and leaves the rake down.
fn spiral(edit shift: Shift, turns: Int, reach: F32) {
  for step in 0..=turns * 60 {
    radius = 0.1 + (reach - 0.1) * F32(step) / F32(turns * 60)
    shift.step(Hand { at: direction(F32(step) / 60 * tau) * radius, is_pressed: true })
  }
}

fn rest(edit shift: Shift, steps: Int) {
  for _ in 0..steps { shift.step(Hand {}) }
}

fn fingerprint(cells: [Cell]) -> Int {
  var hash = 0
  for cell in cells {
    for part in [cell.raw, cell.cooked, cell.received, cell.browning, cell.second_browning] {
      hash = (hash * 31 + part) % 1_000_000_007
    }
  }

  hash
}

// These were taken from the game as it was before the rake could be knocked.
test "without a knock, the player's crepe and each cook's come out as they did, to the speck" {
  set_time_limit(10m)
  var shift = poured()
  spiral(edit shift, 4, 0.75)
  for steps in [1500, 600] {
    rest(edit shift, steps)
    _ = shift.obey(:flip_or_serve)
  }

  shift.set_flame(:medium)
  _ = shift.obey(:watch)
  while shift.kitchen.pile.size < 5 { shift.step(Hand {}) }
  expect shift.kitchen.pile.map(crepe => (fingerprint(crepe.cells), crepe.verdict.score))
    == [(805101697, 86), (185554613, 97), (580261341, 85), (546206326, 22), (484111273, 47)]
}

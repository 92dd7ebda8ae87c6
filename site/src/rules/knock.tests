// Knocking the batter off the rake, with the player's hand.
import math { tau }
import shading { direction, vec2 }
import ./batter { Tally, specks_per_ml }
import ./cell { Cell }
import ./grid { Spot }
import ./judge { Verdict }
import ./kitchen { Hand, Stage, flight_steps }
import ./readout { Advice, Readout }
import ./shift { Shift }

// The whole ladle, poured in the middle on a low flame.
fn poured() -> Shift {
  var shift = Shift()
  shift.set_flame(:low)
  while shift.kitchen.stage == :pouring { shift.step(Hand { at: vec2(0, 0), is_pressed: true }) }
  shift
}

// Spirals out at one turn a second, and leaves the rake down.
fn spiral(edit shift: Shift, turns: Int, reach: F32) {
  for step in 0..=turns * 60 {
    radius = 0.1 + (reach - 0.1) * F32(step) / F32(turns * 60)
    shift.step(Hand { at: direction(F32(step) / 60 * tau) * radius, is_pressed: true })
  }
}

fn rest(edit shift: Shift, steps: Int) {
  for _ in 0..steps { shift.step(Hand {}) }
}

fn tap(edit shift: Shift, at: Vec2) {
  shift.step(Hand { at, is_pressed: true })
  shift.step(Hand { at })
}

fn figures(shift: Shift) -> Tally { Readout.of(shift).tenths }

const all_on_griddle = Tally { in_ladle: 0, on_griddle: 1200, on_rake: 0, over_edge: 0 }

// Knocks, and returns the cells that got some batter.
fn dab(edit shift: Shift) -> List<Spot> {
  before = copy shift.kitchen.batter
  expect shift.obey(:knock) is none
  grid.iron_spots.filter(spot => shift.kitchen.batter.cells[spot].raw > before.cells[spot].raw)
}

// Whether these are just the cells of a disc that's 4.4 cm across, as the ladle's stream is.
fn is_dab_at(spots: [Spot], center: Vec2) -> Bool {
  List.filled_by(grid.cell_count, spot => spot).all(spot => {
    distance = (grid.place_of(spot) - center).length()
    if distance < 0.1099 { spots.has(spot) } else { distance < 0.1101 or not spots.has(spot) }
  })
}

fn is_left_alone_by_knock(shift: Shift) -> Bool {
  var knocked = copy shift
  knocked.obey(:knock) is none and knocked.kitchen.batter == shift.kitchen.batter
}

// Flips and serves when the advice is to.
fn finish(edit shift: Shift) -> Verdict {
  for advice in [Advice.flip, :serve] {
    while Readout.of(shift).advice != advice { rest(edit shift, 12) }
    if shift.obey(:flip_or_serve) is some(verdict) { return verdict }
  }

  panic("the crepe had landed")
}

test "a knock empties the rake where the spiral ended, and hardly changes the score" {
  set_time_limit(5m)
  var shift = poured()
  spiral(edit shift, 4, 0.75)
  ended_at = copy shift.kitchen.rake.bar.center
  rest(edit shift, 12)
  var unknocked = copy shift
  expect figures(shift) == Tally { in_ladle: 0, on_griddle: 1180, on_rake: 20, over_edge: 0 }
  expect is_dab_at(dab(edit shift), ended_at) and figures(shift) == all_on_griddle
  expect is_left_alone_by_knock(shift)

  verdict = finish(edit shift)
  expect verdict.width_cm == 35 and (verdict.score - finish(edit unknocked).score).abs() <= 3
}

// A small crepe, and a wet rake that has been lifted.
fn one_turn() -> Shift {
  var shift = poured()
  spiral(edit shift, 1, 0.25)
  rest(edit shift, 1)
  shift
}

test "a dab lands evenly where the rake was tapped, and not where it hovers, and then sets" {
  set_time_limit(2m)
  var shift = one_turn()
  tap(edit shift, vec2(0.75, 0))
  shift.step(Hand { at: vec2(-0.3, 0.6) })
  wet = copy shift.kitchen.batter.wet_on_rake
  spots = dab(edit shift)
  expect is_dab_at(spots, vec2(0.75, 0)) and figures(shift) == all_on_griddle
  expect wet > specks_per_ml
  for spot in spots {
    expect shift.kitchen.batter.cells[spot].raw - wet / spots.size is 0 | 1
  }

  rest(edit shift, 1200)
  expect spots.all(spot => shift.kitchen.batter.cells[spot].raw == 0)
  expect spots.all(spot => shift.kitchen.batter.cells[spot].cooked > 0)
}

test "near the rim, a dab moves in just far enough, even if the tap was beside the griddle" {
  set_time_limit(2m)
  start = one_turn()
  for k in 0..16 {
    for (tapped, lands) in [(0.88, 0.88), (0.9, 0.89), (1.0, 0.89), (3.0, 0.89)] {
      var shift = copy start
      outward = direction(F32(k) * tau / 16)
      tap(edit shift, outward * F32(tapped))
      expect is_dab_at(dab(edit shift), outward * F32(lands)) and figures(shift) == all_on_griddle
    }
  }
}

test "a stroke goes on through a knock, and wets the rake for another" {
  var shift = poured()
  for _ in 0..2 {
    spiral(edit shift, 1, 0.25)
    expect shift.kitchen.rake.is_down and figures(shift).on_rake > 10
    expect is_dab_at(dab(edit shift), shift.kitchen.rake.bar.center)
    expect figures(shift) == all_on_griddle
  }
}

test "a knock does nothing while pouring, or from the flip on" {
  var pouring = Shift()
  for _ in 0..40 { pouring.step(Hand { at: vec2(0, 0), is_pressed: true }) }
  expect is_left_alone_by_knock(pouring)

  var shift = one_turn()
  expect not is_left_alone_by_knock(shift)
  _ = shift.obey(:flip_or_serve)
  expect shift.kitchen.stage == :flying and is_left_alone_by_knock(shift)
  rest(edit shift, flight_steps)
  expect shift.kitchen.stage == :freckling and is_left_alone_by_knock(shift)
  _ = shift.obey(:flip_or_serve)
  expect shift.kitchen.stage == :served and is_left_alone_by_knock(shift)
}

test "the player can't knock for a cook" {
  var shift = Shift()
  rest(edit shift, 300)
  expect shift.kitchen.stage == :raking and shift.kitchen.batter.wet_on_rake > specks_per_ml
  expect is_left_alone_by_knock(shift)
}

test "a knock leaves torn scraps on the rake, and the figures move by just its wet batter" {
  set_time_limit(2m)
  var shift = poured()
  shift.set_flame(:high)
  spiral(edit shift, 4, 0.75)
  rest(edit shift, 240)
  for x in [-0.7, 0.7] {
    for _ in 0..30 { shift.step(Hand { at: vec2(F32(x), 0), is_pressed: true }) }
  }

  (before, scraps) = (figures(shift), copy shift.kitchen.batter.scraps_on_rake)
  expect scraps > specks_per_ml and not dab(edit shift).is_empty()
  expect shift.kitchen.batter.scraps_on_rake == scraps
  expect figures(shift)
    == Tally { ..before, on_griddle: before.on_griddle + 20, on_rake: before.on_rake - 20 }
  expect not shift.can_knock() and is_left_alone_by_knock(shift)
}

fn fingerprint(cells: [Cell]) -> Int {
  var hash = 0
  for cell in cells {
    for part in [cell.raw, cell.cooked, cell.received, cell.browning, cell.second_browning] {
      hash = (hash * 31 + part) % 1_000_000_007
    }
  }

  hash
}

// These were taken from the game as it was before the rake could be knocked.
test "without a knock, the player's crepe and each cook's come out as they did, to the speck" {
  set_time_limit(10m)
  var shift = poured()
  spiral(edit shift, 4, 0.75)
  for steps in [1500, 600] {
    rest(edit shift, steps)
    _ = shift.obey(:flip_or_serve)
  }

  shift.set_flame(:medium)
  _ = shift.obey(:watch)
  while shift.kitchen.pile.size < 5 { shift.step(Hand {}) }
  expect shift.kitchen.pile.map(crepe => (fingerprint(crepe.cells), crepe.verdict.score))
    == [(805101697, 86), (185554613, 97), (580261341, 85), (546206326, 22), (484111273, 47)]
}

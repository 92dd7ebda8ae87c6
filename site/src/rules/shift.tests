import shading { vec2 }
import ./burner { Flame }
import ./grid
import ./readout { Readout }
import ./judge { Verdict }

const press = Hand { at: vec2(0, 0), is_pressed: true }

fn watch(crepes: Int) -> List<Verdict> {
  var shift = Shift()
  while shift.kitchen.pile.size < crepes { shift.step(Hand {}) }
  shift.kitchen.pile.map(crepe => crepe.verdict)
}

test "left alone, the cooks take turns, and their faults show in their crepes" {
  set_time_limit(3m)
  [soizic, yann, lou, gaspard] = watch(4) else panic("there are four crepes")
  expect soizic.remark == :superb
  expect yann.evenness < soizic.evenness - 10
  expect lou.roundness < 70
  expect gaspard.remark == :torn
}

test "a press takes the griddle from a cook, and starts to pour" {
  var shift = Shift()
  for _ in 0..200 { shift.step(Hand {}) }
  shift.step(press)
  expect shift.cook is none and shift.kitchen.stage == :pouring and shift.kitchen.batter.ladled > 0
}

test "only a new press leaves a served crepe, and it pours nothing" {
  var shift = Shift()
  for _ in 0..100 { shift.step(press) }
  _ = shift.obey(:flip)
  shift.step(press)
  expect shift.kitchen.stage == :served

  shift.step(Hand {})
  for _ in 0..10 { shift.step(press) }
  expect shift.kitchen.stage == :pouring and shift.kitchen.batter.ladled == 0
}

test "the player can't flip a cook's crepe, or half a ladle, or the same crepe twice" {
  var shift = Shift()
  for _ in 0..200 { shift.step(Hand {}) }
  expect shift.obey(:flip) is none and shift.kitchen.stage == :raking
  for _ in 0..40 { shift.step(press) }
  expect shift.obey(:flip) is none and shift.kitchen.stage == :pouring
  for _ in 0..40 { shift.step(press) }
  expect shift.obey(:flip)?.remark == :pancake
  expect shift.obey(:flip) is none and shift.kitchen.pile.size == 1
}

test "watching brings each cook in turn, and begins again after the player's turn" {
  var shift = Shift()
  for cook in [Cook.yann, :lou, :gaspard, :soizic, :yann] {
    _ = shift.obey(:watch)
    expect shift.cook == cook
  }

  _ = shift.obey(:new_ladle)
  expect shift.cook is none
  _ = shift.obey(:watch)
  expect shift.cook == Cook.soizic
}

// A player's hand may be anywhere from the middle of the griddle to well beyond it.
type Hundredths = Int where -130 <= it <= 130

type Move = press(Hundredths, Hundredths) | lift | turn_flame(Flame) | flip

fn play(edit shift: Shift, move: Move) {
  match move {
    :press(x, y) => {
      for _ in 0..6 {
        shift.step(Hand { at: vec2(F32(x), F32(y)) / 100, is_pressed: true })
      }
    }
    :lift => shift.step(Hand {})
    :turn_flame(flame) => shift.set_flame(flame)
    :flip => _ = shift.obey(:flip)
  }
}

test "whatever a player does, the page accounts for 120 ml, and none lies beside the iron" (
  poured_at: Hundredths,
  moves: [Move; 10],
) {
  set_time_limit(10m)
  var shift = Shift()
  while shift.kitchen.stage == :pouring { play(edit shift, :press(poured_at * 2 / 3, 0)) }
  for move in moves {
    play(edit shift, move)
    shown = Readout.of(shift).tenths
    figures = [shown.in_ladle, shown.on_griddle, shown.on_rake, shown.over_edge]
    expect figures.sum() == 1200 and figures.all(tenths => tenths >= 0)
    expect every spot in 0..grid.cell_count {
      grid.is_on_iron(spot) or shift.kitchen.batter.cells[spot].depth() == 0
    }
  }
}

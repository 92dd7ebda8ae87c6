import math { tau }
import shading { Vec2, direction, vec2 }
import ./kitchen { Crepe, Stage, flight_steps }
import ./readout { Readout }

const press = Hand { at: vec2(0, 0), is_pressed: true }

fn watch(crepes: Int) -> List<Crepe> {
  var shift = Shift()
  while shift.kitchen.pile.size < crepes { shift.step(Hand {}) }
  shift.kitchen.pile
}

test "left alone, the cooks take turns, and their faults show in their crepes" {
  set_time_limit(3m)
  [soizic, yann, lou, gaspard] = watch(4) else panic("there are four crepes")
  expect soizic.verdict.remark == :superb and soizic.verdict.score >= 90
  expect yann.verdict.evenness < soizic.verdict.evenness - 10
  expect lou.verdict.roundness < 70
  expect gaspard.verdict.remark == :torn

  // Lou can't wait to serve, and Gaspard can.
  freckling =
    [lou, soizic, yann, gaspard].map(crepe => crepe.cells.sum(cell => cell.second_browning))
  expect 0 < freckling[0] < freckling[1] < freckling[2] < freckling[3]
}

test "a press takes the griddle from a cook, and starts to pour" {
  var shift = Shift()
  for _ in 0..200 { shift.step(Hand {}) }
  shift.step(press)
  expect shift.cook is none and shift.kitchen.stage == :pouring and shift.kitchen.batter.ladled > 0
}

test "a press takes the griddle from a cook whose crepe is flipped, and gets a clean one" {
  set_time_limit(2m)
  var shift = Shift()
  for stage in [Stage.flying, :freckling] {
    while shift.kitchen.stage != stage { shift.step(Hand {}) }
    var taken = copy shift
    taken.step(Hand { at: vec2(0, 0.95), is_pressed: true })
    expect taken.cook is none and taken.kitchen.batter == Batter() and taken.kitchen.pile.is_empty()

    expect shift.obey(:flip_or_serve) is none and shift.kitchen.stage == stage
  }
}

test "only a new press leaves a served crepe, and it pours nothing" {
  var shift = Shift()
  for _ in 0..100 { shift.step(press) }
  _ = shift.obey(:flip_or_serve)
  rest(edit shift, flight_steps)
  shift.step(press)
  _ = shift.obey(:flip_or_serve)
  shift.step(press)
  expect shift.kitchen.stage == :served

  shift.step(Hand {})
  for _ in 0..10 { shift.step(press) }
  expect shift.kitchen.stage == :pouring and shift.kitchen.batter.ladled == 0
}

test "a rake that's still held down doesn't send the cook away, or pour the new ladle" {
  order = each(Order.watch, Order.new_ladle)
  var shift = Shift()
  for _ in 0..100 { shift.step(press) }
  _ = shift.obey(order)
  for _ in 0..10 { shift.step(press) }
  expect (shift.cook is none) == (order == :new_ladle) and shift.kitchen.batter.ladled == 0

  shift.step(Hand {})
  shift.step(press)
  expect shift.cook is none and shift.kitchen.batter.ladled > 0
}

test "a press that comes straight after a new ladle pours it" {
  var shift = Shift()
  _ = shift.obey(:new_ladle)
  shift.step(press)
  expect shift.kitchen.batter.ladled > 0
}

test "the player can't flip a cook's crepe, or half a ladle, or the same crepe twice" {
  var shift = Shift()
  for _ in 0..200 { shift.step(Hand {}) }
  expect shift.obey(:flip_or_serve) is none and shift.kitchen.stage == :raking
  for _ in 0..40 { shift.step(press) }
  expect shift.obey(:flip_or_serve) is none and shift.kitchen.stage == :pouring
  for _ in 0..40 { shift.step(press) }
  for _ in 0..2 {
    expect shift.obey(:flip_or_serve) is none and shift.kitchen.stage == :flying
  }

  rest(edit shift, flight_steps)
  expect shift.obey(:flip_or_serve)?.remark == :pancake
  expect shift.obey(:flip_or_serve) is none and shift.kitchen.pile.size == 1
}

test "watching brings each cook in turn, and begins again after the player's turn" {
  var shift = Shift()
  for cook in [Cook.yann, :lou, :gaspard, :soizic, :yann] {
    _ = shift.obey(:watch)
    expect shift.cook == cook
  }

  _ = shift.obey(:new_ladle)
  expect shift.cook is none
  _ = shift.obey(:watch)
  expect shift.cook == Cook.soizic
}

type Gesture = hold | lift | order(Order)

// No ladle is emptied in so few steps, so nothing is flipped, and the cooks haven't begun to pour.
test "a press counts just when it began after the last ladle was asked for" (
  gestures: [Gesture; 12],
) {
  var shift = Shift(), is_down = false, is_stale = false, is_players = false, pours = 0
  for gesture in gestures {
    match gesture {
      :hold => {
        shift.step(press)
        is_down = true
        if not is_stale { (is_players, pours) = (true, pours + 1) }
      }
      :lift => {
        shift.step(Hand {})
        (is_down, is_stale) = (false, false)
      }
      :order(order) => {
        _ = shift.obey(order)
        if order is :new_ladle | :watch {
          (is_stale, is_players, pours) = (is_down, order == :new_ladle, 0)
        }
      }
    }

    expect (shift.cook is none) == is_players and shift.kitchen.batter.ladled / 16_000_000 == pours
  }
}

// A player's hand may be anywhere from the middle of the griddle to well beyond it.
type Hundredths = Int where -130 <= it <= 130

type Seconds = Int where 1 <= it <= 3

type Move = press(Hundredths, Hundredths) | lift | wait(Seconds) | turn_flame(Flame) | order(Order)

fn place(x: Hundredths, y: Hundredths) -> Vec2 { vec2(F32(x), F32(y)) / 100 }

fn rest(edit shift: Shift, steps: Int) {
  for _ in 0..steps { shift.step(Hand {}) }
}

fn play(edit shift: Shift, move: Move) {
  match move {
    :press(x, y) => {
      for _ in 0..6 { shift.step(Hand { at: place(x, y), is_pressed: true }) }
    }
    :lift => rest(edit shift, 1)
    :wait(seconds) => rest(edit shift, seconds * 60)
    :turn_flame(flame) => shift.set_flame(flame)
    :order(order) => _ = shift.obey(order)
  }
}

fn expect_all_accounted_for(shift: Shift) {
  shown = Readout.of(shift).tenths
  figures = [shown.in_ladle, shown.on_griddle, shown.on_rake, shown.over_edge]
  expect figures.sum() == 1200 and figures.all(tenths => tenths >= 0)
  expect every spot in 0..grid.cell_count {
    grid.is_on_iron(spot) or shift.kitchen.batter.cells[spot].depth() == 0
  }
}

test "whatever a player does, the page accounts for 120 ml, and none lies beside the iron" (
  poured_at: Hundredths,
  moves: [Move; 10],
) {
  set_time_limit(10m)
  var shift = Shift()
  while shift.kitchen.stage == :pouring { play(edit shift, :press(poured_at * 2 / 3, 0)) }
  for move in moves {
    play(edit shift, move)
    expect_all_accounted_for(shift)
  }
}

// The player's own crepe, spread in four turns on a high flame, at the moment that it's half set.
fn half_set_crepe() -> Shift {
  var shift = Shift()
  shift.set_flame(:high)
  while shift.kitchen.stage == :pouring { shift.step(press) }
  for step in 0..240 {
    progress = F32(step) / 240
    shift.step(Hand {
      at: direction(progress * 4 * tau) * (0.1 + progress * 0.65),
      is_pressed: true,
    })
  }

  rest(edit shift, 150)
  shift
}

// One step with the rake down. Returns how many cells it tore.
fn rake_toward(edit shift: Shift, goal: Vec2) -> Int {
  before = copy shift.kitchen.batter
  shift.step(Hand { at: goal, is_pressed: true })
  (after, bar) = (shift.kitchen.batter, shift.kitchen.rake.bar)
  torn = grid.iron_spots.filter(spot => after.cells[spot].cooked < before.cells[spot].cooked)
  for spot in torn {
    (was, from_bar) = (before.cells[spot], bar.locate(grid.place_of(spot)))
    expect was.raw > 0 and was.cooked >= 3 * was.raw

    // It's been dragged on by up to 0.075 since it passed. rake.tests follows it within the step.
    expect from_bar.x <= 0 and from_bar.y.abs() <= 0.25 and from_bar.length() < 0.326
  }

  expect after.scraps_on_rake - before.scraps_on_rake
    == torn.sum(spot => before.cells[spot].depth())
  torn.size
}

test "a half-set crepe tears only just behind the rake, and play goes on from there" (
  strokes: [(Hundredths, Hundredths); 3],
  moves: [Move; 4],
) {
  set_time_limit(30m)
  var shift = half_set_crepe(), torn = 0

  // The last two cross the whole crepe, so that every run meets a tear.
  for (x, y) in strokes.list() + [(-70, 0), (70, 0)] {
    for _ in 0..20 { torn += rake_toward(edit shift, place(x, y)) }
    expect_all_accounted_for(shift)
  }

  expect torn > 0
  for move in moves {
    play(edit shift, move)
    expect_all_accounted_for(shift)
  }
}

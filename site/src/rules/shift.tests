import shading { Vec2, vec2 }
import ./helpers { Player }
import ./kitchen { Stage }

const middle = vec2(0, 0)

test "left alone, the cooks take turns, and their faults show in their crepes" {
  set_time_limit(3m)
  var player = Player.watching()
  [soizic, yann, lou, gaspard] = player.watch(4) else panic("there are four crepes")
  expect soizic.verdict.remark == :superb and soizic.verdict.score >= 90
  expect yann.verdict.evenness < soizic.verdict.evenness - 10
  expect lou.verdict.roundness < 70
  expect gaspard.verdict.remark == :torn

  // Lou can't wait to serve, and Gaspard can.
  freckling =
    [lou, soizic, yann, gaspard].map(crepe => crepe.cells.sum(cell => cell.second_browning))
  expect 0 < freckling[0] < freckling[1] < freckling[2] < freckling[3]
}

test "a press takes the griddle from a cook, and starts to pour" {
  var player = Player.watching()
  player.rest(3.34s)
  player.press(middle)
  expect player.shift.cook is none
    and player.shift.kitchen.stage == :pouring
    and player.shift.kitchen.batter.ladled > 0
}

test "a press takes the griddle from a cook whose crepe is flipped, and gets a clean one" {
  set_time_limit(2m)
  var player = Player.watching()
  for stage in [Stage.flying, :freckling] {
    while player.shift.kitchen.stage != stage { player.lift() }
    var taken = copy player
    taken.press(vec2(0, 0.95))
    expect taken.shift.cook is none
      and taken.shift.kitchen.batter == Batter()
      and taken.shift.kitchen.pile.is_empty()

    expect player.shift.obey(:flip_or_serve) is none and player.shift.kitchen.stage == stage
  }
}

test "only a new press leaves a served crepe, and it pours nothing" {
  var player = Player.watching()
  player.press(middle, steps: 100)
  player.flip_and_land()
  player.press(middle)
  _ = player.serve()
  player.press(middle)
  expect player.shift.kitchen.stage == :served

  player.lift()
  player.press(middle, steps: 10)
  expect player.shift.kitchen.stage == :pouring and player.shift.kitchen.batter.ladled == 0
}

test "a rake that's still held down doesn't send the cook away, or pour the new ladle" {
  order = each(Order.watch, Order.new_ladle)
  var player = Player.watching()
  player.press(middle, steps: 100)
  _ = player.shift.obey(order)
  player.press(middle, steps: 10)
  expect (player.shift.cook is none) == (order == :new_ladle)
    and player.shift.kitchen.batter.ladled == 0

  player.lift()
  player.press(middle)
  expect player.shift.cook is none and player.shift.kitchen.batter.ladled > 0
}

test "a press that comes straight after a new ladle pours it" {
  var player = Player.watching()
  _ = player.shift.obey(:new_ladle)
  player.press(middle)
  expect player.shift.kitchen.batter.ladled > 0
}

test "the player can't flip a cook's crepe, or half a ladle, or the same crepe twice" {
  var player = Player.watching()
  player.rest(3.34s)
  expect player.shift.obey(:flip_or_serve) is none and player.shift.kitchen.stage == :raking
  player.press(middle, steps: 40)
  expect player.shift.obey(:flip_or_serve) is none and player.shift.kitchen.stage == :pouring
  player.press(middle, steps: 40)
  for _ in 0..2 {
    expect player.shift.obey(:flip_or_serve) is none and player.shift.kitchen.stage == :flying
  }

  player.rest(1.2s)
  expect player.shift.obey(:flip_or_serve)?.remark == :pancake
  expect player.shift.obey(:flip_or_serve) is none and player.shift.kitchen.pile.size == 1
}

test "watching brings each cook in turn, and begins again after the player's turn" {
  var player = Player.watching()
  for cook in [Cook.yann, :lou, :gaspard, :soizic, :yann] {
    _ = player.shift.obey(:watch)
    expect player.shift.cook == cook
  }

  _ = player.shift.obey(:new_ladle)
  expect player.shift.cook is none
  _ = player.shift.obey(:watch)
  expect player.shift.cook == Cook.soizic
}

type Gesture = hold | lift | order(Order)

// No ladle is emptied in so few steps, so nothing is flipped, and the cooks haven't begun to pour.
test "a press counts just when it began after the last ladle was asked for" (
  gestures: [Gesture; 12],
) {
  var player = Player.watching(), is_down = false, is_stale = false, is_players = false, pours = 0
  for gesture in gestures {
    match gesture {
      :hold => {
        player.press(middle)
        is_down = true
        if not is_stale { (is_players, pours) = (true, pours + 1) }
      }
      :lift => {
        player.lift()
        (is_down, is_stale) = (false, false)
      }
      :order(order) => {
        _ = player.shift.obey(order)
        if order is :new_ladle | :watch {
          (is_stale, is_players, pours) = (is_down, order == :new_ladle, 0)
        }
      }
    }

    expect (player.shift.cook is none) == is_players
      and player.shift.kitchen.batter.ladled / 16_000_000 == pours
  }
}

// A player's hand may be anywhere from the middle of the griddle to well beyond it.
type Hundredths = Int where -130 <= it <= 130

type Seconds = Int where 1 <= it <= 3

type Move = press(Hundredths, Hundredths) | lift | wait(Seconds) | turn_flame(Flame) | order(Order)

fn place(x: Hundredths, y: Hundredths) -> Vec2 { vec2(F32(x), F32(y)) / 100 }

fn play(edit player: Player, move: Move) {
  match move {
    :press(x, y) => player.press(place(x, y), steps: 6)
    :lift => player.lift()
    :wait(seconds) => player.rest(1s * seconds)
    :turn_flame(flame) => player.shift.set_flame(flame)
    :order(order) => _ = player.shift.obey(order)
  }
}

fn expect_all_accounted_for(player: Player) {
  shown = player.figures()
  figures = [shown.in_ladle, shown.on_griddle, shown.on_rake, shown.over_edge]
  expect figures.sum() == 1200 and figures.all(tenths => tenths >= 0)
  expect every spot in 0..grid.cell_count {
    grid.is_on_iron(spot) or player.shift.kitchen.batter.cells[spot].depth() == 0
  }
}

test "whatever a player does, the page accounts for 120 ml, and none lies beside the iron" (
  poured_at: Hundredths,
  moves: [Move; 10],
) {
  set_time_limit(10m)
  var player = Player.watching()
  while player.shift.kitchen.stage == :pouring { play(edit player, :press(poured_at * 2 / 3, 0)) }
  for move in moves {
    play(edit player, move)
    expect_all_accounted_for(player)
  }
}

// The player's own crepe, spread in four turns on a high flame, at the moment that it's half set.
fn half_set_crepe() -> Player {
  var player = Player(flame: :high)
  player.rake(4, 4s, 0.75)
  player.rest(2.5s)
  player
}

// One step with the rake down. Returns how many cells it tore.
fn rake_toward(edit player: Player, goal: Vec2) -> Int {
  before = copy player.shift.kitchen.batter
  player.press(goal)
  (after, bar) = (player.shift.kitchen.batter, player.shift.kitchen.rake.bar)
  torn = grid.iron_spots.filter(spot => after.cells[spot].cooked < before.cells[spot].cooked)
  for spot in torn {
    (was, from_bar) = (before.cells[spot], bar.locate(grid.place_of(spot)))
    expect was.raw > 0 and was.cooked >= 3 * was.raw

    // It's been dragged on by up to 0.075 since it passed. rake.tests follows it within the step.
    expect from_bar.x <= 0 and from_bar.y.abs() <= 0.25 and from_bar.length() < 0.326
  }

  expect after.scraps_on_rake - before.scraps_on_rake
    == torn.sum(spot => before.cells[spot].depth())
  torn.size
}

test "a half-set crepe tears only just behind the rake, and play goes on from there" (
  strokes: [(Hundredths, Hundredths); 3],
  moves: [Move; 4],
) {
  set_time_limit(30m)
  var player = half_set_crepe(), torn = 0

  // The last two cross the whole crepe, so that every run meets a tear.
  for (x, y) in strokes.list() + [(-70, 0), (70, 0)] {
    for _ in 0..20 { torn += rake_toward(edit player, place(x, y)) }
    expect_all_accounted_for(player)
  }

  expect torn > 0
  for move in moves {
    play(edit player, move)
    expect_all_accounted_for(player)
  }
}

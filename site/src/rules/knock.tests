// Knocking the batter off the rake, with the player's hand.
import math { tau }
import shading { direction, vec2 }
import ./batter { Tally, specks_per_ml }
import ./cell { Cell }
import ./grid { Spot }
import ./helpers { Player }
import ./kitchen { Hand }

fn tap(edit player: Player, at: Vec2) {
  player.press(at)
  player.step(Hand { at })
}

const all_on_griddle = Tally { in_ladle: 0, on_griddle: 1200, on_rake: 0, over_edge: 0 }

// Knocks, and returns the cells that got some batter.
fn dab(edit player: Player) -> List<Spot> {
  before = copy player.shift.kitchen.batter
  expect player.shift.obey(:knock) is none
  grid.iron_spots.filter(
    spot => player.shift.kitchen.batter.cells[spot].raw > before.cells[spot].raw
  )
}

// Whether these are just the cells of a disc that's 4.4 cm across, as the ladle's stream is.
fn is_dab_at(spots: [Spot], center: Vec2) -> Bool {
  List.filled_by(grid.cell_count, spot => spot).all(spot => {
    distance = (grid.place_of(spot) - center).length()
    if distance < 0.1099 { spots.has(spot) } else { distance < 0.1101 or not spots.has(spot) }
  })
}

fn is_left_alone_by_knock(player: Player) -> Bool {
  var knocked = copy player
  knocked.shift.obey(:knock) is none and knocked.shift.kitchen.batter == player.shift.kitchen.batter
}

test "a knock empties the rake where the spiral ended, and hardly changes the score" {
  set_time_limit(5m)
  var player = Player(flame: :low)
  player.rake(4, 4s, 0.75)
  ended_at = copy player.shift.kitchen.rake.bar.center
  player.rest(200ms)
  var unknocked = copy player
  expect player.figures() == Tally { in_ladle: 0, on_griddle: 1180, on_rake: 20, over_edge: 0 }
  expect is_dab_at(dab(edit player), ended_at) and player.figures() == all_on_griddle
  expect is_left_alone_by_knock(player)

  verdict = player.finish()
  expect verdict.width_cm == 35 and (verdict.score - unknocked.finish().score).abs() <= 3
}

// A small crepe, and a wet rake that has been lifted.
fn one_turn() -> Player {
  var player = Player(flame: :low)
  player.rake(1, 1s, 0.25)
  player.lift()
  player
}

test "a dab lands evenly where the rake was tapped, and not where it hovers, and then sets" {
  set_time_limit(2m)
  var player = one_turn()
  tap(edit player, vec2(0.75, 0))
  player.step(Hand { at: vec2(-0.3, 0.6) })
  wet = copy player.shift.kitchen.batter.wet_on_rake
  spots = dab(edit player)
  expect is_dab_at(spots, vec2(0.75, 0)) and player.figures() == all_on_griddle
  expect wet > specks_per_ml
  for spot in spots {
    expect player.shift.kitchen.batter.cells[spot].raw - wet / spots.size is 0 | 1
  }

  player.rest(20s)
  expect spots.all(spot => player.shift.kitchen.batter.cells[spot].raw == 0)
  expect spots.all(spot => player.shift.kitchen.batter.cells[spot].cooked > 0)
}

test "near the rim, a dab moves in just far enough, even if the tap was beside the griddle" {
  set_time_limit(2m)
  start = one_turn()
  for k in 0..16 {
    for (tapped, lands) in [(0.88, 0.88), (0.9, 0.89), (1.0, 0.89), (3.0, 0.89)] {
      var player = copy start
      outward = direction(F32(k) * tau / 16)
      tap(edit player, outward * F32(tapped))
      expect is_dab_at(dab(edit player), outward * F32(lands))
        and player.figures() == all_on_griddle
    }
  }
}

test "a stroke goes on through a knock, and wets the rake for another" {
  var player = Player(flame: :low)
  for _ in 0..2 {
    player.rake(1, 1s, 0.25)
    expect player.shift.kitchen.rake.is_down and player.figures().on_rake > 10
    expect is_dab_at(dab(edit player), player.shift.kitchen.rake.bar.center)
    expect player.figures() == all_on_griddle
  }
}

test "a knock does nothing while pouring, or from the flip on" {
  var pouring = Player.watching()
  pouring.press(vec2(0, 0), steps: 40)
  expect is_left_alone_by_knock(pouring)

  var player = one_turn()
  expect not is_left_alone_by_knock(player)
  _ = player.shift.obey(:flip_or_serve)
  expect player.shift.kitchen.stage == :flying and is_left_alone_by_knock(player)
  player.rest(1.2s)
  expect player.shift.kitchen.stage == :freckling and is_left_alone_by_knock(player)
  _ = player.shift.obey(:flip_or_serve)
  expect player.shift.kitchen.stage == :served and is_left_alone_by_knock(player)
}

test "the player can't knock for a cook" {
  var player = Player.watching()
  player.rest(5s)
  expect player.shift.kitchen.stage == :raking
    and player.shift.kitchen.batter.wet_on_rake > specks_per_ml
  expect is_left_alone_by_knock(player)
}

test "a knock leaves torn scraps on the rake, and the figures move by just its wet batter" {
  set_time_limit(2m)
  var player = Player(flame: :low)
  player.shift.set_flame(:high)
  player.rake(4, 4s, 0.75)
  player.rest(4s)
  for x in [-0.7, 0.7] { player.press(vec2(F32(x), 0), steps: 30) }

  (before, scraps) = (player.figures(), copy player.shift.kitchen.batter.scraps_on_rake)
  expect scraps > specks_per_ml and not dab(edit player).is_empty()
  expect player.shift.kitchen.batter.scraps_on_rake == scraps
  expect player.figures()
    == Tally { ..before, on_griddle: before.on_griddle + 20, on_rake: before.on_rake - 20 }
  expect not player.shift.can_knock() and is_left_alone_by_knock(player)
}

fn fingerprint(cells: [Cell]) -> Int {
  var hash = 0
  for cell in cells {
    for part in [cell.raw, cell.cooked, cell.received, cell.first_browning, cell.second_browning] {
      hash = (hash * 31 + part) % 1_000_000_007
    }
  }

  hash
}

// These numbers pin today's results, so any change to how batter moves or cooks shows here.
test "without a knock, the player's crepe and each cook's have just these cells and scores" {
  set_time_limit(10m)
  var player = Player(flame: :low)
  player.rake(4, 4s, 0.75)
  for time in [25s, 10s] {
    player.rest(time)
    _ = player.shift.obey(:flip_or_serve)
  }

  player.shift.set_flame(:medium)
  _ = player.shift.obey(:watch)
  expect player.watch(5).map(crepe => (fingerprint(crepe.cells), crepe.verdict.score))
    == [(805101697, 86), (185554613, 97), (580261341, 85), (546206326, 22), (484111273, 47)]
}

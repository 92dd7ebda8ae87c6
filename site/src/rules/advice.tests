// What a player is told while they make a whole crepe.
import shading { vec2 }
import ./batter { specks_per_ml }
import ./burner { Flame }
import ./helpers { Player }

test "the advice follows a crepe from the ladle to the plate" {
  var player = Player.watching()
  player.wait_for(:admire)
  expect player.heard == [:pour, :sweep, :setting, :wait, :flip, :freckle, :serve, :admire]
}

test "a crepe that's left alone is said to be ready, and then burning, and is judged only once served" {
  var player = Player(flame: :high)
  for _ in 0..60 {
    player.rest(1s)
    expect player.readout().verdict is none
  }

  expect player.heard[player.heard.size - 2..] == [:flip, :burning]
  player.flip_and_land()
  expect player.readout().verdict is none
  verdict = player.serve()
  expect player.readout().verdict == verdict
}

fn seconds_until_ready(edit player: Player) -> F32 {
  start = player.shift.kitchen.seconds_in_stage()
  player.wait_for(:flip)
  player.shift.kitchen.seconds_in_stage() - start
}

test "a crepe that's raked on low is ready much sooner if the flame is then turned up" {
  set_time_limit(3m)
  var player = Player(flame: :low)
  player.rake(4, 5s, 0.75)
  var left_on_low = copy player
  player.shift.set_flame(:high)
  expect 11 <= seconds_until_ready(edit player) <= 15
  expect 26 <= seconds_until_ready(edit left_on_low) <= 30
  expect 91 <= player.finish().score <= 95
}

test "a second crepe that's poured at once takes longer, on the iron that the first has cooled" {
  set_time_limit(3m)
  var player = Player()
  player.rake(4, 5s, 0.75)
  first_took = seconds_until_ready(edit player)
  expect 13 <= first_took <= 17
  _ = player.finish()

  _ = player.shift.obey(:new_ladle)
  player.lift()
  player.press(vec2(0, 0), steps: 75)
  player.rake(4, 5s, 0.75)
  expect 1 <= seconds_until_ready(edit player) - first_took <= 5
  expect 92 <= player.finish().score <= 96
}

test "a player who flips when they're told to isn't then told to wait" {
  var player = Player(flame: :high)

  // One slow turn leaves a thick ridge, which is still wet when the rest is golden.
  player.rake(1.2, 6.34s, 0.5)
  player.wait_for(:flip)
  expect player.shift.kitchen.batter.cells.sum(cell => cell.raw) > 30 * specks_per_ml
  player.flip_and_land()
  expect player.serve().remark == :soggy
}

test "after a narrow spiral, the warning comes before a second one tears the crepe" {
  set_time_limit(2m)
  var player = Player()
  player.rake(4, 5s, 0.5)
  player.rest(300ms)
  expect player.advice() == :setting and player.torn_ml() < 2
  player.rake(4, 5s, 0.5)
  expect player.torn_ml() > 20
  player.wait_for(:flip)
  expect player.heard == [:sweep, :setting, :wait, :flip]
}

test "after a big spill, the warning still comes, and then the advice to keep hands off" {
  set_time_limit(2m)
  var player = Player(pours_at: 0.85)
  player.rake(4, 4s, 1)
  expect player.shift.kitchen.batter.tray.sum() > 40 * specks_per_ml
  player.rest(4s)
  expect player.advice() != :sweep
  player.wait_for(:flip)
  expect player.heard == [:sweep, :setting, :wait, :flip]
}

// Its film sets through while its ridge is still raw, so for a while hardly any of it is half set.
test "after one slow turn, the warning comes once, and stays" {
  set_time_limit(2m)
  var player = Player()
  player.rake(1, 5s, 0.4)
  player.rest(20s)
  expect player.heard == [:sweep, :setting]
}

test "the next ladle isn't warned about, even if its first drop has set before the rest is poured" {
  set_time_limit(2m)
  var player = Player()
  player.rake(4, 5s, 0.5)
  player.rest(300ms)
  expect player.advice() == :setting

  _ = player.shift.obey(:new_ladle)
  player.press(vec2(0, 0))
  player.rest(10s)
  expect player.shift.kitchen.batter.cells.all(cell => cell.raw == 0) and player.advice() == :pour
  player.press(vec2(0, 0), steps: 75)
  expect player.advice() == :sweep
}

type Few = Int where 1 <= it <= 5
type Tenths = Int where 0 <= it <= 8

data Stroke { turns: Few, seconds: Few, reach: Tenths, knocks: Bool, pause: Few }

test "whatever their hand does, a player who has torn 2 ml or been warned isn't told to drag" (
  flame: Flame,
  pours_at: Tenths,
  strokes: [Stroke; 3],
) {
  set_time_limit(10m)
  var player = Player(flame: flame, pours_at: F32(pours_at) / 10)
  for stroke in strokes {
    player.rake(F32(stroke.turns), 1s * stroke.seconds, 0.2 + F32(stroke.reach) / 10)
    if stroke.knocks { _ = player.shift.obey(:knock) }
    expect player.torn_ml() < 2 or player.advice() != :sweep
    player.rest(500ms * stroke.pause)
  }

  warned_at = player.heard.find_where(advice => advice is :setting | :wait) else player.heard.size
  expect not player.heard[warned_at..].has(:sweep)
}

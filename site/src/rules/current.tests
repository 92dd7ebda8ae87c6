import shading { direction, vec2 }
import ./iron { Iron }
import ./ladle

// A whole ladle that's poured at one place on a cold griddle, and left for some seconds.
fn puddle(at: Vec2, seconds: Int) -> Batter {
  var batter = Batter(), current = Current()
  for _ in 0..seconds * 60 {
    ladle.pour(edit batter, at)
    current.step(edit batter)
  }

  batter
}

// How far the batter reaches from the center at this angle, in hundredths of the griddle's radius.
fn reach(batter: Batter, angle: F32) -> Int {
  List
    .filled_by(100, k => grid.spot_at(direction(angle) * F32(k) / 100))
    .count(spot => batter.cells[spot].raw > 0)
}

test "a ladle settles into a round puddle that's far too small for a crepe" {
  batter = puddle(vec2(0, 0), 3)
  expect batter.tally().in_ladle == 0 and batter.tally().over_edge == 0
  for k in 0..16 { expect 40 <= reach(batter, F32(k) * tau / 16) <= 50 }
}

test "batter that's poured by the edge runs into the tray on that side" {
  batter = puddle(vec2(0, 0.85), 3)
  expect batter.tray[arc_below(vec2(0, 1))] > 0 and batter.tray[arc_below(vec2(0, -1))] == 0
  for spot in 0..cell_count { expect grid.is_on_iron(spot) or batter.cells[spot].raw == 0 }
}

test "nothing is poured beside the griddle" { expect puddle(vec2(1.5, 0), 1).ladled == 0 }

// What runs off a tall cell in one step, onto a neighbor that's barely wet.
fn run_off(cooked: Int, raw: Int) -> Int {
  var batter = Batter(), iron = Iron(), current = Current()
  spot = grid.spot_at(vec2(0, 0))
  batter.pour(spot, cooked)
  while batter.cells[spot].raw > 0 {
    batter.cook(edit iron)
    iron.warm(:high)
  }

  batter.pour(spot, raw)
  batter.pour(spot + 1, 1)
  current.step(edit batter)
  batter.cells[spot + 1].raw - 1
}

test "it's the depth of the raw layer that lets batter run, and not that of the whole cell" {
  expect run_off(0, 4 * film) > film / 4
  expect 0 < run_off(3 * film, film) < film / 50
  expect run_off(4 * film, 0) == 0
}

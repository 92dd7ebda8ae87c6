import shading { vec2 }
import ./batter { specks_per_ml }
import ./cell { film }
import ./iron { Iron }

fn raw_in(batter: Batter) -> Int { batter.cells.sum(cell => cell.raw) }

// A puddle on the left, which is deeper in its middle.
fn puddle(specks: Int) -> Batter {
  var batter = Batter()
  for radius in [0.1, 0.3] {
    spots = grid.spots_within(vec2(-0.5, 0), F32(radius))
    for spot in spots { batter.pour(spot, specks / 2 / spots.size) }
  }

  batter.pour(grid.spot_at(vec2(-0.5, 0)), specks - batter.ladled)
  batter
}

test "only what's over 20 ml splashes, to the last speck" {
  for (poured, splashed) in [
    (0, 0),
    (200_000_000, 0),
    (200_000_001, 1),
    (1_200_000_000, 1_000_000_000),
  ] {
    var batter = puddle(poured)
    splash(edit batter)
    expect batter.tray.sum() == splashed and raw_in(batter) == poured - splashed
  }
}

test "a whole ladle in one cell splashes too" {
  var batter = Batter()
  batter.pour(grid.spot_at(vec2(0, 0)), 120 * specks_per_ml)
  splash(edit batter)
  expect raw_in(batter) == 20 * specks_per_ml
}

test "every patch gives the same share of its raw batter, to the tray on its own side" {
  var lifted = puddle(90 * specks_per_ml), iron = Iron()
  for _ in 0..60 { lifted.cook(edit iron) }
  var batter = copy lifted
  splash(edit batter)

  kept = F64(20 * specks_per_ml) / F64(raw_in(lifted))
  for spot, was in lifted.cells {
    now = batter.cells[spot]
    expect F64(now.raw).is_near(F64(was.raw) * kept, 1) and now.cooked == was.cooked
  }

  expect lifted.cells.any(cell => cell.cooked > film / 10)
  expect batter.tray[current.arc_below(vec2(-1, 0))] > specks_per_ml
  expect batter.tray[current.arc_below(vec2(1, 0))] == 0
}

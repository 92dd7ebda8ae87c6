import shading { vec2 }
import ./cell { Specks }
import ./iron { Iron }

// Batter that's laid on the griddle by a formula, and cooked.
fn cooked(seconds: Int, depth_at: fn(Vec2) -> Specks) -> Verdict {
  var batter = Batter(), iron = Iron()
  for spot in grid.iron_spots { batter.pour(spot, depth_at(grid.place_of(spot))) }
  for _ in 0..seconds * 20 {
    batter.cook(edit iron)
    iron.warm(:medium)
  }

  judge(batter)
}

fn film_if(is_inside: Bool) -> Specks {
  if is_inside { film * 9 / 10 } else { 0 }
}

test "an even, golden disc gets full marks, even off center" {
  verdict = cooked(20, place => film_if((place - vec2(0.15, 0)).length() < 0.8))
  expect verdict == Verdict {
    roundness: 100,
    evenness: 100,
    color: 100,
    score: 100,
    width_cm: 32,
    remark: :superb,
  }
}

test "a square is even, but isn't round" {
  // About 9% of a square is outside the circle that has its area.
  verdict = cooked(20, place => film_if(place.max_abs_component() < 0.68))
  expect (verdict.roundness, verdict.evenness, verdict.remark) == (42, 100, :lopsided)
}

test "a disc with a thick half is round, but isn't even" {
  verdict =
    cooked(20, place => film_if(place.length() < 0.7) * (if place.x < 0 { 1 } else { 3 }) / 2)
  expect verdict.roundness == 100 and verdict.evenness < 30 and verdict.remark == :lumpy
}

test "the remark follows the time on the griddle" {
  remarks =
    [5, 15, 30, 45].map(seconds => cooked(seconds, place => film_if(place.length() < 0.8)).remark)
  expect remarks == [:runny, :pale, :dark, :burnt]
}

test "a neat little pancake scores badly, and an empty griddle scores nothing" {
  pancake = cooked(20, place => film_if(place.length() < 0.4))
  expect pancake.remark == :pancake and pancake.score < 30
  expect judge(Batter()).score == 0
}

test "a wide crepe that's flipped at once is runny, and isn't a pancake" {
  verdict = cooked(0, place => film_if(place.length() < 0.8))
  expect (verdict.width_cm, verdict.remark) == (32, :runny)
}

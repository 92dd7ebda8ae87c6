import shading { Vec2, vec2 }
import ./cell { Specks, film }
import ./grid
import ./iron { Iron }
import ./measures { doneness }

// Lays batter on the griddle by a formula, and cooks it along with what was there.
fn fry(edit batter: Batter, seconds: Int, depth_at: fn(Vec2) -> Specks) {
  var iron = Iron()
  for spot in grid.iron_spots { batter.pour(spot, depth_at(grid.place_of(spot))) }
  for _ in 0..seconds * 20 {
    batter.cook(edit iron)
    iron.warm(:medium)
  }
}

fn cooked(seconds: Int, depth_at: fn(Vec2) -> Specks) -> Verdict {
  var batter = Batter()
  fry(edit batter, seconds, depth_at)
  at_best(batter)
}

fn film_if(is_inside: Bool) -> Specks {
  if is_inside { film * 9 / 10 } else { 0 }
}

test "an even, golden disc gets full marks, even off center" {
  verdict = cooked(20, place => film_if((place - vec2(0.15, 0)).length() < 0.8))
  expect verdict == Verdict {
    roundness: 100,
    evenness: 100,
    first_side: 100,
    second_side: 100,
    score: 100,
    width_cm: 32,
    remark: :superb,
  }
}

test "a square is even, but isn't round" {
  // About 9% of a square is outside the circle that has its area.
  verdict = cooked(20, place => film_if(place.max_abs_component() < 0.68))
  expect (verdict.roundness, verdict.evenness, verdict.remark) == (42, 100, :lopsided)
}

test "a disc with a thick half is round, but isn't even" {
  verdict =
    cooked(20, place => film_if(place.length() < 0.7) * (if place.x < 0 { 1 } else { 3 }) / 2)
  expect verdict.roundness == 100 and verdict.evenness < 30 and verdict.remark == :lumpy
}

test "the remark follows the time on the griddle" {
  remarks =
    [5, 15, 30, 45].map(seconds => cooked(seconds, place => film_if(place.length() < 0.8)).remark)
  expect remarks == [:runny, :first_pale, :first_dark, :first_burnt]
}

test "a neat little pancake scores badly, and an empty griddle scores nothing" {
  pancake = cooked(20, place => film_if(place.length() < 0.4))
  expect pancake.remark == :pancake and pancake.score < 30
  expect judge(Batter(), Batter()).score == 0
}

test "a wide crepe that's flipped at once is runny, and isn't a pancake" {
  verdict = cooked(0, place => film_if(place.length() < 0.8))
  expect (verdict.width_cm, verdict.remark) == (32, :runny)
}

// A disc that's wide enough for full marks, and thin enough to leave 40 ml in the ladle.
fn thin_disc(place: Vec2) -> Specks {
  if place.length() < 0.84 { film * 62 / 100 } else { 0 }
}

const seconds_to_golden = 13

fn perfect() -> Batter {
  var batter = Batter()
  fry(edit batter, seconds_to_golden, thin_disc)
  batter
}

// The score and the remark of a crepe that has full marks for its shape.
fn marks(batter: Batter) -> (Int, Remark) {
  verdict = at_best(batter)
  expect verdict.roundness == 100 and verdict.evenness == 100
  (verdict.score, verdict.remark)
}

test "a raw or a burnt crepe loses most of its marks, however round and even it is" {
  var raw = Batter(), burnt = Batter()
  fry(edit raw, 0, thin_disc)
  fry(edit burnt, 30, thin_disc)
  expect marks(perfect()) == (100, :superb)
  expect marks(raw) == (37, :runny)
  expect marks(burnt) == (30, :first_burnt)
}

test "a crepe that's golden below but wet on top loses marks" {
  var batter = perfect()
  fry(edit batter, 0, place => thin_disc(place) / 2)

  // A third of it is raw, so its color is marked 77.
  expect marks(batter) == (84, :soggy)
}

// A golden disc, of which the part to the right of this line is charcoal.
fn burnt_beyond(x: F32) -> Batter {
  var batter = Batter()
  fry(edit batter, 16, place => if place.x > x { thin_disc(place) } else { 0 })
  fry(edit batter, seconds_to_golden, place => if place.x > x { 0 } else { thin_disc(place) })
  batter
}

test "a crepe that's mostly golden loses marks for the part that's burnt, and is told of it" {
  // That part is 28% of the first disc, so its color is marked 82. It's 21% of the second, and 7%
  // of the third.
  expect [0.3, 0.4, 0.63].map(x => marks(burnt_beyond(F32(x))))
    == [(87, :first_burnt), (92, :first_dark), (100, :superb)]
}

// A bare griddle, from which this much batter has been torn off.
fn all_torn(ml: Int) -> Batter {
  var batter = Batter(), iron = Iron()
  spots = grid.spots_within(vec2(0, 0), 0.5)[..ml * 100].list()
  for spot in spots { batter.pour(spot, film) }
  while batter.cells.any(cell => cell.raw > 0) {
    batter.cook(edit iron)
    iron.warm(:medium)
    for spot in spots {
      if batter.cells[spot].is_half_set() { batter.tear(spot) }
    }
  }

  batter
}

// A perfect crepe, which was made after this much batter had been torn off the middle.
fn after_tearing(ml: Int) -> Batter {
  var batter = all_torn(ml)
  fry(edit batter, seconds_to_golden, thin_disc)
  batter
}

test "each milliliter that's torn off costs two marks, and more than two are remarked on" {
  expect marks(after_tearing(2)) == (96, :superb)
  expect marks(after_tearing(3)) == (94, :torn)
  expect marks(after_tearing(25)) == (50, :torn)
}

test "from 5 ml on, a tear comes before any fault but charcoal, even if no crepe is left" {
  remarks = [4, 5].map(ml => {
    var raw = all_torn(ml), burnt = all_torn(ml)
    fry(edit raw, 0, thin_disc)
    fry(edit burnt, 30, thin_disc)
    [at_best(all_torn(ml)).remark, at_best(raw).remark, at_best(burnt).remark]
  })

  expect remarks == [[:pancake, :runny, :first_burnt], [:torn, :torn, :first_burnt]]
}

fn after_spilling(ml: Int) -> Batter {
  var batter = perfect()
  spot = grid.spot_at(vec2(0.99, 0))
  batter.pour(spot, ml * specks_per_ml)
  batter.spill(spot, 48, ml * specks_per_ml)
  batter
}

test "a spill of more than 6 ml is remarked on" {
  expect marks(after_spilling(6)) == (100, :superb)
  expect marks(after_spilling(7)) == (100, :spilled)
}

test "a golden disc loses marks for being small" {
  verdicts = [0.5, 0.6, 0.625, 0.75].map(radius => {
    cooked(seconds_to_golden, place => if F64(place.length()) < radius {
      thin_disc(place)
    } else {
      0
    })
  })

  // The smallest lies on the cooler middle of the iron, and loses one more for being pale.
  expect verdicts.map(verdict => (verdict.width_cm, verdict.score, verdict.remark))
    == [(20, 46, :pancake), (24, 70, :pancake), (25, 76, :good), (30, 96, :superb)]
}

// Cooks the second side until its median cell is this brown. The last tick may add 0.01 more.
fn finished(take batter: Batter, browning: F32) -> Batter {
  var iron = Iron()
  while doneness(batter, :second) < browning {
    batter.cook_flipped(edit iron)
    iron.warm(:medium)
  }

  batter
}

test "the score and the remark follow the second side's browning" {
  lifted = perfect()
  verdicts = [0.0, 0.2, 0.25, 0.4, 0.5, 1.0, 1.3, 1.45, 2.2, 2.6].map(browning => {
    judge(lifted, finished(lifted, F32(browning)))
  })

  expect verdicts.map(verdict => (verdict.second_side, verdict.score, verdict.remark)) == [
    (50, 65, :second_pale),
    (71, 80, :second_pale),
    (75, 83, :good),
    (91, 94, :superb),
    (100, 100, :superb),
    (100, 100, :superb),
    (80, 86, :good),
    (64, 75, :second_dark),
    (0, 30, :second_dark),
    (0, 30, :second_burnt),
  ]
}

test "charcoal on either side comes first, then a fault from the flip, and then the second side's" {
  remarks = [burnt_beyond(0.3), after_tearing(3), burnt_beyond(0.4)].map(lifted => {
    [0.0, 1.5, 2.6].map(browning => judge(lifted, finished(lifted, F32(browning))).remark).list()
  })

  expect remarks == [
    [:first_burnt, :first_burnt, :both_burnt],
    [:torn, :torn, :second_burnt],
    [:first_dark, :first_dark, :second_burnt],
  ]
}

test "the second side's mark is capped for what's still raw" {
  lifted = perfect()
  var served = finished(lifted, 0.5)
  fry(edit served, 0, place => thin_disc(place) / 2)
  expect judge(lifted, served).second_side == 77  // A third of it is raw.
}

test "the second side's mark is capped for what's burnt on that side, and not on the first" {
  var served = Batter()
  fry(edit served, 0, place => if place.x > 0.3 { thin_disc(place) } else { 0 })
  served = finished(served, 2.6)
  fry(edit served, 0, place => if place.x > 0.3 { 0 } else { thin_disc(place) })
  verdict = judge(perfect(), finished(served, 0.6))
  expect (verdict.second_side, verdict.remark) == (82, :second_burnt)  // That part is 28% of it.

  lifted = burnt_beyond(0.3)
  expect judge(lifted, finished(lifted, 0.6)).second_side == 100
}

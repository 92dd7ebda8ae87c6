import shading { direction }
import ./cell { Cell }
import ./iron { Iron }

// A strip of batter from the middle of the griddle to the right, which has cooked for some seconds.
fn strip(depth: Specks, seconds: Int = 0) -> Batter {
  var batter = Batter(), iron = Iron()
  for spot in grid.iron_spots {
    place = grid.place_of(spot)
    if -0.4 < place.x < 0.8 and place.y.abs() < 0.4 { batter.pour(spot, depth) }
  }

  for _ in 0..seconds * 20 {
    batter.cook(edit iron)
    iron.warm(:medium)
  }

  batter
}

// Drags the rake from the middle to the right for a third of a second, and lets it come to rest.
fn stroked(take batter: Batter, distance: F32) -> Batter {
  var rake = Rake()
  for step in 0..50 {
    rake.drag(edit batter, vec2(distance * min(F32(step) / 20, 1), 0))
  }

  batter
}

fn cell_at(batter: Batter, x: F32, y: F32) -> Cell { batter.cells[grid.spot_at(vec2(x, y))] }

test "the rake pushes a wave ahead, leaves a film behind, and gets wet" {
  batter = stroked(strip(2 * film), 0.5)
  expect cell_at(batter, 0.54, 0.12).raw > 4 * film
  expect film * 8 / 10 < cell_at(batter, 0.25, 0.12).raw < film * 11 / 10
  expect cell_at(batter, -0.3, 0).raw == 2 * film and cell_at(batter, 0.1, 0.35).raw == 2 * film
  expect 0 < batter.wet_on_rake < full_coat * 11 / 10
}

test "the film is thinner where the hand stops" {
  batter = stroked(strip(2 * film), 0.5)
  expect cell_at(batter, 0.48, 0.12).raw < cell_at(batter, 0.25, 0.12).raw * 7 / 10
}

test "half-set batter tears, but neither wet batter nor a cooked crepe does" {
  expect stroked(strip(film, seconds: 3), 0.7).scraps_on_rake == 0
  expect stroked(strip(film, seconds: 11), 0.7).scraps_on_rake > 100 * film
  expect stroked(strip(film, seconds: 20), 0.7).cells == strip(film, seconds: 20).cells
}

test "a cooked crepe tears again once it's smeared with wet batter" {
  var batter = strip(film, seconds: 20)
  for spot in grid.spots_within(vec2(0.3, 0), 0.3) { batter.pour(spot, film / 10) }
  expect stroked(batter, 0.7).scraps_on_rake > 50 * film
}

test "a wave that's pushed off the griddle lands in the tray" {
  batter = stroked(strip(2 * film), 5)
  expect batter.tray[48] > 0 and batter.tray[0] == 0
  for spot in 0..grid.cell_count { expect grid.is_on_iron(spot) or batter.cells[spot].raw == 0 }
}

test "a bar that swings round in the middle tears nothing beyond its tips" {
  var batter = strip(film, seconds: 11), rake = Rake()
  rake.drag(edit batter, vec2(-0.04, -0.1))
  for _ in 0..12 {
    (before, from) = (copy batter, rake.bar.center)
    rake.drag(edit batter, direction(rake.traveled * 20))
    for spot in grid.iron_spots {
      if batter.cells[spot].cooked == before.cells[spot].cooked { continue }
      place = grid.place_of(spot)
      expect min((place - from).length(), (place - rake.bar.center).length()) < 0.265
    }
  }

  expect batter.scraps_on_rake > 0
}

// How near the strip that the bar rests on comes to a place, if the bar slides and turns steadily.
fn nearest_pass(from: Bar, to: Bar, place: Vec2) -> F32 {
  is_reversed = from.facing.dot(to.center - from.center) < 0
  front = from.facing * (if is_reversed { -1 } else { 1 })
  turn = front.cross(to.facing).atan2(front.dot(to.facing))
  distances = List.filled_by(41, k => {
    progress = F32(k) / 40
    facing = front.rotate(direction(turn * progress))
    offset = place - from.center.mix(to.center, progress)
    vec2(
      max((facing.dot(offset) + 0.02).abs() - 0.02, 0),
      max(facing.cross(offset).abs() - 0.25, 0),
    ).length()
  })

  distances.min() else panic("there are 41")
}

type Tenths = Int where -9 <= it <= 9

test "the rake scrapes and tears only within a cell of where its bar has been" (
  is_half_set: Bool,
  pulls: [(Tenths, Tenths); 6],
) {
  set_time_limit(10m)
  var batter = if is_half_set { strip(film, seconds: 11) } else { strip(2 * film) }, rake = Rake()
  var taken = 0
  rake.drag(edit batter, vec2(-0.04, -0.1))

  // The last pull crosses the middle, so that every run takes some batter.
  for (x, y) in pulls.list() + [(9, 1)] {
    for _ in 0..4 {
      (before, from) = (copy batter, copy rake.bar)
      rake.drag(edit batter, vec2(F32(x), F32(y)) / 10)
      for spot in grid.iron_spots {
        (was, now) = (before.cells[spot], batter.cells[spot])
        if now.raw >= was.raw and now.cooked >= was.cooked { continue }
        expect nearest_pass(from, rake.bar, grid.place_of(spot)) * F32(grid.cells_per_radius) < 1
        taken += 1
      }
    }
  }

  expect taken > 0
}

import shading { vec2 }
import ./cell { film }

test "the tally follows batter from the ladle to the griddle, the rake and the tray" {
  var batter = Batter()
  batter.pour(5, 1000)
  batter.flow(5, 6, 300)
  batter.wet_rake(6, 70)
  batter.wipe_rake(7, 20)
  batter.spill(5, 0, 9)
  expect batter.cells[5..8].map(cell => cell.raw) == [691, 230, 20]
  expect batter.tally()
    == Tally { in_ladle: ladleful - 1000, on_griddle: 941, on_rake: 50, over_edge: 9 }
}

test "there's only one ladle" {
  var batter = Batter()
  batter.pour(0, ladleful - 1)
  batter.pour(1, 500)
  expect batter.cells[1].raw == 1 and batter.tally().in_ladle == 0
}

// How many degrees the iron at a place loses to three seconds of a puddle in the middle.
fn chill_at(x: F32, depth: Specks) -> Int {
  var batter = Batter(), iron = Iron(), bare = Iron()
  for spot in grid.spots_within(vec2(0, 0), 0.2) { batter.pour(spot, depth) }
  for _ in 0..60 {
    batter.cook(edit iron)
    iron.warm(:medium)
    bare.warm(:medium)
  }

  probe = grid.spot_at(vec2(x, 0))
  bare.degrees(probe) - iron.degrees(probe)
}

test "cold batter cools the iron under it, and deep batter cools it more" {
  expect chill_at(0, 6 * film) > chill_at(0, film) + 10 > 20
  expect chill_at(0.7, 6 * film) == 0
}

test "an even film browns most over the hot spot, and least over the cool one" {
  var batter = Batter(), iron = Iron()
  places = [vec2(0.42, -0.36), vec2(0.4, 0.4), vec2(-0.3, -0.55)]
  for spot in places.flat_map(place => grid.spots_within(place, 0.2)) { batter.pour(spot, film) }
  for _ in 0..400 {
    batter.cook(edit iron)
    iron.warm(:medium)
  }

  brownings = places.map(place => batter.cells[grid.spot_at(place)].first_browning)
  expect brownings[0] > brownings[1] * 5 / 4 and brownings[1] > brownings[2] > 0
}

test "a flipped patch draws its heat from the iron opposite, so a hot spot browns its mirror image" {
  var batter = Batter(), iron = Iron()
  (hot, opposite) = (vec2(0.42, -0.36), vec2(-0.42, -0.36))
  for place in [hot, opposite] {
    for spot in grid.spots_within(place, 0.2) { batter.pour(spot, film) }
  }

  for _ in 0..400 {
    batter.cook_flipped(edit iron)
    iron.warm(:medium)
  }

  (from_hot, onto_hot) = (batter.cells[grid.spot_at(hot)], batter.cells[grid.spot_at(opposite)])
  expect onto_hot.second_browning > from_hot.second_browning * 3 / 2 > 0
  expect onto_hot.received == iron.to_batter[grid.spot_at(hot)] and onto_hot.first_browning == 0
}

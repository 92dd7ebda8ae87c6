// Batter of this depth, after some time on iron that's held at one temperature.
fn fried(depth: Specks, seconds: Int, degrees: Int = 210) -> Cell {
  var cell = Cell { raw: depth }
  for _ in 0..seconds * 20 { cell.absorb(cell.thirst(degrees), degrees) }
  cell
}

test "a film sets from the bottom up, and only then turns golden" {
  early = fried(film, 5)
  expect film / 3 < early.cooked < film * 2 / 3 and early.first_browning < golden / 10
  expect fried(film, 13).raw == 0
  expect golden * 9 / 10 < fried(film, 20).first_browning < golden * 12 / 10
}

test "thin batter browns sooner than thick, and hot iron browns it sooner than cool" {
  usual = fried(film, 20).first_browning
  expect fried(film / 2, 20).first_browning > usual > fried(film * 2, 20).first_browning
  expect fried(film, 20, degrees: 230).first_browning
    > usual
    > fried(film, 20, degrees: 190).first_browning
}

test "lace barely touches the iron, and draws less heat than a whole film" {
  (lace, whole) = (Cell { raw: film / 20 }, Cell { raw: film })
  expect 0 < lace.thirst(210) < whole.thirst(210) / 2
}

test "a flipped cell finishes setting before its second side browns, and its first side stays" {
  lifted = fried(film, 5)
  var cell = copy lifted
  while cell.raw > 0 {
    cell.absorb_flipped(cell.thirst(210), 210)
    expect cell.second_browning == 0
  }

  for _ in 0..120 { cell.absorb_flipped(cell.thirst(210), 210) }
  expect golden * 4 / 10 < cell.second_browning < golden * 7 / 10
  expect cell.first_browning == lifted.first_browning > 0 and cell.cooked == film
}

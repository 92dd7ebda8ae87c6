test "the tally follows batter from the ladle to the griddle, the rake and the tray" {
  var batter = Batter()
  batter.pour(5, 1000)
  batter.flow(5, 6, 300)
  batter.wet_rake(6, 70)
  batter.wipe_rake(7, 20)
  batter.spill(5, 0, 9)
  expect batter.cells[5..8].map(cell => cell.raw) == [691, 230, 20]
  expect batter.tally()
    == Tally { in_ladle: ladleful - 1000, on_griddle: 941, on_rake: 50, over_edge: 9 }
}

test "there's only one ladle" {
  var batter = Batter()
  batter.pour(0, ladleful - 1)
  batter.pour(1, 500)
  expect batter.cells[1].raw == 1 and batter.tally().in_ladle == 0
}

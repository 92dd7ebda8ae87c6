test "a cell's center is in that cell" (spot: Spot) { expect spot_at(place_of(spot)) == spot }

test "the iron keeps clear of the grid's border" {
  expect iron_spots.all(
    spot => 0 < spot % cells_across < cells_across - 1
      and 0 < spot / cells_across < cells_across - 1
  )
  expect iron_spots.all(is_on_iron) and iron_spots.size == iron_map.count(is_iron => is_iron)
}

test "the mirror swaps left and right about the middle, and keeps a crepe on the iron" {
  for spot in 0..cell_count {
    expect place_of(mirrored(spot)) == vec2(-place_of(spot).x, place_of(spot).y)
    expect is_on_iron(mirrored(spot)) == is_on_iron(spot)
  }
}

expect not is_on_iron(spot_at(vec2(50, 0)))

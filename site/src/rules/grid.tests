test "a cell's center is in that cell" (spot: Spot) { expect spot_at(place_of(spot)) == spot }

test "the iron keeps clear of the grid's border" {
  expect iron_spots.all(spot => 0 < spot % side < side - 1 and 0 < spot / side < side - 1)
  expect iron_spots.all(is_on_iron) and iron_spots.size == iron_map.count(is_iron => is_iron)
}

expect not is_on_iron(spot_at(vec2(50, 0)))

import shading { vec2 }

fn warmed(flame: Flame) -> Iron {
  var iron = Iron()
  for _ in 0..600 { iron.warm(flame) }
  iron
}

test "the hot spots last, however long the iron has to even them out" {
  iron = warmed(:medium)
  (hot, cool) = (grid.spot_at(vec2(0.42, -0.36)), grid.spot_at(vec2(-0.3, -0.5)))
  expect iron.degrees(hot) > iron.degrees(cool) + 30
}

test "the flame sets how hot the iron gets" {
  center = grid.spot_at(vec2(0, 0))
  expect 180 < warmed(:low).degrees(center) < 190
  expect 210 < warmed(:medium).degrees(center) < 220
  expect 250 < warmed(:high).degrees(center) < 265
}

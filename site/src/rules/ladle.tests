import math { tau }
import shading { direction }

// One step of pouring, this far from the center.
fn poured(angle: F32, distance: F32) -> Batter {
  var batter = Batter()
  pour(edit batter, direction(angle) * distance)
  batter
}

test "the ladle pours right up to where its stream would touch the edge, and no further" {
  for k in 0..16 {
    angle = F32(k) * tau / 16
    expect poured(angle, 0.895).ladled == 0

    // The whole stream is 1.6 ml, over some 220 cells.
    inside = poured(angle, 0.885)
    expect 16_000_000 <= inside.ladled < 16_001_000
    expect 212 <= inside.cells.count(cell => cell.raw > 0) <= 228
  }
}

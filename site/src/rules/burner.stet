// The gas burner under the griddle, which has never heated it evenly.
import shading { Vec2, exp, vec2 }

pub table Flame | label: Str | percent: Size {
  low           | "Low"      | 84
  medium        | "Medium"   | 100
  high          | "High"     | 120
}

// A patch of the iron that runs this many degrees hotter than the rest, or colder.
data Patch { center: Vec2, radius: F32, degrees: F32 }

const patches = [
  Patch { center: vec2(0.42, -0.36), radius: 0.27, degrees: 30 },
  Patch { center: vec2(-0.52, 0.2), radius: 0.22, degrees: 22 },
  Patch { center: vec2(0.05, 0.62), radius: 0.17, degrees: 16 },
  Patch { center: vec2(-0.3, -0.55), radius: 0.3, degrees: -14 },
]

// How many degrees above the room a medium flame would hold the bare iron at this place.
pub fn strength_at(place: Vec2) -> Size {
  // The jets are in a ring, so the middle is a little cooler.
  var degrees = 194 + 16 * place.length_squared()
  for patch in patches {
    degrees += patch.degrees * exp(-((place - patch.center) / patch.radius).length_squared())
  }

  degrees.round().to_int_clamped(0, 1000)
}

type Pixels = Int where 0 <= it <= 2000
type Room = Int where 64 <= it <= 2000

// A window's width or height: what panels take at its start, the clearing, and what they take
// after.
data Span { before: Pixels, clear: Room, after: Pixels }

fn Span.whole(self) -> F32 { F32(@before + @clear + @after) }

test "in any window, all of the iron, and then all of the pile, is inside its clearing" (
  across: Span,
  down: Span,
) {
  window = vec2(across.whole(), down.whole())
  (corner, size) =
    (vec2(F32(across.before), F32(down.before)), vec2(F32(across.clear), F32(down.clear)))
  clearing = Clearing { center: (corner + size / 2) / window, size: size / window }
  framing = Framing { aspect: window.x / window.y, for_iron: clearing, for_crepe: clearing }
  for (pan, center, radius) in [
    (F32(0), Vec2.zero(), F32(1.02)),
    (F32(1), plate.center, F32(1.08)),
  ] {
    camera = framing.camera(pan)
    scale = window / camera.size
    expect (scale.x / scale.y - 1).abs() < 0.001

    from_corner = (center - camera.top_left) * scale - corner
    gap = min(
      min(from_corner.x, size.x - from_corner.x),
      min(from_corner.y, size.y - from_corner.y),
    )
    expect gap > radius * scale.x - 0.1
  }
}

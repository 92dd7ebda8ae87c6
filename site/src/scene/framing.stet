// Where the camera looks, so that no panel lies over the iron or the crepe on the plate.
import shading { Camera2d, Vec2, smoothstep, vec2 }
import ./griddle
import ./plate
import ./served

// A part of the window that style.css keeps free of panels. The whole window's size is (1, 1).
pub data Clearing { center: Vec2, size: Vec2 }

pub data Framing { aspect: F32, for_iron: Clearing, for_crepe: Clearing }

// `pan` goes from 0 when the view is on the griddle to 1 when it's on the plate. The plate is shown
// off center, since the verdict goes beside it, or below it in a tall window.
pub fn Framing.camera(self, pan: F32) -> Camera2d {
  is_wide = @aspect > 1.25  // style.css changes its layout at the same ratio.
  size = vec2(@aspect, 1) * max(if is_wide { 3 } else { 3.6 }, 2.45 / @aspect)
  by_plate = plate.center + (if is_wide { vec2(0.4, 0) } else { vec2(0, size.y * 0.15) })
  on_griddle =
    @for_iron.frame(Vec2.zero(), griddle.iron_radius, Camera2d { top_left: size / -2, size })
  on_plate = @for_crepe.frame(plate.center, served.pile_radius, Camera2d {
    top_left: by_plate - size / 2,
    size,
  })

  eased = smoothstep(0, 1, pan)
  Camera2d {
    top_left: on_griddle.top_left.mix(on_plate.top_left, eased),
    size: on_griddle.size.mix(on_plate.size, eased),
  }
}

// Pulls the usual camera back, and moves it, just as far as it takes to show a circle in here.
fn Clearing.frame(self, center: Vec2, radius: F32, usual: Camera2d) -> Camera2d {
  room = @size * usual.size
  size = usual.size * max(2 * radius / min(room.x, room.y), 1)
  slack = @size / 2 - vec2(radius, radius) / size
  wanted = (center - usual.top_left) / usual.size - @center
  allowed = vec2(min(max(wanted.x, -slack.x), slack.x), min(max(wanted.y, -slack.y), slack.y))
  Camera2d { top_left: center - (@center + allowed) * size, size }
}

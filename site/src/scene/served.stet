// A finished crepe, as it slides off the griddle and then lies on the plate.
import graphics { RenderPass }
import shading { direction, smoothstep }
import ./plate
import ./sheet { Pose, Sheet }

// Each lands this far from the plate's center, so that those under it show.
const scatter: F32 = 0.05

pub const pile_radius = sheet.reach + scatter

pub data Served { number: Int, sheet: Sheet }

// `progress` goes from 0 on the griddle to 1 on the plate, and `turn` is a Pose's.
pub fn Served.draw(self, edit pass: RenderPass, progress: F32, turn: F32) {
  landing = plate.center + direction(F32(@number) * 2.4) * scatter
  @sheet.draw(edit pass, Pose { center: landing * smoothstep(0, 1, progress), turn })
}

// The picture of the kitchen, drawn from the counter up.
import browser
import graphics { Frame }
import shading { Camera2d, Quad, Vec2, black, vec2 }
import ../rules/kitchen { Kitchen }
import ./counter
import ./griddle
import ./ladle_art { LadlePose, bowl_center }
import ./paint { layer }
import ./rake_art { RakePose }
import ./surface { Surface }

pub type Scene {
  surface: Surface,
  ladle: LadlePose = LadlePose {},
  rake: RakePose = RakePose {},
  aspect: F32 = 1,
}

pub fn Scene.new() -> Scene { Scene { surface: Surface() } }

// The griddle always fits, with room above and below it for the page's words.
fn Scene.camera(self) -> Camera2d {
  size = vec2(@aspect, 1) * max(3, 2.45 / @aspect)
  Camera2d { top_left: size * -0.5, size }
}

// The place that's shown at a point of the window, which runs from (0, 0) to (1, 1).
pub fn Scene.place_at(self, point: Vec2) -> Vec2 { @camera().top_left + point * @camera().size }

// Moves the things that are only there to be seen.
pub fn Scene.follow(edit self, kitchen: Kitchen, seconds: F32) {
  @ladle.follow(kitchen, seconds)
  @rake.follow(kitchen, seconds)
}

pub fn Scene.draw(edit self, canvas: HTMLCanvasElement, kitchen: Kitchen) {
  graphics.resize_to_display(canvas, most_pixels: 2_500_000)
  @aspect = F32(max(canvas.width, 1)) / F32(max(canvas.height, 1))
  @surface.show(kitchen.batter, kitchen.iron)

  (camera, surface) = (@camera(), @surface)
  Frame.new(canvas).render_to_screen(black, (edit pass) => {
    pass.camera = camera
    everything = Quad.rectangle(camera.top_left + camera.size / 2, camera.size, 0)
    layer(edit pass, everything, (edit paint) => counter.paint_planks(edit paint))
    layer(
      edit pass,
      Quad.square(Vec2.zero(), 1.4),
      (edit paint) => griddle.paint_griddle(edit paint, surface),
    )
    layer(
      edit pass,
      Quad.square(bowl_center, 0.8),
      (edit paint) => ladle_art.paint_bowl(edit paint),
    )
    layer(edit pass, @rake.area(), (edit paint) => @rake.paint(edit paint))
    layer(edit pass, @ladle.area(), (edit paint) => @ladle.paint(edit paint))
  })
}

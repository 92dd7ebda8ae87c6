// The picture of the kitchen, drawn from the counter up.
import browser
import graphics { Frame, RenderPass }
import shading { Camera2d, Quad, Vec2, black, saturate, smoothstep, vec2 }
import ../rules/kitchen { Kitchen, flight_seconds }
import ./counter
import ./griddle
import ./heat_map
import ./ladle_art { LadlePose, bowl_center }
import ./paint { layer }
import ./plate
import ./rake_art { RakePose }
import ./served { Served }
import ./steam { Steam }
import ./still_life
import ./surface { Surface }

// `pan` goes from 0 when the view is on the griddle to 1 when it's on the plate.
pub type Scene {
  pub shows_heat: Bool = false,
  heat_opacity: F32 = 0,
  surface: Surface,
  steam: Steam,
  pile: List<Served> = [],
  ladle: LadlePose = LadlePose {},
  rake: RakePose = RakePose {},
  pan: F32 = 0,
  aspect: F32,
}

pub fn Scene.new(canvas: HTMLCanvasElement) -> Scene {
  surface = Surface()
  served.warm_up(surface)
  Scene { surface, steam: Steam(), aspect: fit(canvas) }
}

// Sizes the canvas to the window, and returns its aspect ratio.
fn fit(canvas: HTMLCanvasElement) -> F32 {
  graphics.resize_to_display(canvas, most_pixels: 2_500_000)
  F32(max(canvas.width, 1)) / F32(max(canvas.height, 1))
}

// The griddle always fits, with room above and below it for the page's words. The plate is shown
// off center, since the verdict goes beside it, or below it in a tall window.
fn Scene.camera(self) -> Camera2d {
  is_wide = @aspect > 1.25  // style.css changes its layout at the same ratio.
  size = vec2(@aspect, 1) * max(if is_wide { 3 } else { 3.6 }, 2.45 / @aspect)
  by_plate = plate.center + (if is_wide { vec2(0.4, 0) } else { vec2(0, size.y * 0.15) })
  Camera2d { top_left: by_plate * smoothstep(0, 1, @pan) - size / 2, size }
}

// The place that's shown at a point of the window, which runs from (0, 0) to (1, 1).
pub fn Scene.place_at(self, point: Vec2) -> Vec2 { @camera().top_left + point * @camera().size }

// Moves the things that are only there to be seen.
pub fn Scene.follow(edit self, kitchen: Kitchen, seconds: F32) {
  @ladle.follow(kitchen, seconds)
  @rake.follow(kitchen, seconds)
  @steam.follow(kitchen, seconds)
  @pan = saturate(@pan + seconds * (if kitchen.stage == :served { 0.7 } else { -2 }))
  @heat_opacity = saturate(@heat_opacity + seconds * (if @shows_heat { 4 } else { -4 }))
}

pub fn Scene.draw(edit self, canvas: HTMLCanvasElement, kitchen: Kitchen) {
  @aspect = fit(canvas)
  @match_pile(kitchen)
  @surface.show_tray(kitchen.batter.tray)
  @surface.show_cells(
    if kitchen.stage == :served { [] } else { kitchen.batter.cells[..] },
    kitchen.iron,
  )

  Frame.new(canvas).render_to_screen(black, (edit pass) => {
    pass.camera = @camera()
    @draw_counter(edit pass)
    @draw_griddle(edit pass)
    layer(edit pass, @rake.area(), (edit paint) => @rake.paint(edit paint))
    layer(edit pass, @ladle.area(), (edit paint) => @ladle.paint(edit paint))
    @draw_pile(edit pass, kitchen)
    @steam.draw(edit pass)
  })
}

// Paints each crepe that's new to the kitchen's pile, and forgets those that have left it.
fn Scene.match_pile(edit self, kitchen: Kitchen) {
  @pile.retain(shown => kitchen.pile.any(crepe => crepe.number == shown.number))
  for crepe in kitchen.pile[@pile.size..] {
    @surface.show_cells(crepe.cells, kitchen.iron)
    @pile.push(Served(crepe, @surface))
  }
}

fn Scene.draw_counter(self, edit pass: RenderPass) {
  everything = Quad.rectangle(@place_at(vec2(0.5, 0.5)), @camera().size, 0)
  layer(edit pass, everything, (edit paint) => counter.paint_planks(edit paint))
  still_life.draw(edit pass)
  layer(edit pass, Quad.square(bowl_center, 0.8), (edit paint) => ladle_art.paint_bowl(edit paint))
  layer(edit pass, Quad.square(plate.center, 1.4), (edit paint) => plate.paint_plate(edit paint))
}

fn Scene.draw_griddle(self, edit pass: RenderPass) {
  area = Quad.square(Vec2.zero(), 1.4)
  layer(edit pass, area, (edit paint) => griddle.paint_griddle(edit paint, @surface))
  if @heat_opacity == 0 { return }
  layer(edit pass, area, (edit paint) => {
    heat_map.paint_heat(edit paint, @surface.sample(paint.at), @heat_opacity)
  })
}

fn Scene.draw_pile(self, edit pass: RenderPass, kitchen: Kitchen) {
  for k, crepe in @pile {
    is_just_flipped = kitchen.stage == :served and k == @pile.size - 1
    crepe.draw(
      edit pass,
      if is_just_flipped { saturate(kitchen.seconds_in_stage() / flight_seconds) } else { 1 },
    )
  }
}
